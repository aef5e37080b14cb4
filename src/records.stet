// What the supplier and the certifier have on record.
part record_formats

import json { Json }
import time { Date }

// Identifies a delivery, a tray, a batch or a site. Codes are compared exactly.
pub type Code = Text where not it.is_blank(), "can't be blank"

// Names a way of slaughtering, in the certifier's words.
pub type Method = Text where not it.is_blank(), "can't be blank"

pub type Activity = slaughter | cutting | mixing | packing

// Kilograms, to the gram. A sum may be more than any one weight in a record.
pub type Kg = Decimal(3)
pub type Weight = Kg where 0.001 <= it <= 1_000_000

// ## The supplier's records

pub data Delivery { code: Code, date: Date, trays: List<Tray> }
pub data Tray { label: Code, product: Text, batch: Code?, kg: Weight? = none }

// One piece of work, and the meat that came out of it. A split is several batches with the same
// source, and a mixture is one batch with several. Details may be left out, so that the rest of the
// record can still be followed, and the supplier can be asked for just those.
pub data Batch {
  id: Code,
  activity: Activity,
  site: Code?,
  date: Date?,
  sources: List<Code> = [],
  method: Method?,  // How the animals were slaughtered, whatever this batch's activity.
  kg: Weight? = none,
  used: Map<Text, Usage> = Map(),  // By the batch that it was taken from.
}

// The sum of a batch's entries for one source. If it's partial, one of them has no weight.
pub data Usage { kg: Kg, is_partial: Bool }

// Returns none if the weight is missing, even in part.
pub fn Usage.weight(self) -> Kg? {
  if @is_partial { none } else { @kg }
}

pub fn Batch.weight_used(self, source: Str) -> Kg? { @used.get(source)?.weight() }

// ## The certifier's register
// Every period includes both its first day and its last.

// An approval has to have an end, so that one whose end was left out doesn't last forever.
pub data Approval { reference: Text, activity: Activity, from: Date, until: Date }
  where from <= until, "ends before it starts"

// A suspension with no activity covers the whole site, and one with no end is still in force.
pub data Suspension { activity: Activity?, from: Date, until: Date? }
  where from <= (until else from), "ends before it starts"

pub data RecordedMethod { method: Method, from: Date, until: Date? }
  where from <= (until else from), "ends before it starts"

pub data Site {
  id: Code,
  name: Text,
  certifier: Text,
  approvals: List<Approval>,
  suspensions: List<Suspension>,
  methods: List<RecordedMethod> = [],
}

// ## What was looked up

pub type Lookup<T> = found(T) | absent(Absence)

pub type Absence =
  | missing                // The server says that there's no such record.
  | unusable_code          // It wasn't asked, since the code can't go in a web address.
  | unreadable(Text)       // It sent a record that's faulty, or the wrong one.
  | unavailable(Obstacle)  // Its answer didn't reach us, so the record may well exist.

pub type Obstacle =
  | access_refused(status: u16)  // Asking again won't help.
  | other(Text)

pub data Records {
  deliveries: Map<Text, Lookup<Delivery>> = Map(),
  batches: Map<Text, Lookup<Batch>> = Map(),
  sites: Map<Text, Lookup<Site>> = Map(),
}

const not_looked_up = Absence.unavailable(:other("it wasn't looked up"))
const no_delivery: Lookup<Delivery> = :absent(not_looked_up)
const no_batch: Lookup<Batch> = :absent(not_looked_up)
const no_site: Lookup<Site> = :absent(not_looked_up)

// These lend a record without copying it, since a long one may be referred to many times.

pub fn Records.delivery(self, code: Str) -> read Lookup<Delivery> {
  from self
  claim if @deliveries.get(code) is some(lookup) { result == lookup } else { result is :absent(_) }

  @deliveries.get(code) else no_delivery
}

pub fn Records.batch(self, id: Str) -> read Lookup<Batch> {
  from self
  claim if @batches.get(id) is some(lookup) { result == lookup } else { result is :absent(_) }

  @batches.get(id) else no_batch
}

pub fn Records.site(self, id: Str) -> read Lookup<Site> {
  from self
  claim if @sites.get(id) is some(lookup) { result == lookup } else { result is :absent(_) }

  @sites.get(id) else no_site
}

pub fn Records.sources(self, id: Str) -> List<Code> {
  if @batch(id) is :found(batch) { batch.sources } else { [] }
}

// The same records were looked up, with the same results, though perhaps in another order.
pub spec fn has_same_answers(a: Records, b: Records) -> Bool {
  a.deliveries == b.deliveries
    and (every id: Text { identical(a.batches.get(id), b.batches.get(id)) })
    and every id: Text { identical(a.sites.get(id), b.sites.get(id)) }
}
