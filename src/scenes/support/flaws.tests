// A model of the whole command, written from the rules in NOTES.md. It starts from records that are
// in order, and says what each flaw in them should lead to.
import server/scenarios { FakeResponse }
import /src/records { Activity, Batch, Code, Suspension }
import /src/samples { approved_site, batch, jan }
import ./servers { Replies, reply_with }

// One slaughter is split in two, and both halves are mixed with a second slaughter. Each batch has
// a site of its own, so that a flaw at the site touches no other batch.
pub table Part | activity: Activity | day: Int {
  ewe          | :slaughter         | 11
  ram          | :slaughter         | 12
  leg          | :cutting           | 13
  neck         | :cutting           | 13
  mince        | :mixing            | 14
}

pub table sources(part: Part) -> List<Part> {
  :ewe or :ram  => []
  :leg or :neck => [:ewe]
  :mince        => [:leg, :neck, :ram]
}

pub type Outcome = gap | breach | outage

pub table Flaw    | outcome: Outcome | hides_sources: Bool {
  record_missing  | :gap             | true
  record_garbled  | :gap             | true
  supplier_down   | :outage          | true
  sign_in_page    | :outage          | true
  no_site         | :gap             | false
  unusable_site   | :gap             | false
  no_date         | :gap             | false
  entry_missing   | :gap             | false
  entry_garbled   | :outage          | false
  register_down   | :outage          | false
  other_certifier | :gap             | false
  lapsed          | :gap             | false
  not_yet_started | :gap             | false
  other_activity  | :gap             | false
  unknown_method  | :gap             | false
  suspended       | :breach          | false
}

pub type Flaws = Map<Part, Flaw>

// What the servers send for each part's batch, and for its site.
pub fn flawed_replies(flaws: Flaws) -> Replies {
  var replies: Replies = Map()
  for part in Part.all {
    flaw: Flaw? = flaws.get(part)
    replies["/batches/{part.name}"] = batch_reply(part, flaw)
    replies["/sites/{part.site()}"] = site_reply(part, flaw)
  }

  replies
}

fn Part.site(self) -> Code { "of-{@name}" }

const garbled = `{"id": ,}`

fn batch_reply(part: Part, flaw: Flaw?) -> FakeResponse {
  ids: List<Code> = sources(part).map(source => Code(source.name))
  var made = Batch { ..batch(part.name, part.activity, part.day, ids), site: part.site() }
  match flaw {
    some(:record_missing) => return FakeResponse { status: 404 }
    some(:record_garbled) => return FakeResponse { body: garbled }
    some(:sign_in_page) => return FakeResponse { body: "<html>" }
    some(:supplier_down) => return FakeResponse { status: 503 }
    some(:no_site) => made.site = none
    some(:unusable_site) => made.site = Code("{part.site()}/..")
    some(:no_date) => made.date = none
    some(:unknown_method) => made.method = "unknown"
    else => {}
  }

  reply_with(made)
}

fn site_reply(part: Part, flaw: Flaw?) -> FakeResponse {
  day = jan(part.day)
  var site = approved_site(part.site(), part.activity)
  match flaw {
    some(:entry_missing) => return FakeResponse { status: 404 }
    some(:entry_garbled) => return FakeResponse { body: garbled }
    some(:register_down) => return FakeResponse { status: 503 }
    some(:other_certifier) => site.certifier = "Other"
    some(:lapsed) => site.approvals[0].until = jan(part.day - 1)
    some(:not_yet_started) => site.approvals[0].from = jan(part.day + 1)
    some(:other_activity) => site.approvals[0].activity = :packing
    some(:suspended) => site.suspensions.push(Suspension { activity: none, from: day, until: day })
    else => {}
  }

  reply_with(site)
}

// The flaws that can be seen by following the records back from `part`.
pub fn flaws_behind(part: Part, flaws: Flaws) -> Flaws {
  var seen = Map<Part, Flaw>()
  if flaws.get(part) is some(flaw) {
    seen[part] = flaw
    if flaw.hides_sources { return seen }
  }

  for source in sources(part) {
    for other, flaw in flaws_behind(source, flaws) { seen[other] = flaw }
  }

  seen
}

// A delivery is postdated if its date is after today.
pub fn verdict_for(seen: Flaws, is_postdated: Bool) -> Str {
  if seen.any((_, flaw) => flaw.outcome is :breach) { return "OUTSIDE SHOP POLICY" }
  if seen.is_empty() and not is_postdated { "VERIFIED" } else { "UNVERIFIED" }
}

pub fn exit_code_for(seen: Flaws, is_postdated: Bool) -> Int {
  if seen.any((_, flaw) => flaw.outcome is :outage) { return 3 }
  if seen.is_empty() and not is_postdated { 0 } else { 1 }
}
