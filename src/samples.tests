// Records for tests to start from. All their dates are in January 2027.
import time { Date }
import ./findings { Finding, Work }
import ./policy { Policy }
import ./records {
  Activity, Approval, Batch, Code, Method, RecordedMethod, Records, Site, Suspension,
}

pub fn jan(day: Int) -> Date { Date.of(2027, 1, day) else panic("January has no such day") }

// A site that's approved for one activity from the 10th to the 20th.
pub fn approved_site(id: Str, activity: Activity) -> Site {
  Site {
    id,
    name: "{id} Ltd",
    certifier: "Pennine Halal Board",
    approvals: [Approval { reference: "P-{id}", activity, from: jan(10), until: jan(20) }],
    suspensions: [],
    methods: [RecordedMethod { method: "unstunned", from: jan(1), until: none }],
  }
}

pub fn shop_policy() -> Policy {
  Policy { certifier: "Pennine Halal Board", accepted_methods: ["unstunned"] }
}

// A batch from the site that's named after its activity.
pub fn batch(id: Str, activity: Activity, day: Int, sources: List<Code> = []) -> Batch {
  Batch { id, activity, site: "{activity.name}-site", date: jan(day), sources, method: none }
}

// These batches, and a register with an approved site for each activity.
pub fn records_of(batches: [Batch]) -> Records {
  var known = Records {}
  for made in batches { known.batches[made.id] = :found(made) }
  for activity in Activity.all {
    id = "{activity.name}-site"
    known.sites[id] = :found(approved_site(id, activity))
  }

  known
}

pub fn change_site(edit known: Records, id: Str, change: fn(edit Site)) {
  edit entry = known.sites.get(id) else panic("the sample has no such site")
  :found(site) = edit entry else panic("the sample has no such site")
  change(edit site)
}

// One finding for each way that a finding is worded.
pub fn every_finding() -> List<Finding> {
  work = Work { activity: :slaughter, site: "A", day: jan(12) }
  [
    :delivery_in_future("D", jan(30)),
    :no_batch,
    :after_delivery("B", jan(16), jan(15)),
    :no_record(:missing),
    :no_record(:unusable_code),
    :no_record(:unreadable("not JSON")),
    :no_record(:unavailable(:access_refused(401))),
    :no_record(:unavailable(:other("status 503"))),
    :no_site,
    :no_date,
    :no_sources,
    :slaughter_has_sources,
    :states_refused_method("gas"),
    :in_future(jan(30)),
    :before_source(jan(11), "S", jan(12)),
    :loops_through("S"),
    :no_entry("A", :missing),
    :no_entry("A", :unusable_code),
    :no_entry("A", :unreadable("not JSON")),
    :no_entry("A", :unavailable(:access_refused(403))),
    :no_entry("A", :unavailable(:other("status 503"))),
    :other_certifier("A", "Other"),
    :not_approved(work),
    :suspended(work, Suspension { activity: none, from: jan(10), until: none }),
    :method_refused(work, ["gas", "bolt"]),
    :method_overruled(work, "unstunned", ["gas", "bolt"]),
    :method_ambiguous(work, ["unstunned", "bolt"]),
    :method_not_recorded(work, "unstunned"),
    :method_not_recorded(work, none),
    :no_tray_weight,
    :no_weight,
    :no_weight_used("S"),
    :unlisted_source("S"),
    :too_much_made(10.5, 6),
    :too_much_taken("B", 16, 16.321),
    :totals_incomplete,
  ]
}

// Whether `words` speak of the meat's standing more often than the `records` that they may quote.
// Most certifiers have such a word in their names.
pub fn passes_judgement(words: Str, records: Str) -> Bool {
  ["halal", "haram"].any(
    word => words.lower_ascii().count(word) > records.lower_ascii().count(word)
  )
}
