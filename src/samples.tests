// Records for tests to start from. All their dates are in January 2027.
import time { Date }
import ./policy { Policy }
import ./records { Activity, Approval, Batch, Code, RecordedMethod, Records, Site }

pub fn jan(day: Int) -> Date { Date.of(2027, 1, day) else panic("January has no such day") }

// A site that's approved for one activity from the 10th to the 20th.
pub fn approved_site(id: Str, activity: Activity) -> Site {
  Site {
    id,
    name: "{id} Ltd",
    certifier: "Pennine Halal Board",
    approvals: [Approval { reference: "P-{id}", activity, from: jan(10), until: jan(20) }],
    suspensions: [],
    methods: [RecordedMethod { method: "unstunned", from: jan(1), until: none }],
  }
}

pub fn shop_policy() -> Policy {
  Policy { certifier: "Pennine Halal Board", accepted_methods: ["unstunned"] }
}

// A batch from the site that's named after its activity.
pub fn batch(id: Str, activity: Activity, day: Int, sources: List<Code> = []) -> Batch {
  Batch { id, activity, site: "{activity.name}-site", date: jan(day), sources, method: none }
}

// These batches, and a register with an approved site for each activity.
pub fn records_of(batches: [Batch]) -> Records {
  var known = Records {}
  for made in batches { known.batches[made.id] = :found(made) }
  for activity in Activity.all {
    id = "{activity.name}-site"
    known.sites[id] = :found(approved_site(id, activity))
  }

  known
}

pub fn change_site(edit known: Records, id: Str, change: fn(edit Site)) {
  edit entry = known.sites.get(id) else panic("the sample has no such site")
  :found(site) = edit entry else panic("the sample has no such site")
  change(edit site)
}
