// Records for tests to start from. All their dates are in January 2027.
import time { Date }
import ./records { Activity, Approval, RecordedMethod, Site }

pub fn jan(day: Int) -> Date { Date.of(2027, 1, day) else panic("January has no such day") }

// A site that's approved for one activity from the 10th to the 20th.
pub fn approved_site(id: Str, activity: Activity) -> Site {
  Site {
    id,
    name: "{id} Ltd",
    certifier: "Pennine Halal Board",
    approvals: [Approval { reference: "P-{id}", activity, from: jan(10), until: jan(20) }],
    suspensions: [],
    methods: [RecordedMethod { method: "unstunned", from: jan(1), until: none }],
  }
}
