// Reads a site's entry in the register, to find what applied on the day of some work.
import time { Date }
import ./records { Activity, Approval, Method, Site, Suspension }

// ## The terms that the claims use

spec fn approves(approval: Approval, activity: Activity, day: Date) -> Bool {
  approval.activity == activity and approval.from <= day and day <= approval.until
}

spec fn suspends(suspension: Suspension, activity: Activity, day: Date) -> Bool {
  (suspension.activity is none or suspension.activity == activity)
    and suspension.from <= day
    and not (suspension.until is some(last) and last < day)
}

pub spec fn was_approved(site: Site, activity: Activity, day: Date) -> Bool {
  any approval in site.approvals { approves(approval, activity, day) }
}

pub spec fn was_suspended(site: Site, activity: Activity, day: Date) -> Bool {
  any suspension in site.suspensions { suspends(suspension, activity, day) }
}

pub spec fn was_recorded(site: Site, method: Text, day: Date) -> Bool {
  any entry in site.methods {
    entry.method == method and entry.from <= day and not (entry.until is some(last) and last < day)
  }
}

// ## Lookups

fn is_within(day: Date, from: Date, until: Date?) -> Bool { from <= day <= (until else day) }

pub fn approval_on(site: Site, activity: Activity, day: Date) -> Approval? {
  claim (result is not none) == was_approved(site, activity, day)
  claim if result is some(approval) {
    site.approvals.has(approval) and approves(approval, activity, day)
  }

  site.approvals.first_where(approval => {
    approval.activity == activity and is_within(day, approval.from, approval.until)
  })
}

pub fn suspension_on(site: Site, activity: Activity, day: Date) -> Suspension? {
  claim (result is not none) == was_suspended(site, activity, day)
  claim if result is some(suspension) {
    site.suspensions.has(suspension) and suspends(suspension, activity, day)
  }

  site.suspensions.first_where(suspension => {
    (suspension.activity else activity) == activity
      and is_within(day, suspension.from, suspension.until)
  })
}

// Returns each method that's recorded for that day, once.
pub fn methods_on(site: Site, day: Date) -> List<Text> {
  claim every method: Text { result.has(method) == was_recorded(site, method, day) }

  var methods = List<Text>()
  for entry in site.methods {
    if is_within(day, entry.from, entry.until) { methods.push_unique(entry.method) }
  }

  methods
}
