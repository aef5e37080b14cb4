// What one run found out, before it's put into words.
import tasks
import time { Date }
import ./gather
import ./policy { Policy }
import ./records { Absence, Records, Tray }
import ./services { Services }
import ./trace { Trail, trace }

pub data TracedTray { tray: Tray, delivered: Date, trail: Trail }

// A delivery gives one entry for each tray, or else one that says why it has none.
pub data Entry { delivery: Text, subject: Subject }
pub type Subject = tray(TracedTray) | no_trays | no_delivery(Absence)

pub data Report { entries: List<Entry>, known: Records, certifier: Text, today: Date }

pub fn investigate(codes: [Text], servers: Services, shop: Policy, today: Date) -> Report {
  deliveries = tasks.map(codes, max_tasks: gather.max_calls, code => servers.delivery(code))
  var trays = List<Tray>()
  for lookup in deliveries {
    if lookup is :found(delivery) { trays.extend(delivery.trays) }
  }

  known = gather.records_behind(trays, servers)

  var entries = List<Entry>()
  for at, code in codes {
    match deliveries[at] {
      :absent(why) => entries.push(Entry { delivery: code, subject: :no_delivery(why) })
      :found(delivery) => {
        if delivery.trays.is_empty() { entries.push(Entry { delivery: code, subject: :no_trays }) }
        for tray in delivery.trays {
          trail = trace(tray, delivery.date, known, shop, today)
          traced = TracedTray { tray, delivered: delivery.date, trail }
          entries.push(Entry { delivery: code, subject: :tray(traced) })
        }
      }
    }
  }

  Report { entries, known, certifier: shop.certifier, today }
}

pub fn Entry.verdict(self) -> trace.Verdict {
  if @subject is :tray(traced) { traced.trail.verdict() } else { :unverified }
}

// Whether a lookup failed, so that another run might give a different answer.
fn Entry.is_incomplete(self) -> Bool {
  match @subject {
    :tray(traced) =>
      traced.trail.steps.any(step => step.findings.any(finding => finding.is_failed_lookup()))
    :no_trays => false
    :no_delivery(why) => why is :unavailable(_)
  }
}

pub fn Report.exit_code(self) -> u8 {
  if @entries.all(entry => entry.verdict() is :verified) { return 0 }
  if @entries.any(entry => entry.is_incomplete()) { 3 } else { 1 }
}
