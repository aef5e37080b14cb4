// The things that keep a tray or a batch from being verified.
import time { Date }
import ./records { Absence, Activity, Kg, Suspension }

// What was done, where and when.
pub data Work { activity: Activity, site: Text, day: Date }

pub type Finding =
  // In the supplier's records
  | delivery_in_future(delivery: Text, Date)
  | no_batch
  | after_delivery(batch: Text, day: Date, delivered: Date)
  | no_record(Absence)
  | no_site
  | no_date
  | no_sources
  | slaughter_has_sources
  | states_refused_method(Text)  // On a batch that isn't a slaughter
  | in_future(Date)
  | before_source(day: Date, source: Text, source_day: Date)
  | loops_through(source: Text)
  | unlisted_source(Text)
  // Against the register and the policy
  | no_entry(site: Text, Absence)
  | other_certifier(site: Text, certifier: Text)
  | not_approved(Work)
  | suspended(Work, Suspension)
  | method_refused(Work, List<Text>)
  | method_overruled(Work, stated: Text, recorded: List<Text>)
  | method_ambiguous(Work, List<Text>)
  | method_not_recorded(Work, Text?)
  // In the weights, if the policy has a tolerance
  | no_tray_weight
  | no_weight
  | no_weight_used(source: Text)
  | too_much_made(made: Kg, used: Kg)
  | too_much_taken(batch: Text, made: Kg, taken: Kg)
  | totals_incomplete

// Whether a record shows that the shop's policy wasn't met. Every other finding is only a gap.
pub fn Finding.is_breach(self) -> Bool {
  self is :suspended(_, _) | :method_refused(_, _) | :method_overruled(_, _, _)
}

// Whether we failed to get at a record, which is no fault in the supplier's books.
pub fn Finding.is_failed_lookup(self) -> Bool {
  self is :no_record(:unavailable(_))
    | :no_entry(_, :unavailable(_) | :unreadable(_))
    | :totals_incomplete
}
