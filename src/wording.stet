// Puts findings into words. Customers read these, so they speak of records and never of the meat.
import printf
import time { Date }
import zone
import ./findings { Finding }
import ./records { Absence, Kg }

pub fn day_text(day: Date) -> Text { zone.format("%-d %b %Y", day.start_of_day()) }

pub fn period_text(from: Date, until: Date?) -> Text {
  last = until else return "{day_text(from)} onward"
  if last == from { day_text(from) } else { "{day_text(from)} to {day_text(last)}" }
}

pub fn weight_text(kg: Kg) -> Text { "{kg.text().without_trailing_zeros()} kg" }

// The lines hold the servers' text, which mustn't start a line of its own or steer the terminal.
pub fn printable(lines: [Text]) -> Text {
  lines.map(line => printf.replace_control_chars(line) + "\n").join("")
}

// `what` is a kind of record that the supplier keeps, such as "batch".
pub fn absence_text(what: Str, why: Absence) -> Text {
  match why {
    :missing => "The supplier's server has no record of this {what}."
    :unusable_code => "This {what}'s code isn't one that can be looked up."
    :unreadable(reason) => "The supplier's record of this {what} couldn't be read ({reason})."
    :unavailable(:access_refused(status)) => "This {what} couldn't be looked up: the supplier's server refused access (status {status}). Check SUPPLIER_TOKEN."
    :unavailable(:other(reason)) => "This {what} couldn't be looked up ({reason}). Try again later."
  }
}

pub fn statement(finding: Finding) -> Text {
  match finding {
    :delivery_in_future(_, _) => "The delivery's date is in the future."
    :no_batch => "The delivery record doesn't name this tray's batch."
    :after_delivery(batch, day, _) => "Batch {batch} is dated {day_text(day)}, after the delivery."
    :no_record(why) => absence_text("batch", why)
    :no_site => "The record doesn't name the site."
    :no_date => "The record has no date."
    :no_sources => "The record doesn't say which batches this came from."
    :slaughter_has_sources => "The record is of a slaughter, but also lists source batches."
    :states_refused_method(method) =>
      "The record gives the slaughter method as {method}, which the shop doesn't accept."
    :in_future(_) => "The record's date is in the future."
    :before_source(_, source, source_day) =>
      "Its source {source} has a later date, {day_text(source_day)}."
    :loops_through(source) => "The records go round in a loop, through its source {source}."
    :no_entry(site, :missing) => "The register has no entry for site {site}."
    :no_entry(site, :unusable_code) => "The site's code, {site}, isn't one that can be looked up."
    :no_entry(site, :unreadable(reason)) =>
      "The register's entry for site {site} couldn't be read ({reason})."
    :no_entry(site, :unavailable(:access_refused(status))) =>
      "Site {site} couldn't be looked up: the register's server refused access (status {status})."
    :no_entry(site, :unavailable(:other(reason))) =>
      "Site {site} couldn't be looked up ({reason}). Try again later."
    :other_certifier(site, certifier) =>
      "The entry for site {site} is from {certifier}, who isn't the shop's certifier."
    :not_approved(work) =>
      "The register shows no approval for {work.activity.name} at this site on that day."
    :suspended(_, suspension) =>
      "The register shows a suspension: {period_text(suspension.from, suspension.until)}."
    :method_refused(_, methods) =>
      "The shop's policy doesn't accept the method: {methods.join(" or ")}."
    :method_overruled(_, _, recorded) => "The register records only {recorded.join(" or ")} at this site on that day, which the shop doesn't accept."
    :method_ambiguous(_, _) =>
      "The record doesn't say which method was used, and the shop accepts only some."
    :method_not_recorded(_, some(method)) =>
      "The register doesn't record the method {method} at this site on that day."
    :method_not_recorded(_, none) => "The register records no method at this site on that day."
    :no_tray_weight => "The delivery record has no usable weight for this tray."
    :no_weight => "The record has no usable weight for this batch."
    :no_weight_used(source) => "The record has no usable weight for what it used of {source}."
    :unlisted_source(id) =>
      "The record says that it used batch {id}, but doesn't list that as a source."
    :too_much_made(made, used) =>
      "The record shows {weight_text(made)} made from only {weight_text(used)}."
    :too_much_taken(_, made, taken) =>
      "The records show that {weight_text(taken)} was taken from this batch's {weight_text(made)}."
    :totals_incomplete =>
      "The totals are incomplete, as a delivery or a batch in this run couldn't be looked up."
  }
}
