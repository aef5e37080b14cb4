// The provenance card for a tray, which the shop can show to a customer.
import ./records { Batch, Site }
import ./register { approval_on, methods_on }
import ./report { Entry, Report, TracedTray }
import ./slaughter_dates
import ./trace { Step, Verdict }
import ./wording { absence_text, day_text, period_text, printable, statement }

table headline(verdict: Verdict) -> Str {
  :verified       => "VERIFIED: every step back to slaughter was approved, and meets the shop's policy."
  :unverified     => "UNVERIFIED: some steps couldn't be confirmed. That is not a finding about the meat."
  :outside_policy => "OUTSIDE SHOP POLICY: the records show a step that the shop doesn't accept."
}

pub fn render(entry: Entry, found: Report) -> Text {
  title = "== Delivery {entry.delivery} =="
  verdict: Text = headline(entry.verdict())
  printable(match entry.subject {
    :tray(traced) => tray_lines(entry.delivery, traced, found)
    :no_trays => [title, verdict, "  ! The supplier's record of this delivery lists no trays."]
    :no_delivery(why) => [title, verdict, "  ! {absence_text("delivery", why)}"]
  })
}

fn tray_lines(delivery: Str, traced: TracedTray, found: Report) -> List<Text> {
  var lines: List<Text> = [
    "== Tray {traced.tray.label}: {traced.tray.product} ==",
    headline(traced.trail.verdict()),
    "Slaughtered: {slaughter_dates.text(traced.trail, found.known)}",
    "Delivered:   {day_text(traced.delivered)}, in delivery {delivery}",
    "Checked:     {day_text(found.today)}, against the register of {found.shop.certifier}",
    "",
  ]
  for step in traced.trail.steps { lines.append(step_lines(step, found)) }
  for finding in traced.trail.findings { lines.push("  ! {statement(finding)}") }

  lines
}

fn step_lines(step: Step, found: Report) -> List<Text> {
  var lines = match found.known.batch(step.batch) {
    :found(batch) => batch_lines(batch, found)
    :absent(_) => ["  Batch {step.batch}"]
  }

  for finding in step.findings { lines.push("    ! {statement(finding)}") }

  lines
}

// Another certifier's entry isn't quoted, as the card would pass it off as ours.
fn trusted_entry(batch: Batch, found: Report) -> Site? {
  :found(site) = found.known.site(try batch.site) else return none
  if site.certifier == found.shop.certifier { site } else { none }
}

fn batch_lines(batch: Batch, found: Report) -> List<Text> {
  entry = trusted_entry(batch, found)
  var heading = "  Batch {batch.id}: {batch.activity.name}"
  if batch.date is some(day) { heading += " on {day_text(day)}" }
  if batch.site is some(id) { heading += " at site {id}" }
  if entry is some(site) { heading += ", {site.name}" }

  var lines: List<Text> = [heading]
  if not batch.sources.is_empty() { lines.push("    From: {batch.sources.join(", ")}") }
  if entry is some(site) and batch.date is some(day) {
    if approval_on(site, batch.activity, day) is some(approval) {
      lines.push("    Approval: {approval.reference}, {period_text(approval.from, approval.until)}")
    }

    methods = methods_on(site, day)
    if batch.activity is :slaughter and not methods.is_empty() {
      lines.push("    Method in the register: {methods.join(" or ")}")
    }
  }

  if batch.activity is :slaughter and batch.method is some(method) {
    lines.push("    Method stated by the supplier: {method}")
  }

  lines
}
