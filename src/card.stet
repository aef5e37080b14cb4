// The provenance card for a tray, which the shop can show to a customer.
import ./findings { Finding }
import ./policy { Policy }
import ./records { Batch, Records, Site }
import ./register { approval_on, methods_on }
import ./report { Entry, Report, TracedTray, is_true_to }
import ./slaughter_dates
import ./trace { Step, Trail, Verdict, is_all_in_order }
import ./wording { absence_text, day_text, period_text, printable, statement, weight_text }

table headline(verdict: Verdict) -> Str {
  :verified       => "VERIFIED: every step back to slaughter was approved, and meets the shop's policy."
  :unverified     => "UNVERIFIED: some steps couldn't be confirmed. That is not a finding about the meat."
  :outside_policy => "OUTSIDE SHOP POLICY: the records show a step that the shop doesn't accept."
}

// ## The terms that the claims use

spec fn reads_as_verified(line: Text) -> Bool {
  opaque
  line.starts_with("VERIFIED")
}

// The line is marked as a reason why the tray isn't verified.
spec fn is_reason(line: Text) -> Bool {
  opaque
  line.starts_with("  ! ") or line.starts_with("    ! ")
}

spec fn states(line: Text, finding: Finding) -> Bool {
  opaque
  line == "  ! {statement(finding)}" or line == "    ! {statement(finding)}"
}

spec fn gives(lines: [Text], finding: Finding) -> Bool {
  any line in lines { is_reason(line) and states(line, finding) }
}

spec fn gives_every_finding(lines: [Text], trail: Trail) -> Bool {
  (every finding in trail.findings { gives(lines, finding) }) and every step in trail.steps {
    every finding in step.findings { gives(lines, finding) }
  }
}

spec fn quotes_method(line: Text, method: Text) -> Bool {
  opaque
  line == "    Method stated by the supplier: {method}"
}

// The lines show the method that the batch's record states, if it states one.
spec fn shows_method(lines: [Text], id: Text, known: Records) -> Bool {
  known.batch(id) is not :found(batch)
    or batch.method is not some(method)
    or any line in lines { quotes_method(line, method) }
}

// ## The card

pub fn render(entry: Entry, found: Report) -> Text { printable(lines_for(entry, found)) }

fn lines_for(entry: Entry, found: Report) -> List<Text> {
  claim result.size > 2 and result[1] == headline(entry.verdict())

  // Only the headline of a tray whose records are all in order can be read as verifying it.
  claim if is_true_to(entry, found.known, found.shop, found.today) {
    every at, line in result {
      reads_as_verified(line)
        == (at == 1
          and entry.subject is :tray(traced)
          and is_all_in_order(traced.tray, traced.delivered, found.known, found.shop, found.today))
    }
  }

  claim if entry.subject is :tray(traced) {
    result[0] == "== Tray {traced.tray.label}: {traced.tray.product} =="
      and result[2] == "Slaughtered: {slaughter_dates.text(traced.trail, found.known)}"
      and gives_every_finding(result, traced.trail)
      and every step in traced.trail.steps { shows_method(result, step.batch, found.known) }
  }

  // A card that isn't verified gives a reason.
  claim entry.verdict() is :verified or any line in result { is_reason(line) }

  title = "== Delivery {entry.delivery} =="
  verdict: Text = headline(entry.verdict())
  match entry.subject {
    :tray(traced) => tray_lines(entry.delivery, traced, found)
    :no_trays => [title, verdict, "  ! The supplier's record of this delivery lists no trays."]
    :no_delivery(why) => [title, verdict, "  ! {absence_text("delivery", why)}"]
  }
}

fn tray_lines(delivery: Str, traced: TracedTray, found: Report) -> List<Text> {
  claim result.size > 2 and result[1] == headline(traced.trail.verdict())
  claim result[0] == "== Tray {traced.tray.label}: {traced.tray.product} =="
  claim result[2] == "Slaughtered: {slaughter_dates.text(traced.trail, found.known)}"
  claim every at, line in result { at == 1 or not reads_as_verified(line) }
  claim gives_every_finding(result, traced.trail)
  claim every step in traced.trail.steps { shows_method(result, step.batch, found.known) }

  var summary: List<Text> = [
    "== Tray {traced.tray.label}: {traced.tray.product} ==",
    headline(traced.trail.verdict()),
    "Slaughtered: {slaughter_dates.text(traced.trail, found.known)}",
    "Delivered:   {day_text(traced.delivered)}, in delivery {delivery}",
  ]
  if found.shop.checks_weights() {
    weight = traced.tray.kg.map(kg => weight_text(kg)) else "not known"
    summary.push("Weight:      {weight}")
  }

  summary.push(
    "Checked:     {day_text(found.today)}, against the register of {found.shop.certifier}"
  )
  summary.push("")
  summary + trail_lines(traced.trail, found)
}

fn trail_lines(trail: Trail, found: Report) -> List<Text> {
  claim every line in result { not reads_as_verified(line) }
  claim gives_every_finding(result, trail)
  claim every step in trail.steps { shows_method(result, step.batch, found.known) }

  var lines = List<Text>()
  for step in trail.steps { lines.append(step_lines(step, found)) }
  for finding in trail.findings { lines.push("  ! {statement(finding)}") }

  lines
}

fn step_lines(step: Step, found: Report) -> List<Text> {
  claim every finding in step.findings { gives(result, finding) }
  claim shows_method(result, step.batch, found.known)
  claim every line in result { not reads_as_verified(line) }

  var lines = match found.known.batch(step.batch) {
    :found(batch) => batch_lines(batch, found)
    :absent(_) => ["  Batch {step.batch}"]
  }

  for finding in step.findings { lines.push("    ! {statement(finding)}") }

  lines
}

// Another certifier's entry isn't quoted, as the card would pass it off as ours.
fn trusted_entry(batch: Batch, found: Report) -> read Site? {
  :found(site) = found.known.site(try batch.site) else return none
  if site.certifier == found.shop.certifier { site } else { none }
}

fn batch_lines(batch: Batch, found: Report) -> List<Text> {
  claim every line in result { not reads_as_verified(line) }
  claim if batch.method is some(method) {
    any line in result { quotes_method(line, method) }
  }

  entry = trusted_entry(batch, found)
  var heading = "  Batch {batch.id}: {batch.activity.name}"
  if batch.date is some(day) { heading += " on {day_text(day)}" }
  if batch.site is some(id) { heading += " at site {id}" }
  if entry is some(site) { heading += ", {site.name}" }

  var lines: List<Text> = [heading]
  if found.shop.checks_weights() and batch.kg is some(kg) {
    lines.push("    Weight: {weight_text(kg)}")
  }

  if not batch.sources.is_empty() { lines.push("    From: {sources_text(batch, found.shop)}") }
  if entry is some(site) and batch.date is some(day) {
    if approval_on(site, batch.activity, day) is some(approval) {
      lines.push("    Approval: {approval.reference}, {period_text(approval.from, approval.until)}")
    }

    methods = methods_on(site, day)
    if batch.activity is :slaughter and not methods.is_empty() {
      lines.push("    Method in the register: {methods.join(" or ")}")
    }
  }

  if batch.method is some(method) { lines.push("    Method stated by the supplier: {method}") }

  lines
}

fn sources_text(batch: Batch, shop: Policy) -> Text {
  if not shop.checks_weights() { return batch.sources.join(", ") }

  // A source that's listed twice is shown once, or its weight would read as doubled.
  sources = Set.of(batch.sources).map(id => {
    if batch.weight_used(id) is some(kg) { "{id} ({weight_text(kg)})" } else { Text(id) }
  })

  sources.join(", ")
}
