// The questions for the supplier, each worded so that it can be sent without the cards.
import ./findings { Finding, Work }
import ./records { Absence }
import ./report { Report }
import ./wording { day_text, period_text, printable }

// Lists each question once, with the trays that depend on it. It's empty if there are none.
pub fn render(found: Report) -> Text {
  var trays_by_question = Map<Text, Set<Text>>()
  for entry in found.entries {
    delivery = "delivery {entry.delivery}"
    match entry.subject {
      :no_trays =>
        trays_by_question["Which trays were in {delivery}? Its record lists none."] = Set()
      :no_delivery(why) => if ask_for_record(delivery, why) is some(text) {
        trays_by_question[text] = Set()
      }
      :tray(traced) => {
        tray = "tray {traced.tray.label} of {delivery}"
        var asked = traced.trail.findings.filter_map(finding => question(tray, finding))
        for step in traced.trail.steps {
          asked.append(step.findings.filter_map(finding => question("batch {step.batch}", finding)))
        }

        for text in asked { trays_by_question.get_or_insert(text, Set()).add(tray) }
      }
    }
  }

  if trays_by_question.is_empty() { return "" }

  var lines: List<Text> = ["== Questions for the supplier =="], number = 0
  for text, trays in trays_by_question {
    number += 1
    lines.push("{number}. {text}")
    if not trays.is_empty() { lines.push("   Affects {trays.keys().join(", ")}.") }
  }

  printable(lines)
}

fn ask_for_record(subject: Str, why: Absence) -> Text? {
  claim (result is none) == (why is :unavailable(_))

  match why {
    :missing => "Can you send the record for {subject}? Your server doesn't have it."
    :unusable_code => "Is there another code for {subject}? That one can't go in a web address."
    :unreadable(reason) =>
      "Can you correct the record for {subject}? We couldn't read it ({reason})."
    :unavailable(_) => none
  }
}

fn where_and_when(work: Work) -> Text { "at site {work.site} on {day_text(work.day)}" }

// `subject` names the tray or the batch that the finding is about, as in "batch 12".
fn question(subject: Str, finding: Finding) -> Text? {
  // The supplier is asked about everything but our own failed lookups.
  claim (result is none) == finding.is_failed_lookup()

  match finding {
    :no_batch => "Which batch did {subject} come from?"
    :after_delivery(batch, day, delivered) => "Batch {batch} is dated {day_text(day)}, but {subject} came on {day_text(delivered)}. Which date is right?"
    :no_record(why) => ask_for_record(subject, why)
    :no_site => "At which site was {subject} produced?"
    :no_date => "On what day was {subject} produced?"
    :no_sources => "Which batches went into {subject}?"
    :slaughter_has_sources =>
      "Is {subject} a slaughter, or made from other batches? Its record says both."
    :in_future(day) =>
      "On what day was {subject} produced? Its date, {day_text(day)}, is in the future."
    :before_source(day, source, source_day) => "Batch {source} is dated {day_text(source_day)}, but went into {subject} on {day_text(day)}. Which date is right?"
    :loops_through(source) =>
      "Did batch {source} really go into {subject}? That would make it its own source."
    :no_entry(site, :missing) =>
      "Is site {site} in our certifier's register under another code? We found no entry for it."
    :no_entry(site, :unusable_code) =>
      "Is there another code for site {site}? That one can't go in a web address."
    :no_entry(_, :unreadable(_) | :unavailable(_)) => none
    :other_certifier(site, certifier) =>
      "Is site {site} approved by our certifier too? The entry that we found is from {certifier}."
    :not_approved(work) => "Which approval covered the {work.activity.name} of {subject} {where_and_when(work)}? The register shows none."
    :suspended(work, suspension) => {
      period = period_text(suspension.from, suspension.until)
      "Was {subject} really produced {where_and_when(work)}? The register shows a suspension: {period}."
    }
    :method_refused(work, methods) => "Can you confirm the method for {subject}, slaughtered {where_and_when(work)}? We don't accept {methods.join(" or ")}."
    :method_ambiguous(work, methods) => "Which method was used for {subject}, slaughtered {where_and_when(work)}: {methods.join(" or ")}?"
    :method_not_recorded(work, some(method)) => "Can the certifier confirm the method {method} for {subject}, slaughtered {where_and_when(work)}? The register doesn't record it."
    :method_not_recorded(work, none) => "Which method was used for {subject}, slaughtered {where_and_when(work)}, and can the certifier confirm it?"
  }
}
