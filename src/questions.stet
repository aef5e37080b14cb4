// The questions for the supplier, each worded so that it can be sent without the cards.
import ./findings { Finding, Work }
import ./records { Absence }
import ./report { Entry, Report }
import ./totals { Share, Totals }
import ./trace { finds_fault, has_fault }
import ./wording { day_text, period_text, printable, weight_text }

// If `shares_of` names a batch, the question goes on to list who took how much of it. Thousands of
// trays may have that question and be in that list, so it isn't written out for each of them.
data Question { text: Text, shares_of: Text? = none }

// ## The terms that the claims use

// `asked` has the question for each of these findings that the supplier could answer.
spec fn asks_about(asked: [Question], subject: Text, findings: [Finding]) -> Bool {
  every finding in findings {
    finding.is_failed_lookup()
      or (question(subject, finding) is some(text)
        and asked.has(Question { text, shares_of: overdrawn_batch(finding) }))
  }
}

// What the servers did answer is enough to show that the entry can't be verified.
spec fn has_gap(entry: Entry, found: Report) -> Bool {
  match entry.subject {
    :tray(traced) => has_fault(traced.tray, traced.delivered, found.known, found.shop, found.today)
    :no_trays => true
    :no_delivery(why) => why is not :unavailable(_)
  }
}

// The entry has a finding that's about the records, and not about our failure to get at them.
spec fn reports_gap(entry: Entry) -> Bool {
  match entry.subject {
    :tray(traced) => finds_fault(traced.trail)
    :no_trays => true
    :no_delivery(why) => why is not :unavailable(_)
  }
}

spec fn asks(line: Text, text: Text) -> Bool {
  opaque
  line.ends_with(text)
}

spec fn lists(lines: [Text], text: Text) -> Bool {
  any line in lines { asks(line, text) }
}

// ## The list

// Lists each question once, with the trays that depend on it. It's empty if there are none.
pub fn render(found: Report) -> Text { printable(lines_for(found)) }

fn lines_for(found: Report) -> List<Text> {
  claim result.is_empty() == every entry in found.entries { not has_gap(entry, found) }
  claim every entry in found.entries {
    every asked in questions_for(entry) { lists(result, in_full(asked, found.totals)) }
  }

  trays_by_question = collect(found.entries)
  if trays_by_question.is_empty() { return [] }

  var lines: List<Text> = ["== Questions for the supplier =="], number = 0
  for asked, trays in trays_by_question {
    invariant every other, _ in trays_by_question {
      _rest.has(other) or lists(lines, in_full(other, found.totals))
    }

    number += 1
    lines.push(numbered(number, in_full(asked, found.totals)))
    if not trays.is_empty() { lines.push("   Affects {trays.keys().join(", ")}.") }
  }

  prove every asked: Question {
    if trays_by_question.has(asked) { lists(lines, in_full(asked, found.totals)) }
  }

  lines
}

fn numbered(number: Int, text: Text) -> Text {
  claim asks(result, text)

  "{number}. {text}"
}

// Gives each question the names of the trays that depend on it.
fn collect(entries: [Entry]) -> Map<Question, Set<Text>> {
  claim every asked: Question {
    result.has(asked) == any entry in entries { questions_for(entry).has(asked) }
  }

  claim result.is_empty() == every entry in entries { not reports_gap(entry) }

  var trays_by_question = Map<Question, Set<Text>>()
  for done, entry in entries {
    invariant trays_by_question.is_empty() == every at in 0..done { not reports_gap(entries[at]) }

    for asked in questions_for(entry) {
      edit trays = trays_by_question.get_or_insert(asked, Set())
      if entry.subject is :tray(traced) { trays.add(tray_name(traced.tray.label, entry.delivery)) }
    }
  }

  trays_by_question
}

fn tray_name(label: Str, delivery: Str) -> Text { "tray {label} of delivery {delivery}" }

fn questions_for(entry: Entry) -> List<Question> {
  claim if entry.subject is :tray(traced) {
    asks_about(result, tray_name(traced.tray.label, entry.delivery), traced.trail.findings)
      and every step in traced.trail.steps {
        asks_about(result, "batch {step.batch}", step.findings)
      }
  }

  claim result.is_empty() == not reports_gap(entry)

  delivery = "delivery {entry.delivery}"
  match entry.subject {
    :no_trays => [Question { text: "Which trays were in {delivery}? Its record lists none." }]
    :no_delivery(why) => if ask_for_record(delivery, why) is some(text) {
      [Question { text }]
    } else {
      []
    }
    :tray(traced) => {
      var asked =
        questions_about(tray_name(traced.tray.label, entry.delivery), traced.trail.findings)
      for step in traced.trail.steps {
        asked.append(questions_about("batch {step.batch}", step.findings))
      }

      asked
    }
  }
}

fn questions_about(subject: Text, findings: [Finding]) -> List<Question> {
  claim asks_about(result, subject, findings)
  claim result.is_empty() == every finding in findings { finding.is_failed_lookup() }

  findings.filter_map(finding => Question {
    text: try question(subject, finding),
    shares_of: overdrawn_batch(finding),
  })
}

fn overdrawn_batch(finding: Finding) -> Text? {
  if finding is :too_much_taken(batch, _, _) { batch } else { none }
}

// ## The wording

fn in_full(asked: Question, totals: Totals) -> Text {
  claim result.starts_with(asked.text)

  batch = asked.shares_of else return asked.text
  "{asked.text} Of that, {totals.shares_of(batch).map(share => share_text(share)).join(", ")}."
}

fn share_text(share: Share) -> Text {
  match share.taker {
    :tray(label, delivery) => "{tray_name(label, delivery)} took {weight_text(share.kg)}"
    :batch(id) => "batch {id} took {weight_text(share.kg)}"
  }
}

fn ask_for_record(subject: Str, why: Absence) -> Text? {
  claim (result is none) == (why is :unavailable(_))

  match why {
    :missing => "Can you send the record for {subject}? Your server doesn't have it."
    :unusable_code => "Is there another code for {subject}? That one can't go in a web address."
    :unreadable(reason) =>
      "Can you correct the record for {subject}? We couldn't read it ({reason})."
    :unavailable(_) => none
  }
}

fn where_and_when(work: Work) -> Text { "at site {work.site} on {day_text(work.day)}" }

// `subject` names the tray or the batch that the finding is about, as in "batch 12".
fn question(subject: Str, finding: Finding) -> Text? {
  // The supplier is asked about everything but our own failed lookups.
  claim (result is none) == finding.is_failed_lookup()

  match finding {
    // This doesn't name the tray, so that all of the delivery's trays share one question.
    :delivery_in_future(delivery, day) =>
      "On what day did delivery {delivery} come? Its date, {day_text(day)}, is in the future."
    :no_batch => "Which batch did {subject} come from?"
    :after_delivery(batch, day, delivered) => "Batch {batch} is dated {day_text(day)}, but {subject} came on {day_text(delivered)}. Which date is right?"
    :no_record(why) => ask_for_record(subject, why)
    :no_site => "At which site was {subject} produced?"
    :no_date => "On what day was {subject} produced?"
    :no_sources => "Which batches went into {subject}?"
    :slaughter_has_sources =>
      "Is {subject} a slaughter, or made from other batches? Its record says both."
    :states_refused_method(method) => "How were the animals in {subject} slaughtered? Its record says {method}, which we don't accept."
    :in_future(day) =>
      "On what day was {subject} produced? Its date, {day_text(day)}, is in the future."
    :before_source(day, source, source_day) => "Batch {source} is dated {day_text(source_day)}, but went into {subject} on {day_text(day)}. Which date is right?"
    :loops_through(source) =>
      "Did batch {source} really go into {subject}? That would make it its own source."
    :no_entry(site, :missing) =>
      "Is site {site} in our certifier's register under another code? We found no entry for it."
    :no_entry(site, :unusable_code) =>
      "Is there another code for site {site}? That one can't go in a web address."
    :no_entry(_, :unreadable(_) | :unavailable(_)) => none
    :other_certifier(site, certifier) =>
      "Is site {site} approved by our certifier too? The entry that we found is from {certifier}."
    :not_approved(work) => "Which approval covered the {work.activity.name} of {subject} {where_and_when(work)}? The register shows none."
    :suspended(work, suspension) => {
      period = period_text(suspension.from, suspension.until)
      "Was {subject} really produced {where_and_when(work)}? The register shows a suspension: {period}."
    }
    :method_refused(work, methods) => "Can you confirm the method for {subject}, slaughtered {where_and_when(work)}? We don't accept {methods.join(" or ")}."
    :method_overruled(work, stated, recorded) => "Can you confirm the method for {subject}, slaughtered {where_and_when(work)}? Its record says {stated}, but the register has only {recorded.join(" or ")}, which we don't accept."
    :method_ambiguous(work, methods) => "Which method was used for {subject}, slaughtered {where_and_when(work)}: {methods.join(" or ")}?"
    :method_not_recorded(work, some(method)) => "Can the certifier confirm the method {method} for {subject}, slaughtered {where_and_when(work)}? The register doesn't record it."
    :method_not_recorded(work, none) => "Which method was used for {subject}, slaughtered {where_and_when(work)}, and can the certifier confirm it?"
    :no_tray_weight => "What was the weight of the meat in {subject}?"
    :no_weight => "What weight of meat did {subject} yield?"
    :no_weight_used(source) => "What weight of batch {source} went into {subject}?"
    :unlisted_source(id) => "Did batch {id} go into {subject}? Its record says that it was used, but doesn't list it as a source."
    :too_much_made(made, used) => "What else went into {subject}? It weighed {weight_text(made)}, but used only {weight_text(used)}."
    :too_much_taken(_, made, taken) => "Can you check the weights for {subject}? It weighed {weight_text(made)}, but {weight_text(taken)} was taken from it."
    :totals_incomplete => none
  }
}
