// When the meat in a tray was slaughtered, as far as its trail shows.
import time { Date }
import ./records { Batch, Records }
import ./trace { Step, Trail }
import ./wording { period_text }

// If it's partial, some of the meat has no date of slaughter, and could be older.
data Span { first: Date, last: Date, is_partial: Bool }

// ## The terms that the claims use

pub spec fn slaughter_day(id: Text, known: Records) -> Date? {
  if known.batch(id) is :found(batch) and batch.activity is :slaughter { batch.date } else { none }
}

// The batch is a slaughter with a date, or else its record leads further back, and no part of it is
// from a batch that wasn't followed.
spec fn is_accounted_for(step: Step, known: Records) -> Bool {
  known.batch(step.batch) is :found(batch)
    and (if batch.activity is :slaughter { batch.date is not none } else { batch.sources.size > 0 })
    and every finding in step.findings { finding is not :loops_through(_) | :unlisted_source(_) }
}

// ## The dates

pub fn text(trail: Trail, known: Records) -> Text {
  claim if every step in trail.steps { slaughter_day(step.batch, known) is none } {
    result == "not known"
  }

  claim if span_of(trail, known) is some(span) {
    result
      == period_text(span.first, span.last)
        + if span.is_partial { ", for the part that could be traced" } else { "" }
  }

  span = span_of(trail, known) else return "not known"
  range = period_text(span.first, span.last)
  if span.is_partial { "{range}, for the part that could be traced" } else { range }
}

fn span_of(trail: Trail, known: Records) -> Span? {
  claim (result is none) == every step in trail.steps { slaughter_day(step.batch, known) is none }

  // It runs from the earliest slaughter to the latest.
  claim if result is some(span) {
    (any step in trail.steps { slaughter_day(step.batch, known) == span.first })
      and (any step in trail.steps { slaughter_day(step.batch, known) == span.last })
      and every step in trail.steps {
        if slaughter_day(step.batch, known) is some(day) { span.first <= day <= span.last }
      }
  }

  claim if result is some(span) {
    span.is_partial == any step in trail.steps { not is_accounted_for(step, known) }
  }

  var days = List<Date>(), is_partial = false
  for done, step in trail.steps {
    invariant every at in 0..done {
      if slaughter_day(trail.steps[at].batch, known) is some(day) { days.has(day) }
    }

    invariant every day in days {
      any at in 0..done { slaughter_day(trail.steps[at].batch, known) == day }
    }

    if step.findings.any(finding => finding is :loops_through(_) | :unlisted_source(_)) {
      is_partial = true
    }

    if known.batch(step.batch) is :found(Batch { activity: :slaughter, date, .. }) {
      if date is some(day) { days.push(day) } else { is_partial = true }
    } else if known.sources(step.batch).is_empty() {
      is_partial = true
    }
  }

  Span { first: try days.min(), last: try days.max(), is_partial }
}
