// Follows a tray back through its batches to slaughter, and gives the verdict on it.
import time { Date }
import ./checks {
  breach_is_in_the_register, check_batch, is_in_order, lookup_failed, register_counts_against,
  shows_breach, shows_fault,
}
import ./findings { Finding }
import ./lineage {
  batches_in, follows_its_sources, has_loop, has_no_repeats, is_lineage, is_source,
  order_rules_out_loops, went_into,
}
import ./policy { Policy }
import ./records { Delivery, Records, Tray }
import ./totals { Totals, grams_taken, may_be_short }

pub type Verdict = verified | unverified | outside_policy

pub data Step { batch: Text, findings: List<Finding> }

// `findings` are about the tray itself. `steps` has each batch that went into it once, after its
// sources, so the tray's own batch is last.
pub data Trail { findings: List<Finding>, steps: List<Step> }

pub fn Trail.verdict(self) -> Verdict {
  if @steps.any(step => step.findings.any(finding => finding.is_breach())) {
    return :outside_policy
  }

  is_clear = @findings.is_empty() and @steps.all(step => step.findings.is_empty())
  if is_clear { :verified } else { :unverified }
}

// Whether another run might give a different answer. The lookup may be behind this tray, or be one
// that left the totals incomplete.
pub fn Trail.reports_failed_lookup(self) -> Bool {
  @findings.any(finding => finding.is_failed_lookup())
    or @steps.any(step => step.findings.any(finding => finding.is_failed_lookup()))
}

// ## The terms that the claims use

// The day of the tray's delivery has come, its batch was made by that day, and that batch and every
// one that went into it are in order. With weights on, the tray has a weight, and the totals are
// complete.
pub spec fn is_all_in_order(
  tray: Tray,
  delivered: Date,
  known: Records,
  shop: Policy,
  today: Date,
) -> Bool {
  tray.batch is some(first)
    and known.batch(first) is :found(batch)
    and batch.date is some(day)
    and day <= delivered
    and delivered <= today
    and not (shop.checks_weights() and (tray.kg is none or may_be_short(known)))
    and not has_loop(first, known)
    and every id: Text {
      if went_into(id, first, known) { is_in_order(id, known, shop, today) }
    }
}

pub spec fn has_breach(tray: Tray, known: Records, shop: Policy) -> Bool {
  tray.batch is some(first) and any id: Text {
    went_into(id, first, known) and shows_breach(id, known, shop)
  }
}

// We failed to get at a record that's behind the tray, or with weights on, at one for the totals.
pub spec fn has_failed_lookup(tray: Tray, known: Records, shop: Policy) -> Bool {
  (shop.checks_weights() and may_be_short(known))
    or (tray.batch is some(first)
      and any id: Text { went_into(id, first, known) and lookup_failed(id, known) })
}

// The tray's delivery is dated after today, or it names no batch, or one that's dated after its
// delivery. Or weights are on, and it has none.
pub spec fn is_misrecorded(
  tray: Tray,
  delivered: Date,
  known: Records,
  shop: Policy,
  today: Date,
) -> Bool {
  today < delivered
    or (shop.checks_weights() and tray.kg is none)
    or tray.batch is not some(first)
    or (known.batch(first) is :found(batch) and batch.date is some(day) and delivered < day)
}

// What the servers did answer is enough to show that the tray can't be verified.
pub spec fn has_fault(
  tray: Tray,
  delivered: Date,
  known: Records,
  shop: Policy,
  today: Date,
) -> Bool {
  is_misrecorded(tray, delivered, known, shop, today)
    or (tray.batch is some(first)
      and (has_loop(first, known) or any id: Text {
        went_into(id, first, known) and shows_fault(id, known, shop, today)
      }))
}

// The step's findings neither hide a fault nor make one up. A loop is judged for the whole trail.
spec fn is_fair(step: Step, known: Records, shop: Policy, today: Date) -> Bool {
  (not step.findings.is_empty() or is_in_order(step.batch, known, shop, today))
    and step.findings.any(finding => finding.is_breach()) == shows_breach(step.batch, known, shop)
    and step.findings.any(finding => finding.is_failed_lookup()) == lookup_failed(step.batch, known)
    and shows_fault(step.batch, known, shop, today) == any finding in step.findings {
      not finding.is_failed_lookup() and finding is not :loops_through(_)
    }
}

// Some finding is about the records, and not about our failure to get at them.
pub spec fn finds_fault(trail: Trail) -> Bool {
  (any finding in trail.findings { not finding.is_failed_lookup() }) or any step in trail.steps {
    any finding in step.findings { not finding.is_failed_lookup() }
  }
}

// All that the cards, the questions and the exit code rely on.
pub spec fn is_true_trail(
  trail: Trail,
  tray: Tray,
  delivered: Date,
  known: Records,
  shop: Policy,
  today: Date,
) -> Bool {
  // A tray whose records are all in order is verified, and no other is.
  (trail.verdict() is :verified) == is_all_in_order(tray, delivered, known, shop, today)
    // A tray is held against the policy only on the evidence of records that are there.
    and (trail.verdict() is :outside_policy) == has_breach(tray, known, shop)
    // A failed lookup and a fault in the records are never taken for each other.
    and trail.reports_failed_lookup() == has_failed_lookup(tray, known, shop)
    and finds_fault(trail) == has_fault(tray, delivered, known, shop, today)
    // The steps are the batches that went into the tray, and each fault is found where it is.
    and (every id: Text {
      (any step in trail.steps { step.batch == id })
        == (tray.batch is some(first) and went_into(id, first, known))
    })
    and (every step in trail.steps { is_fair(step, known, shop, today) })
    and (any finding in trail.findings { not finding.is_failed_lookup() })
      == is_misrecorded(tray, delivered, known, shop, today)
    // Every tray is told if the totals are incomplete, and that's its own only failed lookup.
    and trail.findings.has(:totals_incomplete) == (shop.checks_weights() and may_be_short(known))
    and every finding in trail.findings {
      finding is :totals_incomplete or not finding.is_failed_lookup()
    }
}

// ## Tracing

pub fn trace(
  tray: Tray,
  delivery: Delivery,
  known: Records,
  totals: Totals,
  shop: Policy,
  today: Date,
) -> Trail {
  proved require totals.is_true_to(known)

  // A verified tray names a batch, which wasn't made after it was delivered.
  claim if result.verdict() is :verified {
    tray.batch is some(id)
      and known.batch(id) is :found(batch)
      and batch.date is some(day)
      and day <= delivery.date
  }

  // No tray is verified before the day of its delivery.
  claim if result.verdict() is :verified { delivery.date <= today }

  // Whichever sources you follow from a verified tray, you reach only batches that are in order,
  // and you can't go on forever. So you end at a slaughter, as no other batch may lack sources.
  claim if result.verdict() is :verified and tray.batch is some(first) {
    every line: [Text] {
      if is_lineage(line, first, known) {
        is_in_order(line[line.size - 1], known, shop, today) and line.size <= result.steps.size
      }
    }
  }

  // No batch that went into a verified tray states a method that the shop doesn't accept.
  claim if result.verdict() is :verified and tray.batch is some(first) {
    every id: Text {
      if went_into(id, first, known) and known.batch(id) is :found(batch) {
        batch.method is not some(method) or shop.accepts(method)
      }
    }
  }

  // With weights on or off, whatever was used by a batch that went into a verified tray is one of
  // its sources, and so was checked too.
  claim if result.verdict() is :verified and tray.batch is some(first) {
    every id: Text {
      if went_into(id, first, known) and known.batch(id) is :found(batch) {
        every used, _ in batch.used { is_source(used, id, known) }
      }
    }
  }

  // With weights on, each batch that went into a verified tray has a weight. Within the tolerance,
  // it gave no more than that, and unless it's a slaughter, it used at least that much.
  claim if result.verdict() is :verified
      and shop.weight_tolerance_percent is some(percent)
      and tray.batch is some(first) {
    every id: Text {
      if went_into(id, first, known) {
        known.batch(id) is :found(batch)
          and batch.kg is some(made)
          and 100 * grams_taken(id, known) <= (100 + percent) * made.units
          and (batch.activity is :slaughter
            or 100 * made.units
              <= (100 + percent) * batch.used.values().sum(usage => usage.kg.units))
      }
    }
  }

  // A tray is outside the policy only on something that our certifier's register records.
  claim if result.verdict() is :outside_policy {
    any step in result.steps { register_counts_against(step.batch, known, shop) }
  }

  claim is_true_trail(result, tray, delivery.date, known, shop, today)
  claim has_no_repeats(result.steps.map(step => step.batch))

  delivered = delivery.date
  var findings = List<Finding>()
  if delivered > today { findings.push(:delivery_in_future(delivery.code, delivered)) }
  if shop.checks_weights() and tray.kg is none { findings.push(:no_tray_weight) }
  if shop.checks_weights() and totals.is_incomplete { findings.push(:totals_incomplete) }

  first = tray.batch else return Trail { findings: findings + [Finding.no_batch], steps: [] }
  if known.batch(first) is :found(batch) and batch.date is some(day) and day > delivered {
    findings.push(:after_delivery(first, day, delivered))
  }

  order = batches_in(first, known)
  steps = check_in_turn(order, known, totals, shop, today)
  prove every line: [Text] {
    if steps.all(step => step.findings.is_empty()) and is_lineage(line, first, known) {
      any at in 0..=order.size - line.size { order[at] == line[line.size - 1] }
    }
  } by {
    lineage_is_among(order, line, first, known)
  }

  prove every step in steps {
    if shows_breach(step.batch, known, shop) { register_counts_against(step.batch, known, shop) }
  } by {
    breach_is_in_the_register(step.batch, known, shop)
  }

  proof order_rules_out_loops(order, first, known)
  Trail { findings, steps }
}

// Checks batches that are in the order of `batches_in`, where a source that hasn't had its turn yet
// can only be part of a loop.
fn check_in_turn(
  order: [Text],
  known: Records,
  totals: Totals,
  shop: Policy,
  today: Date,
) -> List<Step> {
  proved require totals.is_true_to(known)

  claim result.size == order.size
  claim every at, step in result { step.batch == order[at] }
  claim every step in result { is_fair(step, known, shop, today) }
  claim every at, step in result {
    if step.findings.is_empty() { follows_its_sources(order, at, known) }
  }

  claim every at, step in result {
    if is_in_order(step.batch, known, shop, today) and follows_its_sources(order, at, known) {
      step.findings.is_empty()
    }
  }

  claim every at, step in result {
    follows_its_sources(order, at, known)
      == every finding in step.findings { finding is not :loops_through(_) }
  }

  var steps = List<Step>(), checked = Set<Text>()
  for done, id in order {
    invariant every other in checked {
      any at in 0..done { order[at] == other }
    }

    var findings = check_batch(id, known, totals, shop, today)
    if known.sources(id).first_where(source => not checked.has(source)) is some(source) {
      findings.push(:loops_through(source))
    }

    steps.push(Step { batch: id, findings })
    checked.add(id)
  }

  steps
}

// Each move from a batch to its source leads to an earlier step.
proof fn lineage_is_among(order: [Text], line: [Text], first: Text, known: Records) {
  require order.size > 0 and order[order.size - 1] == first
  require every at in 0..order.size { follows_its_sources(order, at, known) }
  require is_lineage(line, first, known)

  claim any at in 0..=order.size - line.size { order[at] == line[line.size - 1] }

  if line.size > 1 { lineage_is_among(order, line[..line.size - 1], first, known) }
}
