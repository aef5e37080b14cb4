// Checks a batch's weights, if the shop's policy has a tolerance for them.
import ./findings { Finding }
import ./policy { Policy, Tolerance }
import ./records { Batch, Kg }

// ## The terms that the claims use

// With weights on, the batch has a weight, and one for what it used of each source that it lists.
pub spec fn is_weighed(batch: Batch, shop: Policy) -> Bool {
  shop.weight_tolerance_percent is none
    or (batch.kg is not none and every source in batch.sources {
      batch.used.get(source) is some(usage) and not usage.is_partial
    })
}

// With weights on, the batch neither made nor gave too much.
pub spec fn is_balanced(batch: Batch, grams_taken: Int, shop: Policy) -> Bool {
  shop.weight_tolerance_percent is not some(tolerance)
    or not (made_too_much(batch, tolerance) or gave_too_much(batch, grams_taken, tolerance))
}

// The first figure is over the second by more than that percentage of the second.
pub spec fn is_more(grams: Int, than: Int, percent: Int) -> Bool {
  100 * (grams - than) > percent * than
}

pub spec fn made_too_much(batch: Batch, tolerance: Int) -> Bool {
  batch.activity is not :slaughter
    and batch.sources.size > 0
    and has_every_weight(batch)
    and batch.kg is some(made)
    and is_more(made.units, batch.used.values().sum(usage => usage.kg.units), tolerance)
}

pub spec fn gave_too_much(batch: Batch, grams_taken: Int, tolerance: Int) -> Bool {
  batch.kg is some(made) and is_more(grams_taken, made.units, tolerance)
}

spec fn has_every_weight(batch: Batch) -> Bool {
  batch.kg is not none
    and (every source in batch.sources { batch.used.has(source) })
    and every _, usage in batch.used { not usage.is_partial }
}

// ## The checks

// An unlisted source isn't also asked for its weight.
pub fn missing_weights(batch: Batch, shop: Policy) -> List<Finding> {
  claim result.is_empty() == is_weighed(batch, shop)
  claim every finding in result { finding is :no_weight | :no_weight_used(_) }

  if not shop.checks_weights() { return [] }

  var found = List<Finding>()
  if batch.kg is none { found.push(:no_weight) }

  var listed = Set<Text>()
  for done, source in batch.sources {
    invariant every id: Text {
      listed.has(id) == any at in 0..done { batch.sources[at] == id }
    }

    if listed.add(source) and batch.weight_used(source) is none {
      found.push(:no_weight_used(source))
    }
  }

  found
}

// `taken` is all that the run's trays and batches took from this one.
pub fn check_balance(batch: Batch, taken: Kg, shop: Policy) -> List<Finding> {
  claim result.is_empty() == is_balanced(batch, taken.units, shop)
  claim every finding in result {
    not (finding.is_breach() or finding.is_failed_lookup() or finding is :loops_through(_))
  }

  tolerance = shop.weight_tolerance_percent else return []
  var found = List<Finding>()
  if batch.activity is not :slaughter
      and batch.kg is some(made)
      and total_used(batch) is some(used)
      and exceeds(made, used, tolerance) {
    found.push(:too_much_made(made, used))
  }

  if batch.kg is some(made) and exceeds(taken, made, tolerance) {
    found.push(:too_much_taken(batch.id, made, taken))
  }

  found
}

// Returns none if the batch lists no sources, or the weight of something that it used is missing,
// even if that's an unlisted source.
fn total_used(batch: Batch) -> Kg? {
  if batch.sources.is_empty()
      or batch.sources.any(source => batch.weight_used(source) is none)
      or batch.used.any((_, usage) => usage.weight() is none) {
    return none
  }

  batch.used.values().sum(usage => usage.kg)
}

fn exceeds(figure: Kg, limit: Kg, tolerance: Tolerance) -> Bool {
  claim result == is_more(figure.units, limit.units, tolerance)

  i128(figure.units) * 100 > i128(limit.units) * (100 + tolerance)
}
