// Checks a batch's weights, if the shop's policy has a tolerance for them.
import ./findings { Finding }
import ./policy { Policy }
import ./records { Batch }

// ## The terms that the claims use

// The batch has all its weights, and lists all that it used.
pub spec fn is_balanced(batch: Batch, shop: Policy) -> Bool {
  shop.weight_tolerance_percent is none or (has_every_weight(batch) and lists_all_it_used(batch))
}

spec fn has_every_weight(batch: Batch) -> Bool {
  batch.kg is not none
    and (every source in batch.sources { batch.used.has(source) })
    and every _, usage in batch.used { not usage.is_partial }
}

spec fn lists_all_it_used(batch: Batch) -> Bool {
  every id, _ in batch.used {
    any source in batch.sources { source == id }
  }
}

// ## The checks

pub fn check_weights(batch: Batch, shop: Policy) -> List<Finding> {
  claim result.is_empty() == is_balanced(batch, shop)
  claim every finding in result {
    not (finding.is_breach() or finding.is_failed_lookup() or finding is :loops_through(_))
  }

  if not shop.checks_weights() { return [] }

  var found = List<Finding>()
  if batch.kg is none { found.push(:no_weight) }

  sources = Set.of(batch.sources.map(source => Text(source)))
  for source in sources {
    if batch.weight_used(source) is none { found.push(:no_weight_used(source)) }
  }

  for id, _ in batch.used {
    if not sources.has(id) { found.push(:unlisted_source(id)) }
  }

  found
}
