// Checks one batch: its own record, its site's entry in the register, and its weights.
import time { Date }
import ./balance { check_balance, is_balanced, is_weighed, missing_weights }
import ./findings { Finding, Work }
import ./policy { Policy, is_acceptable, is_ruled_out }
import ./records { Batch, Records, Site }
import ./register {
  approval_on, methods_on, suspension_on, was_approved, was_recorded, was_suspended,
}
import ./totals { Totals, grams_taken }

// ## The terms that the claims use

// Leaving aside the batches that it came from, this one is as the shop requires.
pub spec fn is_in_order(id: Text, known: Records, shop: Policy, today: Date) -> Bool {
  known.batch(id) is :found(batch)
    and is_consistent(batch, known, shop, today)
    and is_certified(batch, known, shop)
    and is_weighed(batch, shop)
    and lists_all_it_used(batch)
    and is_balanced(batch, grams_taken(id, known), shop)
}

pub spec fn is_consistent(batch: Batch, known: Records, shop: Policy, today: Date) -> Bool {
  batch.date is some(day)
    and day <= today
    and (batch.sources.size == 0) == (batch.activity is :slaughter)
    and (batch.activity is :slaughter or batch.method is not some(method) or shop.accepts(method))
    and every id in batch.sources {
      not (known.batch(id) is :found(source) and source.date is some(made) and day < made)
    }
}

spec fn lists_all_it_used(batch: Batch) -> Bool {
  every id, _ in batch.used {
    any source in batch.sources { source == id }
  }
}

pub spec fn is_certified(batch: Batch, known: Records, shop: Policy) -> Bool {
  batch.site is some(id)
    and batch.date is some(day)
    and known.site(id) is :found(site)
    and site.certifier == shop.certifier
    and was_approved(site, batch.activity, day)
    and not was_suspended(site, batch.activity, day)
    and (batch.activity is not :slaughter
      or is_acceptable(shop, batch.method, methods_on(site, day)))
}

// The batch's record and our certifier's entry are both there, and they show a suspension or a
// method that the shop doesn't accept.
pub spec fn shows_breach(id: Text, known: Records, shop: Policy) -> Bool {
  known.batch(id) is :found(batch) and is_breach(batch, known, shop)
}

pub spec fn is_breach(batch: Batch, known: Records, shop: Policy) -> Bool {
  batch.site is some(id)
    and batch.date is some(day)
    and known.site(id) is :found(site)
    and site.certifier == shop.certifier
    and (was_suspended(site, batch.activity, day)
      or (batch.activity is :slaughter and is_ruled_out(shop, batch.method, methods_on(site, day))))
}

// For the batch's site and day, our certifier's register has a suspension or a method that the shop
// doesn't accept. This doesn't look at the method that the supplier states.
pub spec fn register_counts_against(id: Text, known: Records, shop: Policy) -> Bool {
  opaque
  known.batch(id) is :found(batch)
    and batch.site is some(site_id)
    and batch.date is some(day)
    and known.site(site_id) is :found(site)
    and site.certifier == shop.certifier
    and (was_suspended(site, batch.activity, day)
      or any method: Text { was_recorded(site, method, day) and not shop.accepts(method) })
}

// We failed to get at the batch's record, or at the register's entry for its site.
pub spec fn lookup_failed(id: Text, known: Records) -> Bool {
  match known.batch(id) {
    :found(batch) => site_lookup_failed(batch, known)
    :absent(why) => why is :unavailable(_)
  }
}

pub spec fn site_lookup_failed(batch: Batch, known: Records) -> Bool {
  batch.site is some(id) and known.site(id) is :absent(:unavailable(_) | :unreadable(_))
}

// What the servers did answer is enough to show that the batch isn't in order.
pub spec fn shows_fault(id: Text, known: Records, shop: Policy, today: Date) -> Bool {
  match known.batch(id) {
    :found(batch) => not is_consistent(batch, known, shop, today)
      or not (is_certified(batch, known, shop) or site_lookup_failed(batch, known))
      or not is_weighed(batch, shop)
      or not lists_all_it_used(batch)
      or not is_balanced(batch, grams_taken(id, known), shop)
    :absent(why) => why is not :unavailable(_)
  }
}

// ## The checks

pub fn check_batch(
  id: Text,
  known: Records,
  totals: Totals,
  shop: Policy,
  today: Date,
) -> List<Finding> {
  proved require totals.is_true_to(known)

  claim result.is_empty() == is_in_order(id, known, shop, today)
  claim result.any(finding => finding.is_breach()) == shows_breach(id, known, shop)
  claim result.any(finding => finding.is_failed_lookup()) == lookup_failed(id, known)
  claim result.any(finding => not finding.is_failed_lookup()) == shows_fault(id, known, shop, today)
  claim every finding in result { finding is not :loops_through(_) }

  match known.batch(id) {
    :found(batch) => check_record(batch, known, shop, today)
      + check_site(batch, known, shop)
      + missing_weights(batch, shop)
      + unlisted_sources(batch)
      + check_balance(batch, totals.taken_from(id), shop)
    :absent(why) => [:no_record(why)]
  }
}

fn check_record(batch: Batch, known: Records, shop: Policy, today: Date) -> List<Finding> {
  claim result.is_empty() == is_consistent(batch, known, shop, today)
  claim every finding in result {
    not (finding.is_breach() or finding.is_failed_lookup() or finding is :loops_through(_))
  }

  var found = List<Finding>()
  if batch.activity is :slaughter {
    if not batch.sources.is_empty() { found.push(:slaughter_has_sources) }
  } else {
    if batch.sources.is_empty() { found.push(:no_sources) }

    // Only a slaughter's method is in the register, so this one is held to the policy alone.
    if batch.method is some(method) and not shop.accepts(method) {
      found.push(:states_refused_method(method))
    }
  }

  day = batch.date else return found + [Finding.no_date]
  if day > today { found.push(:in_future(day)) }
  for id in batch.sources {
    if known.batch(id) is :found(source) and source.date is some(source_day) and day < source_day {
      found.push(:before_source(day, id, source_day))
    }
  }

  found
}

fn check_site(batch: Batch, known: Records, shop: Policy) -> List<Finding> {
  claim if batch.date is not none { result.is_empty() == is_certified(batch, known, shop) }
  claim result.any(finding => finding.is_breach()) == is_breach(batch, known, shop)
  claim every finding in result {
    finding.is_failed_lookup() == site_lookup_failed(batch, known)
  }

  claim if site_lookup_failed(batch, known) { not result.is_empty() }
  claim every finding in result { finding is not :loops_through(_) }

  id = batch.site else return [:no_site]
  site = match known.site(id) {
    :found(entry) => entry
    :absent(why) => return [:no_entry(id, why)]
  }

  if site.certifier != shop.certifier { return [:other_certifier(id, site.certifier)] }

  day = batch.date else return []  // check_record reports that it's missing.
  work = Work { activity: batch.activity, site: id, day }

  var found = List<Finding>()
  if approval_on(site, work.activity, day) is none { found.push(:not_approved(work)) }
  if suspension_on(site, work.activity, day) is some(suspension) {
    found.push(:suspended(work, suspension))
  }

  if work.activity is :slaughter {
    match shop.rule_on_method(batch.method, methods_on(site, day)) {
      :accepted => {}
      :refused(methods) => found.push(:method_refused(work, methods))
      :overruled(stated, methods) => found.push(:method_overruled(work, stated, methods))
      :ambiguous(methods) => found.push(:method_ambiguous(work, methods))
      :not_recorded(stated) => found.push(:method_not_recorded(work, stated))
    }
  }

  found
}

// This is checked with weights on or off, since we don't follow such a source.
fn unlisted_sources(batch: Batch) -> List<Finding> {
  claim result.is_empty() == lists_all_it_used(batch)
  claim every finding in result { finding is :unlisted_source(_) }

  listed = Set.of(batch.sources)
  var found = List<Finding>()
  for id, _ in batch.used {
    if not listed.has(id) { found.push(:unlisted_source(id)) }
  }

  found
}

pub proof fn breach_is_in_the_register(id: Text, known: Records, shop: Policy) {
  claim if shows_breach(id, known, shop) { register_counts_against(id, known, shop) }
}
