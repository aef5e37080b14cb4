// The rules that compare the verdicts of two runs. Every entry of a Report is true to its records.
import time { Date }
import ./checks { is_in_order, shows_breach }
import ./lineage { has_loop, is_lineage, is_source, went_into }
import ./policy { Policy }
import ./records { Records, Tray, has_same_answers }
import ./totals { grams_taken, may_be_short, order_changes_no_total }
import ./trace { Trail, is_true_trail }

// Checking weights can turn VERIFIED into UNVERIFIED, and changes no other verdict.
pub proof fn weights_only_hold_back(
  off: Trail,
  on: Trail,
  tray: Tray,
  delivered: Date,
  known: Records,
  shop: Policy,
  today: Date,
) {
  require is_true_trail(on, tray, delivered, known, shop, today)
  require is_true_trail(
    off,
    tray,
    delivered,
    known,
    Policy { ..shop, weight_tolerance_percent: none },
    today,
  )

  claim on.verdict() == off.verdict()
    or (off.verdict() is :verified and on.verdict() is :unverified)
}

// A trail depends on the codes only through the records, which have each delivery once. So if the
// servers give the same answers, all that the codes' order and repeats can change is the order of
// the records.
pub proof fn order_changes_no_verdict(
  one: Trail,
  other: Trail,
  tray: Tray,
  delivered: Date,
  known: Records,
  reordered: Records,
  shop: Policy,
  today: Date,
) {
  require has_same_answers(known, reordered)
  require is_true_trail(one, tray, delivered, known, shop, today)
  require is_true_trail(other, tray, delivered, reordered, shop, today)

  claim one.verdict() == other.verdict()

  prove may_be_short(known) == may_be_short(reordered)
  prove every id: Text {
    is_in_order(id, known, shop, today) == is_in_order(id, reordered, shop, today)
      and shows_breach(id, known, shop) == shows_breach(id, reordered, shop)
  } by {
    order_changes_no_batch(id, known, reordered, shop, today)
  }

  if tray.batch is some(first) { order_changes_no_lineage(first, known, reordered) }
}

// `--tray` skips lookups, and that changes no verdict. It keeps the batches that went into the
// tray, and their sites. With weights on, it keeps every batch.
pub proof fn skipping_changes_no_verdict(
  alone: Trail,
  among_all: Trail,
  tray: Tray,
  delivered: Date,
  kept: Records,
  known: Records,
  shop: Policy,
  today: Date,
) {
  require identical(kept.deliveries, known.deliveries)
  require not shop.checks_weights() or identical(kept.batches, known.batches)
  require tray.batch is not some(first) or agree_behind(first, kept, known)
  require is_true_trail(alone, tray, delivered, kept, shop, today)
  require is_true_trail(among_all, tray, delivered, known, shop, today)

  claim alone.verdict() == among_all.verdict()

  prove if shop.checks_weights() { may_be_short(kept) == may_be_short(known) }

  if tray.batch is some(first) {
    skipping_changes_no_lineage(first, kept, known)
    prove every id: Text {
      if went_into(id, first, kept) {
        is_in_order(id, kept, shop, today) == is_in_order(id, known, shop, today)
          and shows_breach(id, kept, shop) == shows_breach(id, known, shop)
      }
    } by {
      skipping_changes_no_batch(id, kept, known, shop, today)
    }
  }
}

// Both runs got the same answers for this batch, its sources and its site.
spec fn agree_on(id: Text, a: Records, b: Records) -> Bool {
  identical(a.batch(id), b.batch(id))
    and (a.batch(id) is not :found(batch)
      or ((batch.site is not some(site) or identical(a.site(site), b.site(site)))
        and every source in batch.sources { identical(a.batch(source), b.batch(source)) }))
}

spec fn agree_behind(first: Text, a: Records, b: Records) -> Bool {
  every id: Text {
    if went_into(id, first, a) { agree_on(id, a, b) }
  }
}

proof fn skipping_changes_no_batch(id: Text, a: Records, b: Records, shop: Policy, today: Date) {
  require agree_on(id, a, b) and identical(a.deliveries, b.deliveries)
  require not shop.checks_weights() or identical(a.batches, b.batches)

  claim is_in_order(id, a, shop, today) == is_in_order(id, b, shop, today)
  claim shows_breach(id, a, shop) == shows_breach(id, b, shop)
}

proof fn skipping_changes_no_lineage(first: Text, a: Records, b: Records) {
  require agree_behind(first, a, b)

  claim went_into(first, first, a) by { prove is_lineage([first], first, a) }
  claim every id: Text { went_into(id, first, a) == went_into(id, first, b) }
  claim has_loop(first, a) == has_loop(first, b)

  prove every line: [Text] { is_lineage(line, first, a) == is_lineage(line, first, b) } by {
    skipping_changes_no_line(line, first, a, b)
  }
}

proof fn skipping_changes_no_line(line: [Text], first: Text, a: Records, b: Records) {
  require agree_behind(first, a, b), line.size <= Size.max_items()

  claim is_lineage(line, first, a) == is_lineage(line, first, b)

  if line.size > 1 {
    start = line[..line.size - 1]
    skipping_changes_no_line(start, first, a, b)
    prove if is_lineage(start, first, a) { went_into(start[start.size - 1], first, a) }
  }
}

proof fn order_changes_no_batch(id: Text, a: Records, b: Records, shop: Policy, today: Date) {
  require has_same_answers(a, b)

  claim is_in_order(id, a, shop, today) == is_in_order(id, b, shop, today)
  claim shows_breach(id, a, shop) == shows_breach(id, b, shop)

  order_changes_no_total(id, a, b)
  prove every other: Text {
    identical(a.batch(other), b.batch(other)) and identical(a.site(other), b.site(other))
  }
}

proof fn order_changes_no_lineage(first: Text, a: Records, b: Records) {
  require has_same_answers(a, b)

  claim every id: Text { went_into(id, first, a) == went_into(id, first, b) }
  claim has_loop(first, a) == has_loop(first, b)

  prove every line: [Text] { is_lineage(line, first, a) == is_lineage(line, first, b) }
}
