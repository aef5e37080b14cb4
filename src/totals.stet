// Adds up what was taken from each batch, by all the trays and batches of one run. It goes by the
// records, which have each delivery and each batch once, however many ways lead to it.
import ./records { Batch, Delivery, Kg, Lookup, Records, Tray, has_same_answers }

pub type Taker = tray(label: Text, delivery: Text) | batch(Text)
pub data Share { taker: Taker, kg: Kg }

// Both maps are by the batch that the meat was taken from.
pub type Totals {
  taken: Map<Text, Kg>,
  shares: Map<Text, List<Share>>,
  pub readonly is_incomplete: Bool,
}

// ## The terms that the claims use

// The known weights that were taken directly from this batch.
pub spec fn grams_taken(id: Text, known: Records) -> Int {
  known.deliveries.entry_list().sum(entry => grams_delivered(id, entry.value))
    + known.batches.entry_list().sum(entry => grams_used(id, entry.value))
}

spec fn grams_delivered(id: Text, lookup: Lookup<Delivery>) -> Int {
  :found(delivery) = lookup else return 0
  delivery.trays.sum(tray => grams_in_tray(id, tray))
}

spec fn grams_in_tray(id: Text, tray: Tray) -> Int {
  if tray.batch is some(from) and from == id and tray.kg is some(kg) { kg.units } else { 0 }
}

spec fn grams_used(id: Text, lookup: Lookup<Batch>) -> Int {
  if lookup is :found(batch) and batch.used.get(id) is some(usage) { usage.kg.units } else { 0 }
}

// We failed to get at a delivery or a batch, which may have taken from any other.
pub spec fn may_be_short(known: Records) -> Bool {
  (any _, lookup in known.deliveries { lookup is :absent(:unavailable(_)) })
    or any _, lookup in known.batches { lookup is :absent(:unavailable(_)) }
}

pub spec fn Totals.is_true_to(self, known: Records) -> Bool {
  @is_incomplete == may_be_short(known)
    and every id: Text { @taken_from(id).units == grams_taken(id, known) }
}

// ## Adding up

pub fn Totals.new(known: Records) -> Totals {
  claim result.is_true_to(known)

  is_incomplete = known.deliveries.any((_, lookup) => lookup is :absent(:unavailable(_)))
    or known.batches.any((_, lookup) => lookup is :absent(:unavailable(_)))

  var totals = Totals { taken: Map(), shares: Map(), is_incomplete }
  for code, lookup in known.deliveries {
    invariant every id: Text {
      totals.taken_from(id).units
          + _rest.entry_list().sum(entry => grams_delivered(id, entry.value))
        == known.deliveries.entry_list().sum(entry => grams_delivered(id, entry.value))
    }

    totals.add_trays(code, lookup)
  }

  for taker, lookup in known.batches {
    invariant every id: Text {
      totals.taken_from(id).units + _rest.entry_list().sum(entry => grams_used(id, entry.value))
        == grams_taken(id, known)
    }

    totals.add_batch(taker, lookup)
  }

  totals
}

fn Totals.add_trays(edit self, code: Text, lookup: Lookup<Delivery>) {
  claim every id: Text {
    @taken_from(id).units == (old self).taken_from(id).units + grams_delivered(id, lookup)
  }

  :found(delivery) = lookup else return
  for tray in delivery.trays {
    if tray.batch is some(id) and tray.kg is some(kg) { @add(id, :tray(tray.label, code), kg) }
  }
}

fn Totals.add_batch(edit self, taker: Text, lookup: Lookup<Batch>) {
  claim every id: Text {
    @taken_from(id).units == (old self).taken_from(id).units + grams_used(id, lookup)
  }

  :found(batch) = lookup else return
  for source, usage in batch.used {
    if usage.kg != 0 { @add(source, :batch(taker), usage.kg) }
  }
}

fn Totals.add(edit self, source: Text, taker: Taker, kg: Kg) {
  claim every id: Text {
    @taken_from(id).units
      == (old self).taken_from(id).units + if id == source { kg.units } else { 0 }
  }

  @taken.get_or_insert(source, 0) += kg
  @shares.get_or_insert(source, []).push(Share { taker, kg })
}

pub fn Totals.taken_from(self, id: Str) -> Kg { @taken.get(id) else 0 }

// Who took how much, with the trays first.
pub fn Totals.shares_of(self, id: Str) -> List<Share> { @shares.get(id) else [] }

pub proof fn order_changes_no_total(id: Text, a: Records, b: Records) {
  require has_same_answers(a, b)

  claim grams_taken(id, a) == grams_taken(id, b)

  permutation_of_equal_maps(a.deliveries, b.deliveries)
  order_changes_no_use(id, SpecMap.of(a.batches), SpecMap.of(b.batches))
}

// std's lemma doesn't apply to batches, since each holds a Map of its own.
proof fn order_changes_no_use(
  id: Text,
  a: SpecMap<Text, Lookup<Batch>>,
  b: SpecMap<Text, Lookup<Batch>>,
) {
  require every key: Text { a.has(key) == b.has(key) }
  require every key: Text {
    if a.get(key) is some(one) and b.get(key) is some(other) {
      grams_used(id, one) == grams_used(id, other)
    }
  }

  decreases a.size()

  claim a.entry_list().sum(entry => grams_used(id, entry.value))
    == b.entry_list().sum(entry => grams_used(id, entry.value))

  if a.size() > 0 {
    key = a.entry_list()[0].key
    order_changes_no_use(id, a.without(key), b.without(key))
  }
}
