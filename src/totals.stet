// Adds up what was taken from each batch, by all the trays and batches of one run. It goes by the
// records, which have each delivery and each batch once, however many ways lead to it.
import ./records { Batch, Delivery, Kg, Lookup, Records }

pub type Taker = tray(label: Text, delivery: Text) | batch(Text)
pub data Share { taker: Taker, kg: Kg }

// Both maps are by the batch that the meat was taken from.
pub type Totals {
  taken: Map<Text, Kg>,
  shares: Map<Text, List<Share>>,
  pub readonly is_incomplete: Bool,
}

// ## The terms that the claims use

// The known weights that were taken directly from this batch.
pub spec fn grams_taken(id: Text, known: Records) -> Int {
  known.deliveries.values().sum(lookup => grams_delivered(id, lookup))
    + known.batches.values().sum(lookup => grams_used(id, lookup))
}

spec fn grams_delivered(id: Text, lookup: Lookup<Delivery>) -> Int {
  :found(delivery) = lookup else return 0
  delivery.trays.sum(tray => {
    if tray.batch is some(from) and from == id and tray.kg is some(kg) { kg.units } else { 0 }
  })
}

spec fn grams_used(id: Text, lookup: Lookup<Batch>) -> Int {
  if lookup is :found(batch) and batch.used.get(id) is some(usage) { usage.kg.units } else { 0 }
}

// We failed to get at a delivery or a batch, which may have taken from any other.
pub spec fn may_be_short(known: Records) -> Bool {
  (any _, lookup in known.deliveries { lookup is :absent(:unavailable(_)) })
    or any _, lookup in known.batches { lookup is :absent(:unavailable(_)) }
}

pub spec fn Totals.is_true_to(self, known: Records) -> Bool {
  @is_incomplete == may_be_short(known)
    and every id: Text { @taken_from(id).units == grams_taken(id, known) }
}

// ## Adding up

pub fn Totals.new(known: Records) -> Totals {
  claim result.is_true_to(known)

  is_incomplete = known.deliveries.any((_, lookup) => lookup is :absent(:unavailable(_)))
    or known.batches.any((_, lookup) => lookup is :absent(:unavailable(_)))

  var totals = Totals { taken: Map(), shares: Map(), is_incomplete }
  for code, lookup in known.deliveries {
    :found(delivery) = lookup else continue
    for tray in delivery.trays {
      if tray.batch is some(id) and tray.kg is some(kg) {
        totals.add(id, :tray(tray.label, code), kg)
      }
    }
  }

  for taker, lookup in known.batches {
    :found(batch) = lookup else continue
    for id, usage in batch.used {
      if usage.kg != 0 { totals.add(id, :batch(taker), usage.kg) }
    }
  }

  totals
}

fn Totals.add(edit self, id: Text, taker: Taker, kg: Kg) {
  @taken.get_or_insert(id, 0) += kg
  @shares.get_or_insert(id, []).push(Share { taker, kg })
}

pub fn Totals.taken_from(self, id: Str) -> Kg { @taken.get(id) else 0 }

// Who took how much, with the trays first.
pub fn Totals.shares_of(self, id: Str) -> List<Share> { @shares.get(id) else [] }
