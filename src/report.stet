// What one run found out, before it's put into words.
import time { Date }
import ./policy { Policy }
import ./records { Absence, Records, Tray }
import ./selection { Selection }
import ./totals { Totals }
import ./trace { Trail, has_failed_lookup, is_all_in_order, is_true_trail, trace }

pub data TracedTray { tray: Tray, delivered: Date, trail: Trail }

// A delivery gives one entry for each selected tray, or else one that says why it has no trays.
// One that lists none gives no entry if we're looking for a label.
pub data Entry { delivery: Text, subject: Subject }
pub type Subject = tray(TracedTray) | no_trays | no_delivery(Absence)

// Each entry is true to the records and was asked for. Of the deliveries in `codes`, nothing that
// was asked for is left out.
pub type Report {
  pub readonly codes: List<Text>,
  pub readonly selected: Selection,
  pub readonly entries: List<Entry>,
  pub readonly known: Records,
  pub readonly totals: Totals,
  pub readonly shop: Policy,
  pub readonly today: Date,
}
  claim every entry in @entries {
    @codes.has(entry.delivery)
      and is_asked_for(entry, @selected)
      and is_true_to(entry, @known, @shop, @today)
  }
  claim every code in @codes { covers(@entries, code, @selected, @known) }

// ## The terms that the claims use

// The entry is about a tray of its delivery, as traced from that delivery's date, or else it gives
// the real reason why there are no trays.
pub spec fn is_true_to(entry: Entry, known: Records, shop: Policy, today: Date) -> Bool {
  match entry.subject {
    :no_delivery(why) => known.delivery(entry.delivery) is :absent(real) and why == real
    :no_trays => known.delivery(entry.delivery) is :found(delivery) and delivery.trays.size == 0
    :tray(traced) => known.delivery(entry.delivery) is :found(delivery)
      and delivery.trays.has(traced.tray)
      and traced.delivered == delivery.date
      and is_true_trail(traced.trail, traced.tray, delivery.date, known, shop, today)
  }
}

// If we're looking for a label, the entry is about a tray that has it, or a delivery that may.
spec fn is_asked_for(entry: Entry, selected: Selection) -> Bool {
  :labelled(label) = selected else return true
  match entry.subject {
    :tray(traced) => traced.tray.label == label
    :no_trays => false
    :no_delivery(_) => true
  }
}

// The delivery has an entry, unless it was read and we're looking for a label. Each of its trays
// has one, unless we're looking for another label.
spec fn covers(entries: [Entry], code: Text, selected: Selection, known: Records) -> Bool {
  ((selected is :labelled(_) and known.delivery(code) is :found(_))
      or any entry in entries { entry.delivery == code })
    and (known.delivery(code) is not :found(delivery) or every tray in delivery.trays {
      (selected is :labelled(label) and tray.label != label) or any entry in entries {
        entry.delivery == code and entry.subject is :tray(traced) and traced.tray == tray
      }
    })
}

// The delivery was read, and the records of each selected tray are all in order. It has trays,
// unless we're looking for a label.
pub spec fn is_delivery_in_order(
  code: Text,
  selected: Selection,
  known: Records,
  shop: Policy,
  today: Date,
) -> Bool {
  known.delivery(code) is :found(delivery)
    and (delivery.trays.size > 0 or selected is :labelled(_))
    and every tray in delivery.trays {
      not selected.includes(tray) or is_all_in_order(tray, delivery.date, known, shop, today)
    }
}

// We failed to get at the delivery's record, or at one that a selected tray of it depends on.
pub spec fn depends_on_failed_lookup(
  code: Text,
  selected: Selection,
  known: Records,
  shop: Policy,
) -> Bool {
  match known.delivery(code) {
    :found(delivery) => any tray in delivery.trays {
      selected.includes(tray) and has_failed_lookup(tray, known, shop)
    }
    :absent(why) => why is :unavailable(_)
  }
}

// We're looking for a label, and none of the deliveries that were read has it.
pub spec fn misses_the_tray(codes: [Text], selected: Selection, known: Records) -> Bool {
  selected is :labelled(label) and every code in codes {
    known.delivery(code) is not :found(delivery)
      or every tray in delivery.trays { tray.label != label }
  }
}

spec fn is_on_card(id: Text, entry: Entry) -> Bool {
  entry.subject is :tray(traced) and any step in traced.trail.steps { step.batch == id }
}

// ## Making a report

pub fn Report.new(
  codes: [Text],
  selected: Selection,
  take known: Records,
  shop: Policy,
  today: Date,
) -> Report {
  claim result.codes == codes and result.selected == selected and identical(result.known, old known)
  claim result.shop == shop and result.today == today

  totals = Totals(known)
  var entries = List<Entry>()
  for code in codes {
    entries.append(entries_for(code, selected, known, totals, shop, today))
  }

  Report { codes, selected, entries, known, totals, shop, today }
}

fn entries_for(
  code: Text,
  selected: Selection,
  known: Records,
  totals: Totals,
  shop: Policy,
  today: Date,
) -> List<Entry> {
  proved require totals.is_true_to(known)

  claim every entry in result {
    entry.delivery == code
      and is_asked_for(entry, selected)
      and is_true_to(entry, known, shop, today)
  }

  claim covers(result, code, selected, known)

  delivery = match known.delivery(code) {
    :found(record) => record
    :absent(why) => return [Entry { delivery: code, subject: :no_delivery(why) }]
  }

  if delivery.trays.is_empty() and selected is :every_tray {
    return [Entry { delivery: code, subject: :no_trays }]
  }

  var entries = List<Entry>()
  for tray in delivery.trays {
    if not selected.includes(tray) { continue }
    trail = trace(tray, delivery, known, totals, shop, today)
    traced = TracedTray { tray, delivered: delivery.date, trail }
    entries.push(Entry { delivery: code, subject: :tray(traced) })
  }

  entries
}

// ## Reading a report

pub fn Entry.verdict(self) -> trace.Verdict {
  if @subject is :tray(traced) { traced.trail.verdict() } else { :unverified }
}

fn Entry.reports_failed_lookup(self) -> Bool {
  match @subject {
    :tray(traced) => traced.trail.reports_failed_lookup()
    :no_trays => false
    :no_delivery(why) => why is :unavailable(_)
  }
}

// The batches whose lookup failed, and that are on no card. With weights on, they may be behind a
// tray that isn't selected.
pub fn Report.failures_on_no_card(self) -> Map<Text, Absence> {
  claim every id: Text {
    result.has(id)
      == (@known.batches.get(id) is some(:absent(:unavailable(_)))
        and not any entry in @entries { is_on_card(id, entry) })
  }

  claim every id, why in result { @known.batch(id) is :absent(real) and why == real }

  var shown = Set<Text>()
  for done, entry in @entries {
    invariant every id: Text {
      shown.has(id) == any earlier in @entries[..done] { is_on_card(id, earlier) }
    }

    :tray(traced) = entry.subject else continue
    spec had = shown
    for at, step in traced.trail.steps {
      invariant every id: Text {
        shown.has(id)
          == (had.has(id) or any earlier in traced.trail.steps[..at] { earlier.batch == id })
      }

      shown.add(step.batch)
    }
  }

  var failures = Map<Text, Absence>()
  for id, lookup in @known.batches {
    invariant every done: Text {
      failures.has(done)
        == (@known.batches.get(done) is some(:absent(:unavailable(_)))
          and not _rest.has(done)
          and not shown.has(done))
    }

    if lookup is :absent(why) and why is :unavailable(_) and not shown.has(id) {
      failures[id] = why
    }
  }

  failures
}

pub fn Report.exit_code(self) -> u8 {
  claim (result == 0)
    == (not misses_the_tray(@codes, @selected, @known)
      and every code in @codes { is_delivery_in_order(code, @selected, @known, @shop, @today) })
  claim (result == 2)
    == (misses_the_tray(@codes, @selected, @known)
      and every code in @codes { @known.delivery(code) is :found(_) })
  claim (result == 3)
    == any code in @codes { depends_on_failed_lookup(code, @selected, @known, @shop) }
  claim result is 0..=3

  if @entries.is_empty() and @selected is :labelled(_) { return 2 }
  if @entries.all(entry => entry.verdict() is :verified) { return 0 }
  if @entries.any(entry => entry.reports_failed_lookup()) { 3 } else { 1 }
}
