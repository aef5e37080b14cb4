import ./records { Delivery, Tray }
import ./samples { batch, jan, records_of, shop_policy }
import ./totals { Totals }
import ./trace { trace }

// The dates for a tray of the first of these batches.
fn dates_of(batches: [Batch]) -> Text {
  known = records_of(batches)
  tray = Tray { label: "1", product: "Mince", batch: batches.first()?.id }
  delivery = Delivery { code: "D", date: jan(15), trays: [tray] }
  text(trace(tray, delivery, known, Totals(known), shop_policy(), jan(25)), known)
}

test "the dates run from the earliest slaughter to the latest, in whatever order they're listed" {
  expect dates_of([
    batch("M", :mixing, 14, ["A", "B", "C"]),
    batch("A", :slaughter, 12),
    batch("B", :slaughter, 13),
    batch("C", :slaughter, 11),
  ]) == "11 Jan 2027 to 13 Jan 2027"
}

test "no date is given if no slaughter can be traced" {
  expect dates_of([]) == "not known"
  expect dates_of([batch("C", :cutting, 13, ["Lost"])]) == "not known"
  expect dates_of([Batch { ..batch("S", :slaughter, 12), date: none }]) == "not known"
}

test "the dates are partial if any of the meat has none" {
  other = each(
    batch("X", :cutting, 13),
    batch("X", :cutting, 13, ["Lost"]),
    batch("X", :cutting, 14, ["M"]),
    Batch { ..batch("X", :slaughter, 12), date: none },
    Batch { ..batch("X", :slaughter, 12, ["S"]), date: none },
  )
  expect dates_of([batch("M", :mixing, 14, ["S", "X"]), batch("S", :slaughter, 12), other])
    == "12 Jan 2027, for the part that could be traced"
}
