import ./checks { check_batch }
import ./records { Activity, Code, Usage }
import ./samples { batch, jan, records_of, shop_policy }
import ./totals { Totals }

// Checks a batch of 10 kg that used these weights, where none is one that's missing. It leaves out
// whether such a batch should have sources at all.
fn findings_for(activity: Activity, sources: List<Code>, used: [(Str, Kg?)]) -> List<Finding> {
  var made = Batch { ..batch("B", activity, 12, sources), kg: 10 }
  for (id, kg) in used {
    made.used[id] = Usage { kg: kg else 0, is_partial: kg is none }
  }

  known = records_of([made])
  shop = Policy { ..shop_policy(), weight_tolerance_percent: 0 }
  check_batch("B", known, Totals(known), shop, jan(18))
    .filter(finding => finding is not :no_sources | :slaughter_has_sources)
}

test "any batch but a slaughter can make too much, and losing weight is fine" {
  activity: Activity = each(:cutting, :mixing, :packing)
  expect findings_for(activity, ["S"], [("S", 9.999)]) == [:too_much_made(10, 9.999)]
  expect findings_for(activity, ["S"], [("S", each(10, 1_000_000))]).is_empty()
  expect findings_for(:slaughter, ["S"], [("S", 1)]).is_empty()
}

test "a source that's listed twice counts once, and is asked about once" {
  expect findings_for(:mixing, ["S", "S"], [("S", 6)]) == [:too_much_made(10, 6)]
  expect findings_for(:mixing, ["S", "S"], []) == [:no_weight_used("S")]
}

test "an unlisted source counts in what was used" {
  expect findings_for(:mixing, ["S"], [("S", 6), ("X", 3)])
    == [:unlisted_source("X"), :too_much_made(10, 9)]
}

test "what a batch made is judged only if it lists sources, and has every weight" {
  expect findings_for(:mixing, [], []).is_empty()
  expect findings_for(:mixing, [], [("X", 1)]) == [:unlisted_source("X")]
  expect findings_for(:mixing, ["S", "T"], [("S", 1)]) == [:no_weight_used("T")]
  expect findings_for(:mixing, ["S"], [("S", 1), ("X", none)]) == [:unlisted_source("X")]
}
