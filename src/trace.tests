import ./records { Batch, Suspension }
import ./samples { batch, change_site, jan, records_of, shop_policy }

// Traces a tray that was delivered on the 15th.
fn trail_of(first: Code?, known: Records) -> Trail {
  trace(Tray { label: "1", product: "Mince", batch: first }, jan(15), known, shop_policy(), jan(25))
}

// One slaughter is split in two, and both halves are mixed with a second slaughter.
fn mince() -> Records {
  records_of([
    batch("M", :mixing, 14, ["C1", "C2", "S2"]),
    batch("C1", :cutting, 13, ["S1"]),
    batch("C2", :cutting, 13, ["S1"]),
    batch("S1", :slaughter, 11),
    batch("S2", :slaughter, 12),
  ])
}

test "a trail has each batch once, after its sources" {
  trail = trail_of("M", mince())
  expect trail.steps.map(step => step.batch) == ["S1", "C1", "C2", "S2", "M"]
  expect trail.verdict() == :verified
}

test "a mixture is unverified if any one record is absent, for any reason" {
  var known = mince()
  known.batches[each("M", "C1", "C2", "S1", "S2")] =
    :absent(each(:missing, :unreadable("not JSON"), :unavailable("timed out")))
  expect trail_of("M", known).verdict() == :unverified
}

test "a gap in one half of a split doesn't touch the other" {
  var known = mince()
  known.batches["C1"] = :absent(:missing)
  expect trail_of("C2", known).verdict() == :verified
}

test "a suspension puts a mixture outside the policy, even beside a gap" {
  var known = mince()
  known.batches["C1"] = :absent(:missing)
  change_site(edit known, "slaughter-site", site => {
    site.suspensions.push(Suspension { activity: none, from: jan(12), until: none })
  })

  expect trail_of("M", known).verdict() == :outside_policy
  expect trail_of("C2", known).verdict() == :verified
}

test "batches that vouch for each other aren't verified" {
  known = records_of([
    batch("A", :cutting, 13, ["B"]),
    batch("B", :mixing, 13, ["S", "A"]),
    batch("S", :slaughter, 12),
    batch("Own", :mixing, 13, ["S", "Own"]),
  ])
  expect trail_of("A", known).steps[1] == Step { batch: "B", findings: [:loops_through("A")] }
  expect trail_of(each("A", "B", "Own"), known).verdict() == :unverified
}

test "a tray needs a batch that was made by the day of its delivery" {
  known = records_of([batch("Same", :slaughter, 15), batch("Late", :slaughter, 16)])
  expect trail_of("Same", known).verdict() == :verified
  expect trail_of("Late", known).findings == [:after_delivery("Late", jan(16), jan(15))]
  expect trail_of(each("Late", none), known).verdict() == :unverified
}
