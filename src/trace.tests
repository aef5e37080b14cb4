import ./records { Batch, Code, Suspension }
import ./samples { batch, change_site, jan, records_of, shop_policy }

// Traces a tray on the 25th.
fn trail_of(first: Code?, known: Records, delivered: Int = 15) -> Trail {
  tray = Tray { label: "1", product: "Mince", batch: first }
  delivery = Delivery { code: "D", date: jan(delivered), trays: [tray] }
  trace(tray, delivery, known, Totals(known), shop_policy(), jan(25))
}

// One slaughter is split in two, and both halves are mixed with a second slaughter.
fn mince() -> Records {
  records_of([
    batch("M", :mixing, 14, ["C1", "C2", "S2"]),
    batch("C1", :cutting, 13, ["S1"]),
    batch("C2", :cutting, 13, ["S1"]),
    batch("S1", :slaughter, 11),
    batch("S2", :slaughter, 12),
  ])
}

test "a trail has each batch once, after its sources" {
  trail = trail_of("M", mince())
  expect trail.steps.map(step => step.batch) == ["S1", "C1", "C2", "S2", "M"]
  expect trail.verdict() == :verified
}

test "a mixture is unverified if any one record is absent, for any reason" {
  var known = mince()
  known.batches[each("M", "C1", "C2", "S1", "S2")] =
    :absent(each(:missing, :unreadable("not JSON"), :unavailable(:other("timed out"))))
  expect trail_of("M", known).verdict() == :unverified
}

test "a gap in one half of a split doesn't touch the other" {
  var known = mince()
  known.batches["C1"] = :absent(:missing)
  expect trail_of("C2", known).verdict() == :verified
}

test "a suspension puts a mixture outside the policy, even beside a gap" {
  var known = mince()
  known.batches["C1"] = :absent(:missing)
  change_site(edit known, "slaughter-site", site => {
    site.suspensions.push(Suspension { activity: none, from: jan(12), until: none })
  })

  expect trail_of("M", known).verdict() == :outside_policy
  expect trail_of("C2", known).verdict() == :verified
}

test "batches that vouch for each other aren't verified" {
  known = records_of([
    batch("A", :cutting, 13, ["B"]),
    batch("B", :mixing, 13, ["S", "A"]),
    batch("S", :slaughter, 12),
    batch("Own", :mixing, 13, ["S", "Own"]),
  ])
  expect trail_of("A", known).steps[1] == Step { batch: "B", findings: [:loops_through("A")] }
  expect trail_of(each("A", "B", "Own"), known).verdict() == :unverified
}

test "a tray needs a batch that was made by the day of its delivery" {
  known = records_of([batch("Same", :slaughter, 15), batch("Late", :slaughter, 16)])
  expect trail_of("Same", known).verdict() == :verified
  expect trail_of("Late", known).findings == [:after_delivery("Late", jan(16), jan(15))]
  expect trail_of(each("Late", none), known).verdict() == :unverified
}

test "a delivery in the future neither hides a tray's other gaps nor is hidden by them" {
  known = records_of([batch("Later", :slaughter, 27)])
  postdated = Finding.delivery_in_future("D", jan(26))
  expect trail_of(none, known, delivered: 26).findings == [postdated, :no_batch]
  expect trail_of("Later", known, delivered: 26).findings
    == [postdated, :after_delivery("Later", jan(27), jan(26))]
}

// ## A model, for every way that four batches can be linked

// Bit `4 * batch + source` of `links` says whether that batch lists that source. A batch with no
// sources is a slaughter.
fn model_sources(links: Int, of: Int) -> List<Int> {
  var sources = List<Int>()
  for source in 0..4 {
    if ((links >> (4 * of + source)) & 1) == 1 { sources.push(source) }
  }

  sources
}

// With four batches, a chain of five has gone round a loop.
fn model_is_verified(links: Int, of: Int, lost: Int, depth: Int) -> Bool {
  depth < 4
    and of != lost
    and model_sources(links, of).all(source => model_is_verified(links, source, lost, depth + 1))
}

fn model_reached(links: Int, lost: Int) -> List<Text> {
  var reached: List<Int> = [0]
  for _ in 0..4 {
    for from in copy reached {
      if from == lost { continue }
      for source in model_sources(links, from) { reached.push_unique(source) }
    }
  }

  reached.map(number => "{number}").sorted()
}

test "the verdict and the batches agree with the model" {
  set_time_limit(120s)
  lost = each(3, 4)  // There's no batch 4, so then no record is lost.
  var known = records_of([])
  for links in 0..1 << 16 {
    for number in 0..4 {
      sources: List<Code> = model_sources(links, number).map(source => Code("{source}"))
      made = batch("{number}", if sources.is_empty() { :slaughter } else { :mixing }, 12, sources)
      known.batches[made.id] = if number == lost { :absent(:missing) } else { :found(made) }
    }

    trail = trail_of("0", known)
    expected: Verdict = if model_is_verified(links, 0, lost, 0) { :verified } else { :unverified }
    expect trail.verdict() == expected
    expect trail.steps.map(step => step.batch).sorted() == model_reached(links, lost)
  }
}
