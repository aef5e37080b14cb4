import ./records { RecordedMethod, Suspension }
import ./samples { batch, change_site, jan, records_of, shop_policy }

// Checks a batch on the 18th, beside a carcass S from the 12th.
fn findings_for(subject: Batch) -> List<Finding> {
  known = records_of([batch("S", :slaughter, 12), subject])
  check_batch(subject.id, known, Totals(known), shop_policy(), jan(18))
}

// Checks S after a change to its abattoir's entry.
fn findings_after(change: fn(edit Site)) -> List<Finding> {
  var known = records_of([batch("S", :slaughter, 12)])
  change_site(edit known, "slaughter-site", change)
  check_batch("S", known, Totals(known), shop_policy(), jan(18))
}

test "a batch may be cut on any day from its slaughter until today" {
  expect findings_for(batch("C", :cutting, each(12, 18), ["S"])).is_empty()
  expect findings_for(batch("C", :cutting, 11, ["S"])) == [:before_source(jan(11), "S", jan(12))]
  expect findings_for(batch("C", :cutting, 19, ["S"])) == [:in_future(jan(19))]
}

test "a trail starts at slaughter, and nowhere else" {
  expect findings_for(batch("C", each(:cutting, :mixing, :packing), 13)) == [:no_sources]
  expect findings_for(batch("T", :slaughter, 13, ["S"])) == [:slaughter_has_sources]
}

test "each detail that's left out is a finding" {
  cut = batch("C", :cutting, 13, ["S"])
  expect findings_for(Batch { ..cut, date: none }) == [:no_date]
  expect findings_for(Batch { ..cut, date: none, site: none }) == [:no_date, :no_site]
}

test "one gap doesn't hide another in the same batch" {
  var known = records_of([
    batch("X", :slaughter, 21, ["S", "T"]),
    batch("S", :slaughter, 22),
    batch("T", :slaughter, 23),
  ])
  work = Work { activity: :slaughter, site: "slaughter-site", day: jan(21) }
  change_site(edit known, "slaughter-site", site => site.methods.clear())
  expect check_batch("X", known, Totals(known), shop_policy(), jan(18)) == [
    :slaughter_has_sources,
    :in_future(jan(21)),
    :before_source(jan(21), "S", jan(22)),
    :before_source(jan(21), "T", jan(23)),
    :not_approved(work),
    :method_not_recorded(work, none),
  ]
  expect findings_for(Batch { ..batch("C", :cutting, 13), date: none, site: none })
    == [:no_sources, :no_date, :no_site]
}

test "an approval for slaughter doesn't cover cutting" {
  cut = Batch { ..batch("C", :cutting, 13, ["S"]), site: "slaughter-site" }
  expect findings_for(cut)
    == [:not_approved(Work { activity: :cutting, site: "slaughter-site", day: jan(13) })]
}

test "a suspension overrides an approval" {
  work = Work { activity: :slaughter, site: "slaughter-site", day: jan(12) }
  suspension = Suspension { activity: none, from: jan(12), until: jan(12) }
  expect findings_after(site => site.suspensions.push(suspension)) == [:suspended(work, suspension)]
}

test "a slaughter's method is checked" {
  work = Work { activity: :slaughter, site: "slaughter-site", day: jan(12) }
  stunned = RecordedMethod { method: "stunned", from: jan(1), until: none }
  expect findings_after(site => site.methods = [stunned]) == [:method_refused(work, ["stunned"])]
  expect findings_after(site => site.methods.clear()) == [:method_not_recorded(work, none)]
  expect findings_after(site => site.methods.push(stunned))
    == [:method_ambiguous(work, ["unstunned", "stunned"])]
}

test "another certifier's approval doesn't count" {
  expect findings_after(site => site.certifier = "Other")
    == [:other_certifier("slaughter-site", "Other")]
}

test "a record or an entry that's absent is a finding" {
  var known = records_of([batch("S", :slaughter, 12)])
  known.batches["X"] = :absent(:missing)
  known.sites["slaughter-site"] = :absent(:missing)
  expect check_batch("X", known, Totals(known), shop_policy(), jan(18)) == [:no_record(:missing)]
  expect check_batch("S", known, Totals(known), shop_policy(), jan(18))
    == [:no_entry("slaughter-site", :missing)]
}
