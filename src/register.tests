import ./records { RecordedMethod }
import ./samples { approved_site, jan }

test "an approval covers its first and last days, and only its own activity" {
  site = approved_site("plant", :cutting)
  expect approval_on(site, :cutting, jan(each(10, 15, 20)))?.reference == "P-plant"
  expect approval_on(site, :cutting, jan(each(9, 21))) is none
  expect approval_on(site, :mixing, jan(15)) is none
}

test "a day between an approval and its renewal isn't covered, in whatever order they're listed" {
  var site = approved_site("plant", :cutting)
  site.approvals.push(Approval {
    reference: "old",
    activity: :cutting,
    from: jan(1),
    until: jan(8),
  })

  expect approval_on(site, :cutting, jan(8))?.reference == "old"
  expect approval_on(site, :cutting, jan(9)) is none
}

test "a suspension of one activity covers its first and last days" {
  var site = approved_site("plant", :cutting)
  site.suspensions = [Suspension { activity: :cutting, from: jan(12), until: jan(14) }]
  expect suspension_on(site, :cutting, jan(each(12, 14))) is not none
  expect suspension_on(site, :cutting, jan(each(11, 15))) is none
  expect suspension_on(site, :mixing, jan(13)) is none
}

test "a suspension with no activity and no end covers all later work" {
  var site = approved_site("plant", :cutting)
  site.suspensions = [Suspension { activity: none, from: jan(12), until: none }]
  expect suspension_on(site, each(Activity.all), jan(each(12, 31))) is not none
}

test "the methods are those of the day" {
  var site = approved_site("abattoir", :slaughter)
  site.methods = [
    RecordedMethod { method: "stunned", from: jan(5), until: jan(12) },
    RecordedMethod { method: "unstunned", from: jan(12), until: none },
    RecordedMethod { method: "unstunned", from: jan(13), until: none },
  ]
  expect methods_on(site, jan(4)).is_empty()
  expect methods_on(site, jan(12)) == ["stunned", "unstunned"]
  expect methods_on(site, jan(13)) == ["unstunned"]
}
