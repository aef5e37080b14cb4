fn samples() -> Services {
  Services {
    supplier: client_for("https://supplier.example"),
    register: client_for("https://register.example"),
  }
}

fn batch_from(replies: List<web.SendResult>, id: Str = "S") -> Lookup<Batch> {
  with Http = web.FakeHttp { replies } { samples().batch(id) }
}

const carcass = `{"id": "S", "activity": "slaughter", "weight_kg": 20}`

test "a record is read, though it lacks details and has others that we don't know" {
  expect batch_from([web.reply(200, carcass)])
    == :found(Batch { id: "S", activity: :slaughter, site: none, date: none, method: none })
}

test "a busy server is asked again" {
  expect batch_from([web.reply(503), web.reply(200, carcass)]) is :found(_)
  expect batch_from(List.filled(3, web.reply(503))) == :absent(:unavailable("status 503"))
}

test "a record is missing only if the server says so" {
  expect batch_from([web.reply(each(404, 410))]) == :absent(:missing)
  expect batch_from([web.reply(each(206, 302, 401, 403, 500), carcass)]) is :absent(:unavailable(_))
}

test "a reply that isn't the record is unreadable" {
  body = each(
    "<html>",
    "",
    `{"id": "Other", "activity": "slaughter"}`,
    `{"id": "S", "activity": "smoking"}`,
    `{"id": "S", "activity": "mixing", "sources": ["A", ""]}`,
    `{"id": "S", "activity": "mixing", "sources": ["A", "B"], "sources": ["A"]}`,
  )
  expect batch_from([web.reply(200, body)]) is :absent(:unreadable(_))
}

test "a reply that may have been cut off isn't blamed on the record" {
  cut = web.Response { status: 200, body: copy carcass.bytes[..20], maybe_truncated: true }
  expect batch_from([:response(cut)]) == :absent(:unavailable("the reply may have been cut off"))
}

test "a code can't lead to another address" {
  expect batch_from([], each(".", "..", "../admin")) == :absent(:unusable_code)
}

test "a delivery that has one label on two trays is unreadable" {
  tray = `{"label": "1", "product": "Mince"}`
  body = "\{\"code\": \"D\", \"date\": \"2027-01-15\", \"trays\": [{tray}, {tray}]\}"
  with Http = web.FakeHttp { replies: [web.reply(200, body)] } {
    expect samples().delivery("D") == :absent(:unreadable("more than one tray is labelled 1"))
  }
}
