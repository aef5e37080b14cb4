import ./records { Absence, Activity, Approval, Code, Kg, Usage, Weight }
import ./samples { jan }
import ./wording { absence_text, statement }

fn batch_from(reply: web.SendResult) -> Lookup<Batch> { read_batch(reply, "S") }
fn site_from(body: Str) -> Lookup<Site> { read_site(web.reply(200, body), "A") }

const carcass = `{"id": "S", "activity": "slaughter", "weight_kg": 20}`

fn entry_with(details: Str, approvals: [Text] = []) -> Text {
  listed = "\"approvals\": [{approvals.join(", ")}]"
  `{"id": "A", "name": "A Ltd", "certifier": "P", ` + "{listed}, {details}\}"
}

test "a record is read, though it lacks details and has others that we don't know" {
  expect batch_from(web.reply(200, carcass))
    == :found(Batch { id: "S", activity: :slaughter, site: none, date: none, method: none })
}

test "a field that we don't know may be repeated, or cut inside an emoji" {
  body = each(
    `{"id": "S", "activity": "slaughter", "weight_kg": 20, "weight_kg": 21}`,
    `{"id": "S", "activity": "slaughter", "note": "\ud83d"}`,
  )
  expect batch_from(web.reply(200, body)) is :found(_)
}

// ## Empty fields

// Every field that may be left out, with a value that it could have.
table Optional       | key: Str   | value: Str                           | may_be_blank: Bool {
  tray_batch         | "batch"    | `"C"`                                | true
  tray_kg            | "kg"       | "1"                                  | false
  site               | "site"     | `"A"`                                | true
  date               | "date"     | `"2027-01-12"`                       | true
  sources            | "sources"  | `["B"]`                              | false
  method             | "method"   | `"M"`                                | true
  kg                 | "kg"       | "2"                                  | false
  used_kg            | "kg"       | "3"                                  | false
  used               | "used"     | `[{"batch": "B"<used_kg><unknown>}]` | false
  suspended_activity | "activity" | `"mixing"`                           | false
  suspended_until    | "until"    | `"2027-01-02"`                       | false
  method_until       | "until"    | `"2027-01-03"`                       | false
  methods            | "methods"  | `[{"method": "M", "from": "2027-01-01"<method_until><unknown>}]` | false
}

type Spaces = Int where 0 <= it <= 3
type Emptiness = null | blank(Spaces)
type Unknown = note(Text) | half_emoji | half_emoji_as_name | repeated | nested_like_ours

fn Unknown.json(self) -> Text {
  match self {
    :note(text) => ", \"note\": {json.quote(text)}"
    :half_emoji => `, "note": "Good \ud83d"`
    :half_emoji_as_name => `, "\udc11": null`
    :repeated => `, "price": 1e999, "price": null`
    :nested_like_ours => `, "extra": {"sources": [""], "date": "", "date": ["\ud83d"]}`
  }
}

// Reads a record of each kind. `instead` has the JSON for some fields, or none to leave one out.
fn read_each_kind(
  instead: Map<Optional, Text?>,
  unknown: [Unknown],
) -> (Lookup<Delivery>, Lookup<Batch>, Lookup<Site>) {
  templates = [
    `{"code": "S", "date": "2027-01-15", "trays": [{"label": "1", "product": ""<tray_batch><tray_kg><unknown>}]<unknown>}`,
    `{"id": "S", "activity": "mixing"<site><date><sources><method><kg><used><unknown>}`,
    entry_with(
      `"suspensions": [{"from": "2027-01-01"<suspended_activity><suspended_until><unknown>}]<methods><unknown>`
    ),
  ]
  replies = templates.map(template => {
    var body = Text(template)
    for field in reverse Optional.all {
      value: Text? = if instead.has(field) { instead[field] } else { Text(field.value) }
      body = body.replace("<{field.name}>", value.map(sent => ", \"{field.key}\": {sent}") else "")
    }

    web.reply(200, body.replace("<unknown>", unknown.map(field => field.json()).join("")))
  })

  (read_delivery(replies[0], "S"), read_batch(replies[1], "S"), read_site(replies[2], "A"))
}

fn expect_as_left_out(empty: Map<Optional, Emptiness>, unknown: [Unknown]) {
  var sent = Map<Optional, Text?>(), left_out = Map<Optional, Text?>()
  for field, emptiness in empty {
    left_out[field] = none
    sent[field] = if emptiness is :blank(size) and field.may_be_blank {
      json.quote(" ".repeat(size))
    } else {
      "null"
    }
  }

  expected = read_each_kind(left_out, [])
  expect expected is (:found(_), :found(_), :found(_))
  expect read_each_kind(sent, unknown) == expected
}

test "an empty field reads as if it were left out, beside half an emoji or not" {
  emptiness: Emptiness = each(:null, :blank(0), :blank(2))
  unknown: Unknown = each(:note(""), :half_emoji, :half_emoji_as_name)
  expect_as_left_out(Map.of_pairs([(each(Optional.all), emptiness)]), [unknown])
}

test "each field that may be left out may be null, alone or with the others" {
  // A list that's null would take the fields of its entries with it.
  all_but_lists = Optional.all.filter(field => field is not :used | :methods)
  groups = Optional.all.map(field => List.filled(1, field)) + [all_but_lists, copy Optional.all[..]]
  for fields in groups {
    expect_as_left_out(Map.of(fields, field => (field, Emptiness.null)), [])
  }
}

test "any empty fields read as if they were left out, whatever the unknown fields hold" (
  empty: Map<Optional, Emptiness>,
  unknown: List<Unknown>,
) {
  expect_as_left_out(empty, unknown)
}

test "every other blank makes its record unreadable" {
  blank = each(`""`, `" "`)
  (field, sent) = each(
    (Optional.sources, "@"),
    (Optional.sources, `["B", @]`),
    (Optional.suspended_activity, "@"),
    (Optional.suspended_until, "@"),
    (Optional.method_until, "@"),
    (Optional.methods, "@"),
    (Optional.methods, `[{"method": @, "from": "2027-01-01"}]`),
  )
  value: Text? = sent.replace("@", blank)
  expect read_each_kind(Map.of_pairs([(field, value)]), []) is (_, :absent(:unreadable(_)), _)
    | (_, _, :absent(:unreadable(_)))
}

// ## Suspensions and approvals

test "an entry that doesn't say whether there are suspensions is unreadable" {
  details = each(
    `"methods": []`,
    `"suspensions": null`,
    `"suspensions": [null]`,
    `"suspensions": [{"from": "2027-01-01"}], "suspensions": []`,
  )
  expect site_from(entry_with(details)) is :absent(:unreadable(_))
}

test "a suspension that makes no sense is refused, and not passed over" {
  suspension = each(
    `{"from": "2027-01-10", "until": "2027-01-09"}`,
    `{"from": "2027-01-10", "activity": "Cutting"}`,
    `{"from": "2027-02-30"}`,
  )
  expect site_from(entry_with("\"suspensions\": [{suspension}]")) is :absent(:unreadable(_))
}

fn site_approved_for(approvals: [Text]) -> Lookup<Site> {
  site_from(entry_with(`"suspensions": []`, approvals))
}

test "an approval with no end is refused" {
  approval = `{"reference": "1", "activity": "cutting", "from": "2027-01-10"}`
  expect site_approved_for([approval]) is :absent(:unreadable(_))
}

fn approval_json(activity: Str, period: Approval) -> Text {
  json.object()
    .put("reference", period.reference)
    .put("activity", Text(activity))
    .put("from", period.from)
    .put("until", period.until)
    .finish()
}

// Each approval is sent either as it is, or with some other activity in place of its own.
test "an entry reads as if its approvals for other activities weren't there" (
  listed: List<(Approval, Code?)>,
) {
  var sent = List<Text>(), ours = List<Approval>()
  for (approval, other) in listed {
    if other is some(name) and Activity.from_name(name) is none {
      sent.push(approval_json(name, approval))
    } else {
      sent.push(approval_json(approval.activity.name, approval))
      ours.push(approval)
    }
  }

  expect site_approved_for(sent)
    == :found(Site { id: "A", name: "A Ltd", certifier: "P", approvals: ours, suspensions: [] })
}

test "an activity that's nearly one of ours approves nothing" {
  period = Approval { reference: "1", activity: :slaughter, from: jan(1), until: jan(2) }
  near = approval_json(each("Slaughter", "slaughter ", "slaughtering"), period)
  expect site_approved_for([near]) == site_approved_for([])
}

test "an approval for another activity still has to be well-formed" {
  fields = each(
    `"activity": "storage", "from": "2027-01-10", "until": "2027-01-11"`,
    `"reference": "1", "activity": "storage", "from": "2027-01-10"`,
    `"reference": "1", "activity": "storage", "from": "2027-01-10", "until": "2027-01-09"`,
    `"reference": "1", "activity": "storage", "from": "", "until": "2027-01-11"`,
    `"reference": "1", "activity": "storage", "activity": "cutting", "from": "2027-01-10", "until": "2027-01-11"`,
    `"reference": "1", "activity": " ", "from": "2027-01-10", "until": "2027-01-11"`,
    `"reference": "1", "activity": null, "from": "2027-01-10", "until": "2027-01-11"`,
    `"reference": "1", "activity": 5, "from": "2027-01-10", "until": "2027-01-11"`,
    `"reference": "1", "from": "2027-01-10", "until": "2027-01-11"`,
  )
  expect site_approved_for(["\{{fields}\}"]) is :absent(:unreadable(_))
}

// ## Why a record is absent

test "a record is missing only if the server says so" {
  expect batch_from(web.reply(each(404, 410))) == :absent(:missing)
  expect batch_from(web.reply(each(206, 302, 401, 403, 500, 503), carcass))
    is :absent(:unavailable(_))
}

test "a reply that isn't the record is unreadable" {
  body = each(
    "null",
    `{"id": "S", "activity": "slaughter",}`,
    `{"id": "Other", "activity": "slaughter"}`,
    `{"id": "S", "activity": "smoking"}`,
    `{"id": "S", "activity": "mixing", "sources": ["A", ""]}`,
    `{"id": "S", "activity": "mixing", "sources": ["A", null]}`,
    `{"id": "S", "activity": "mixing", "sources": ["A\ud800"]}`,
    `{"id": "S", "activity": "mixing", "sources": ["A"], "sources": null}`,
    `{"id": "S", "activity": "mixing", "sources": ["A", "B"], "sources": ["A"]}`,
  )
  expect batch_from(web.reply(200, body)) is :absent(:unreadable(_))
}

// Why each kind of record is absent, if at all, when a server gives this response.
fn absences_after(response: web.Response) -> List<Absence?> {
  reply = web.SendResult.response(response)
  [
    if read_delivery(reply, "S") is :absent(why) { why } else { none },
    if read_batch(reply, "S") is :absent(why) { why } else { none },
    if read_site(reply, "S") is :absent(why) { why } else { none },
  ]
}

// What a card says of a delivery, a batch and a site, when this is the last reply.
fn reasons_after(reply: web.SendResult) -> List<Text> {
  [
    if read_delivery(reply, "S") is :absent(why) { absence_text("delivery", why) } else { "" },
    if read_batch(reply, "S") is :absent(why) { statement(:no_record(why)) } else { "" },
    if read_site(reply, "S") is :absent(why) { statement(:no_entry("S", why)) } else { "" },
  ]
}

test "the advice after an error goes by its status, whatever became of its body" {
  for number in 300..600 {
    status = u16(number)
    if status is 404 | 410 { continue }

    replies: List<web.SendResult> = [
      web.reply(status, "bad token s3cret"),
      :truncated(status, :ended_early),
      :too_large(status, :body),
    ]
    for reply in replies {
      is_refusal = status is 401 | 403
      for at, reason in reasons_after(reply) {
        is_from_supplier = at < 2
        expect reason.contains("refused access") == is_refusal
        expect reason.contains("Try again later") == not is_refusal
        expect reason.contains("SUPPLIER_TOKEN") == (is_refusal and is_from_supplier)
        expect not reason.contains("s3cret")
      }
    }
  }
}

// What may come from something that stands between the shop and a server.
type Page = html(Text) | xml(Text) | notice(Text) | status_line(Text) | gzip(List<u8>) | blank(u8)

fn Page.body(self) -> List<u8> {
  match self {
    :html(rest) => concat(["\n<!DOCTYPE html>", rest])
    :xml(rest) => concat(["\u{feff}<?xml ", rest])
    :notice(rest) => concat(["no healthy upstream", rest])
    :status_line(rest) => concat(["503 Service Unavailable", rest])
    :gzip(rest) => concat([[u8(0x1f), 0x8b], rest])
    :blank(lines) => concat(["\r\n".repeat(lines)])
  }
}

test "any page in place of any record is a failed lookup" (page: Page, maybe_truncated: Bool) {
  for why in absences_after(web.Response { status: 200, body: page.body(), maybe_truncated }) {
    expect why is some(:unavailable(_))
  }
}

test "a reply that may have been cut off isn't blamed on the record" {
  cut = web.Response { status: 200, body: copy carcass.bytes[..20], maybe_truncated: true }
  expect batch_from(:response(cut))
    == :absent(:unavailable(:other("the reply may have been cut off")))
}

test "a faulty record is unreadable, even from a server that gives no length" {
  latin_1 = concat([`{"id": "S", "activity": "slaughter", "price": "`, [u8(0xa3)], `4"}`])
  body = each(concat([`{"id": "S", "activity": "slaughter",}`]), concat([carcass, "<br>"]), latin_1)
  whole = web.Response { status: 200, body, maybe_truncated: true }
  expect batch_from(:response(whole)) is :absent(:unreadable(_))
}

// A record that has each kind of token in JSON, and characters of several bytes.
fn record_with_every_token(note: Text) -> List<u8> {
  details = `"extras": [true, false, null, -1.5E+3, {"mark": "£ 🐑 \ud83d\udc11"}]`
  concat(["\u{feff} \{\"id\": \"S\", \"note\": {json.quote(note)},\n{details}\}"])
}

test "a reply that's cut off anywhere is a failed lookup" (note: Text) {
  record = record_with_every_token(note)
  for size in 0..record.size {
    cut = web.Response { status: 200, body: copy record[..size], maybe_truncated: true }
    for why in absences_after(cut) { expect why is some(:unavailable(_)) }
  }
}

test "a record with a stray byte anywhere is unreadable" (note: Text, maybe_truncated: Bool) {
  record = record_with_every_token(note)
  stray: u8 = each(0x01, 0xa3, 0xff)  // Each makes it stop being JSON, even in a string.
  for at in "\u{feff} \{".size..record.size {
    body = concat([record[..at], [stray], record[at..]])
    for why in absences_after(web.Response { status: 200, body, maybe_truncated }) {
      expect why is some(:unreadable(_))
    }
  }
}

test "a delivery that has one label on two trays is unreadable" {
  tray = `{"label": "1", "product": "Mince"}`
  body = "\{\"code\": \"D\", \"date\": \"2027-01-15\", \"trays\": [{tray}, {tray}]\}"
  reply = web.reply(200, body)
  expect read_delivery(reply, "D") == :absent(:unreadable("more than one tray is labelled 1"))
}

// ## `kg` and `used`

// A mixture of A and B that has these fields too. They mustn't spoil the rest of it.
fn mixture_with(fields: Str) -> Batch {
  body = `{"id": "S", "activity": "mixing", ` + fields + `, "sources": ["A", "B"]}`
  :found(mixture) = batch_from(web.reply(200, body)) else panic("the record should stand")
  expect mixture.sources == ["A", "B"]
  mixture
}

// The weight of a tray that has these fields too, and comes between two others.
fn tray_weight_with(fields: Str) -> Weight? {
  trays = [`"label": "1", "kg": 1`, `"label": "2", ` + fields, `"label": "3", "kg": 3`].map(
    tray => `{"product": "Mince", ` + tray + "}"
  )
  body = `{"code": "D", "date": "2027-01-15", "trays": [` + trays.join(", ") + "]}"
  reply = web.reply(200, body)
  :found(delivery) = read_delivery(reply, "D") else panic("the record should stand")
  expect delivery.trays[0].kg == 1 and delivery.trays[2].kg == 3
  delivery.trays[1].kg
}

fn used_from(entries: Str) -> Map<Text, Usage> { mixture_with("\"used\": [{entries}]").used }
fn whole(kg: Kg) -> Usage { Usage { kg, is_partial: false } }

test "a weight is read exactly" {
  (sent, grams) = each(
    ("0.001", 1),
    ("10", 10_000),
    (" 10.321 ", 10_321),
    ("10.3200", 10_320),
    ("1.032e1", 10_320),
    ("1E-3", 1),
    ("999999.999", 999_999_999),
    ("1000000", 1_000_000_000),
  )
  field = "\"kg\": {sent}"
  expect tray_weight_with(field)?.units == grams
  expect mixture_with(field).kg?.units == grams
  expect used_from(`{"batch": "A", ` + field + "}")["A"] == whole(Kg.units(grams))
}

test "a weight in any other form is missing, and the rest of its record stands" {
  sent = each(
    "0",
    "-0",
    "-1",
    "0.0009",
    "9.9995",
    "1000000.001",
    "1e30",
    "1e99999",
    "10.0000000000000000001",
    `"10"`,
    `"10.00000000000000000"`,
    `"\ud83d"`,
    "null",
    "true",
    "[10]",
    `{"a": 1, "a": 2}`,
    `10, "kg": 10`,
    `10, "kg": 10, "note": "\ud83d"`,
  )
  field = "\"kg\": {sent}"
  expect tray_weight_with(field) is none

  mixture = mixture_with(field + `, "used": [{"batch": "A", "kg": 6}]`)
  expect mixture.kg is none and mixture.used["A"] == whole(6)
  expect used_from(`{"batch": "B", "kg": 4}, {"batch": "A", ` + field + "}")
    == Map.of_pairs([("A", Usage { kg: 0, is_partial: true }), ("B", whole(4))])
}

test "entries for the same batch add up, even if one of them has no weight" {
  entries = `{"batch": "A", "kg": 0.1}, {"batch": "B", "kg": 1e6}, {"batch": "A", "kg": 0.2}`
  expect used_from(entries + `, {"batch": "B", "kg": 1e6, "note": "\ud83d", "note": 2}`)
    == Map.of_pairs([("A", whole(0.3)), ("B", whole(2_000_000))])
  expect used_from(`{"batch": "A"}, ` + entries)["A"] == Usage { kg: 0.3, is_partial: true }
}

test "a list of what was used is missing if it's in any other form" {
  sent = each(
    "null",
    `"lots"`,
    `{"batch": "A", "kg": 6}`,
    `[{"batch": "A", "kg": 6}, "B"]`,
    `[{"batch": "A", "kg": 6}, ["B", 4]]`,
    `[{"batch": "A", "kg": 6}, null]`,
    `[{"batch": "A", "kg": 6}, {"kg": 4}]`,
    `[{"batch": "A", "kg": 6}, {"batch": " ", "kg": 4}]`,
    `[{"batch": "A", "kg": 6}, {"batch": 21, "kg": 4}]`,
    `[{"batch": "A\ud800", "kg": 6}]`,
    `[{"batch": "A", "batch": "B", "kg": 6}]`,
    `[{"batch": "A", "kg": 6}], "used": [{"batch": "B", "kg": 4}]`,
  )
  mixture = mixture_with("\"kg\": 10, \"used\": {sent}")
  expect mixture.kg == 10 and mixture.used.is_empty()
}

test "a deeply nested field spoils neither a record nor its weight" {
  deep = "[".repeat(20_000) + "]".repeat(20_000)
  expect tray_weight_with("\"kg\": 2, \"note\": {deep}") == 2
  expect mixture_with("\"kg\": 2, \"used\": {deep}").kg == 2
}

test "reading the weights never spoils a delivery, whichever byte of it is damaged" {
  body = `{"code": "S", "date": "2027-01-15", "trays": [{"label": "1", "product": "", "kg": 1.5, "x": ["é\n"]}]}`
  for at in 0..body.size {
    for byte in concat([`{}[]",:\ -.e0u`, [u8(0x01), 0xff]]) {
      changed = concat([body.bytes[..at], [byte], body.bytes[at + 1..]])
      reply = web.SendResult.response(web.Response { status: 200, body: changed })
      unweighed = read_reply<Delivery>(reply, "S", delivery => delivery.code)
      expect (read_delivery(reply, "S") is :found(_)) == (unweighed is :found(_))
    }
  }
}
