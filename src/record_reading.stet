// Reads a server's reply as a record, or as the reason why there's none. record_formats.stet has
// the fields that a record stands or falls by, and `kg` and `used` are then read in a second pass.
import json { Json, RawJson }
import web
import ./records { Absence, Batch, Code, Delivery, Kg, Lookup, Site, Usage, Weight }

// ## The terms that the claims use

pub spec fn has_distinct_labels(delivery: Delivery) -> Bool {
  every later, tray in delivery.trays {
    every earlier in 0..later { delivery.trays[earlier].label != tray.label }
  }
}

// ## Each kind of record

pub fn read_delivery(reply: web.SendResult, code: Str) -> Lookup<Delivery> {
  claim if result is :found(delivery) { delivery.code == code and has_distinct_labels(delivery) }

  var lookup = read_reply<Delivery>(reply, code, it => it.code)
  if edit lookup is :found(delivery) and reply is :response(response) {
    add_tray_weights(edit delivery, response.body)
  }

  // Two cards with one label could put a verified card beside the wrong meat.
  if lookup is :found(delivery) {
    var labels = Set<Text>()
    for tray in delivery.trays {
      if not labels.add(tray.label) {
        return :absent(:unreadable("more than one tray is labelled {tray.label}"))
      }
    }
  }

  lookup
}

pub fn read_batch(reply: web.SendResult, id: Str) -> Lookup<Batch> {
  var lookup = read_reply<Batch>(reply, id, batch => batch.id)
  if edit lookup is :found(batch) and reply is :response(response) {
    add_kg_and_used(edit batch, response.body)
  }

  lookup
}

pub fn read_site(reply: web.SendResult, id: Str) -> Lookup<Site> {
  read_reply<Site>(reply, id, site => site.id)
}

// ## Any reply

// `code_of` gives a record's own code, so that one record can't stand in for another.
fn read_reply<T: Json + Owned>(
  reply: web.SendResult,
  code: Str,
  code_of: fn(T) -> Text,
) -> Lookup<T> {
  // Only the server's own word makes a record missing.
  claim (result is :absent(:missing))
    == (reply is :response(response) and response.status is 404 | 410)
  claim if result is :found(_) { reply is :response(response) and response.status == 200 }
  claim if result is :found(record) { code_of(record) == code }

  // A code that can't be sent is the supplier's to correct, and no other is blamed.
  claim (result is :absent(:unusable_code)) == (reply is :invalid(_))

  // A server that gave no answer, or an error, is never blamed for a gap in its records.
  claim if not (reply is :invalid(_)
      or (reply is :response(response) and response.status is 200 | 404 | 410)) {
    result is :absent(:unavailable(_))
  }

  // Access was refused exactly when the server says so.
  claim (result is :absent(:unavailable(:access_refused(_)))) == (reply.status() is some(401 | 403))

  if reply is :invalid(_) { return :absent(:unusable_code) }

  // A refusal counts even if its body didn't arrive.
  if reply.status() is some(status) and status is 401 | 403 {
    return :absent(:unavailable(:access_refused(status)))
  }

  :response(response) = reply else return :absent(:unavailable(:other(reply.describe())))
  if response.status is 404 | 410 { return :absent(:missing) }
  if response.status != 200 {
    return :absent(:unavailable(:other("status {response.status}")))
  }

  record = decode_record<T>(response.body) catch e { return :absent(why_unread(response, e)) }
  if code_of(record) != code {
    return :absent(:unreadable("it's the record for {code_of(record)}"))
  }

  :found(record)
}

// A server may add fields of its own. It may not send one of ours twice, which could hide a source
// or a suspension.
fn decode_record<T: Json + Owned>(body: [u8]) -> T {
  // `decode` would read half a surrogate pair as U+FFFD, so two codes could read alike.
  if json.has_lone_surrogate(body) {
    return json.decode_strict<T>(body, ignores_unknown_names: true)
  }

  json.decode<T>(body)
}

// Tells a fault in a record from a record that didn't reach us.
fn why_unread(response: web.Response, problem: json.Error) -> Absence {
  claim result is :unreadable(_) | :unavailable(:other(_))

  if problem.cause is :not_json {
    // A proxy or a network's sign-in page may answer with a 200 in the server's place.
    if not starts_as_record(response.body) {
      return :unavailable(:other("the reply wasn't a record"))
    }

    // With no length to go by, a dropped connection looks just like JSON that stops early.
    if response.maybe_truncated and stops_early(response.body, problem) {
      return :unavailable(:other("the reply may have been cut off"))
    }
  }

  :unreadable("{problem}")
}

fn starts_as_record(body: [u8]) -> Bool {
  (body.strip_prefix("\u{feff}") else body).trim_start().starts_with("\{")
}

// Whether the JSON goes wrong only at its end, or in a last word, number or character.
fn stops_early(body: [u8], problem: json.Error) -> Bool {
  // An error in the UTF-8 has no offset.
  at = problem.offset else return body.trim_partial_char().size < body.size
  body[at..].all(byte => byte.is_letter() or byte.is_digit() or byte is '+' | '-' | '.')
}

// ## `kg` and `used`
// Each is read by itself, so one that's faulty or given twice counts as missing, and the rest of
// its record still stands. `used` matters with weights off too, as it shows an unlisted source.

data WithKg is Json { kg: RawJson }
data WithUsed is Json { used: List<RawJson> }
data WithTrays is Json { trays: List<RawJson> }
data WithBatch is Json { batch: Code }

// `body` is the JSON that the delivery was read from.
fn add_tray_weights(edit delivery: Delivery, body: [u8]) {
  claim delivery.code == old delivery.code

  sent = json.decode<WithTrays>(body) catch _ { panic("the trays have been read once already") }
  for at, edit tray in delivery.trays { tray.kg = weight_in(sent.trays[at].text()) }
}

// `body` is the JSON that the batch was read from.
fn add_kg_and_used(edit batch: Batch, body: [u8]) {
  claim batch.id == old batch.id

  batch.kg = weight_in(body)
  batch.used = used_in(body) catch _ { Map() }
}

fn weight_in(object: [u8]) -> Weight? {
  sent = json.decode<WithKg>(object) catch _ { return none }
  Weight.of(try Kg.read(sent.kg.text()))  // This refuses all JSON but a number, and never rounds.
}

// Fails unless there's a list in which every entry names a batch.
fn used_in(record: [u8]) -> Map<Text, Usage> {
  var used = Map<Text, Usage>()
  for entry in json.decode<WithUsed>(record).used {
    // `decode` would read half a surrogate pair as U+FFFD, so two codes could read alike.
    source = json.decode_strict<WithBatch>(entry.text(), ignores_unknown_names: true).batch
    edit usage = used.get_or_insert(source, Usage { kg: 0, is_partial: false })
    if weight_in(entry.text()) is some(kg) { usage.kg += kg } else { usage.is_partial = true }
  }

  used
}
