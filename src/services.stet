// Asks the supplier and the certifier for one record at a time. No lookup fails: it says why its
// record is absent, so that the other trays can still be traced.
import error
import json { Json }
import settings
import web
import ./records { Absence, Batch, Delivery, Lookup, Site }
import ./waiting
import ./weights

pub type Services { supplier: web.Client, register: web.Client }

// The register is public. The supplier's token, if there is one, goes only to the supplier.
pub fn from_env() -> Services {
  supplier_url = settings.url("SUPPLIER_URL") else fail error.other("SUPPLIER_URL isn't set")
  register_url = settings.url("REGISTER_URL") else fail error.other("REGISTER_URL isn't set")
  var supplier = client_for(supplier_url)
  if settings.has("SUPPLIER_TOKEN") {
    supplier.auth = web.bearer_from_env("SUPPLIER_TOKEN", supplier_url)
  }

  Services { supplier, register: client_for(register_url) }
}

fn client_for(url: Url) -> web.Client { web.Client { site: web.site(url) } }

// A reply may end by just closing the connection, since a part of a record is never valid JSON.
const record_request = web.Request { allow_close_delimited: true }

pub fn Services.delivery(self, code: Str) -> Lookup<Delivery> {
  claim if result is :found(delivery) { delivery.code == code and has_distinct_labels(delivery) }

  read_delivery(waiting.send(@supplier, "/deliveries/{code}", record_request), code)
}

pub fn Services.batch(self, id: Str) -> Lookup<Batch> {
  claim if result is :found(batch) { batch.id == id }

  read_batch(waiting.send(@supplier, "/batches/{id}", record_request), id)
}

pub fn Services.site(self, id: Str) -> Lookup<Site> {
  claim if result is :found(site) { site.id == id }

  read_site(waiting.send(@register, "/sites/{id}", record_request), id)
}

// ## Reading a reply

spec fn has_distinct_labels(delivery: Delivery) -> Bool {
  every later, tray in delivery.trays {
    every earlier in 0..later { delivery.trays[earlier].label != tray.label }
  }
}

fn read_delivery(reply: web.SendResult, code: Str) -> Lookup<Delivery> {
  claim if result is :found(delivery) { delivery.code == code and has_distinct_labels(delivery) }

  var lookup = read_reply<Delivery>(reply, code, it => it.code)
  if edit lookup is :found(delivery) and reply is :response(response) {
    weights.add_to_delivery(edit delivery, response.body)
  }

  // Two cards with one label could put a verified card beside the wrong meat.
  if lookup is :found(delivery) {
    var labels = Set<Text>()
    for tray in delivery.trays {
      if not labels.add(tray.label) {
        return :absent(:unreadable("more than one tray is labelled {tray.label}"))
      }
    }
  }

  lookup
}

fn read_batch(reply: web.SendResult, id: Str) -> Lookup<Batch> {
  var lookup = read_reply<Batch>(reply, id, batch => batch.id)
  if edit lookup is :found(batch) and reply is :response(response) {
    weights.add_to_batch(edit batch, response.body)
  }

  lookup
}

fn read_site(reply: web.SendResult, id: Str) -> Lookup<Site> {
  read_reply<Site>(reply, id, site => site.id)
}

// `code_of` gives a record's own code, so that one record can't stand in for another.
fn read_reply<T: Json + Owned>(
  reply: web.SendResult,
  code: Str,
  code_of: fn(T) -> Text,
) -> Lookup<T> {
  // Only the server's own word makes a record missing.
  claim (result is :absent(:missing))
    == (reply is :response(response) and response.status is 404 | 410)
  claim if result is :found(_) { reply is :response(response) and response.status == 200 }
  claim if result is :found(record) { code_of(record) == code }

  // A code that can't be sent is the supplier's to correct, and no other is blamed.
  claim (result is :absent(:unusable_code)) == (reply is :invalid(_))

  // A server that gave no answer, or an error, is never blamed for a gap in its records.
  claim if not (reply is :invalid(_)
      or (reply is :response(response) and response.status is 200 | 404 | 410)) {
    result is :absent(:unavailable(_))
  }

  // Access was refused exactly when the server says so.
  claim (result is :absent(:unavailable(:access_refused(_)))) == (reply.status() is some(401 | 403))

  if reply is :invalid(_) { return :absent(:unusable_code) }

  // A refusal counts even if its body didn't arrive.
  if reply.status() is some(status) and status is 401 | 403 {
    return :absent(:unavailable(:access_refused(status)))
  }

  :response(response) = reply else return :absent(:unavailable(:other(reply.describe())))
  if response.status is 404 | 410 { return :absent(:missing) }
  if response.status != 200 {
    return :absent(:unavailable(:other("status {response.status}")))
  }

  record = decode_record<T>(response.body) catch e { return :absent(why_unread(response, e)) }
  if code_of(record) != code {
    return :absent(:unreadable("it's the record for {code_of(record)}"))
  }

  :found(record)
}

// A server may add fields of its own. It may not send one of ours twice, which could hide a source
// or a suspension.
fn decode_record<T: Json + Owned>(body: [u8]) -> T {
  // `decode` would read half a surrogate pair as U+FFFD, so two codes could read alike.
  if json.has_lone_surrogate(body) {
    return json.decode_strict<T>(body, ignores_unknown_names: true)
  }

  json.decode<T>(body)
}

// Tells a fault in a record from a record that didn't reach us.
fn why_unread(response: web.Response, problem: json.Error) -> Absence {
  claim result is :unreadable(_) | :unavailable(:other(_))

  if problem.cause is :not_json {
    // A proxy or a network's sign-in page may answer with a 200 in the server's place.
    if not starts_as_record(response.body) {
      return :unavailable(:other("the reply wasn't a record"))
    }

    // With no length to go by, a dropped connection looks just like JSON that stops early.
    if response.maybe_truncated and stops_early(response.body, problem) {
      return :unavailable(:other("the reply may have been cut off"))
    }
  }

  :unreadable("{problem}")
}

fn starts_as_record(body: [u8]) -> Bool {
  (body.strip_prefix("\u{feff}") else body).trim_start().starts_with("\{")
}

// Whether the JSON goes wrong only at its end, or in a last word, number or character.
fn stops_early(body: [u8], problem: json.Error) -> Bool {
  // An error in the UTF-8 has no offset.
  at = problem.offset else return body.trim_partial_char().size < body.size
  body[at..].all(byte => byte.is_letter() or byte.is_digit() or byte is '+' | '-' | '.')
}
