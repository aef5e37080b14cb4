// Reads the weights in the supplier's records. Each field is read by itself, so one that's faulty
// or given twice counts as missing, and the rest of its record still stands.
import json { Json, RawJson }
import ./records { Batch, Code, Delivery, Kg, Usage, Weight }

data WithKg is Json { kg: RawJson }
data WithUsed is Json { used: List<RawJson> }
data WithTrays is Json { trays: List<RawJson> }
data WithBatch is Json { batch: Code }

// `source` is the JSON that the delivery was read from.
pub fn add_to_delivery(edit delivery: Delivery, source: [u8]) {
  claim delivery.code == old delivery.code

  sent = json.decode<WithTrays>(source) catch _ { panic("the trays have been read once already") }
  for at, edit tray in delivery.trays { tray.kg = weight_in(sent.trays[at].text()) }
}

// `source` is the JSON that the batch was read from.
pub fn add_to_batch(edit batch: Batch, source: [u8]) {
  claim batch.id == old batch.id

  batch.kg = weight_in(source)
  batch.used = used_in(source) catch _ { Map() }
}

fn weight_in(object: [u8]) -> Weight? {
  sent = json.decode<WithKg>(object) catch _ { return none }
  Weight.of(try Kg.read(sent.kg.text()))  // This refuses all JSON but a number, and never rounds.
}

// Fails unless there's a list in which every entry names a batch.
fn used_in(record: [u8]) -> Map<Text, Usage> {
  var used = Map<Text, Usage>()
  for entry in json.decode<WithUsed>(record).used {
    // `decode` would read half a surrogate pair as U+FFFD, so two codes could read alike.
    source = json.decode_strict<WithBatch>(entry.text(), ignores_unknown_names: true).batch
    edit usage = used.get_or_insert(source, Usage { kg: 0, is_partial: false })
    if weight_in(entry.text()) is some(kg) { usage.kg += kg } else { usage.is_partial = true }
  }

  used
}
