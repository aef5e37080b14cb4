// What a run says on standard error, because no card says it.
import io
import printf
import ./records { Absence }
import ./report { Report }
import ./wording { absence_text }

pub fn print(found: Report) {
  if found.selected is :labelled(label) and not found.selected.is_found_in(found.known.deliveries) {
    print_no_such_tray(label)
  }

  for id, why in found.failures_on_no_card() { print_failed_lookup(id, why) }
}

// The label is what the user typed. A log line quotes an odd one and spells out its control
// characters, which shows why it didn't match.
fn print_no_such_tray(label: Str) {
  Log.line("provenance: no tray is labelled {label} in the deliveries that were read")
}

// This takes the place of a line on a card, so the server's text is made safe as it is there. A log
// line would put it in quotes, and cut a long one short.
fn print_failed_lookup(id: Str, why: Absence) {
  line = "provenance: batch {id}: {absence_text("batch", why)}"
  io.print_error(printf.replace_control_chars(line))
}
