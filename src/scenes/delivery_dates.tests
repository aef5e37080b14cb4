// How the date of a delivery is checked.
import json
import time
import server/scenarios { CommandResult, Peers, move_clock, run_command }
import ./support/demo { affects_t1, in_the_demo, t1_unverified, t1_verified }
import ./support/printout { question_lines }
import ./support/servers { Servers, add_item, set_field }
import ./support/shop { with_samples }

with scenarios, Peers = Servers {}

test "a batch is held to the date of each delivery that it came in" {
  with_samples(() => {
    cards = run_command(each("Early Later", "Later Early")).stdout
    expect cards.contains("== Tray Early-P: Chops ==\nUNVERIFIED: ")
    expect cards.contains("== Tray Later-P: Chops ==\nVERIFIED: ")
  })
}

test "a delivery dated in the future is a gap for each of its trays, with one question" {
  in_the_demo(() => {
    set_field("D-101/date", `"2062-12-18"`)
    add_item("D-101/trays", `{"label": "T8", "product": "Lamb neck", "batch": "C-20"}`)
    add_item("D-101/trays", `{"label": "T9", "product": "Mutton", "batch": "C-22"}`)
    run = run_command("D-101")
    expect run.exit_code == 1 and run.stdout.starts_with(t1_unverified)
    expect run.stdout.contains("== Tray T8: Lamb neck ==\nUNVERIFIED: ")
    expect run.stdout.contains("== Tray T9: Mutton ==\nOUTSIDE SHOP POLICY: ")
    expect run.stdout.count("\n  Batch ") == 6
    expect run.stdout.count("\n  ! The delivery's date is in the future.\n") == 3
    expect question_lines(run) == [
      "1. On what day did delivery D-101 come? Its date, 18 Dec 2062, is in the future.",
      "   Affects tray T1 of delivery D-101, tray T8 of delivery D-101, tray T9 of delivery D-101.",
      "2. Was batch S-11 really produced at site GB-2041 on 10 Dec 2026? The register shows a suspension: 7 Dec 2026 to 11 Dec 2026.",
      "   Affects tray T9 of delivery D-101.",
    ]
  })
}

test "a delivery may be dated today in Britain, but not tomorrow" {
  (now, today, tomorrow) = each(
    ("2027-03-01T23:30:00Z", "2027-03-01", "2027-03-02"),
    ("2027-06-01T23:30:00Z", "2027-06-02", "2027-06-03"),
  )
  in_the_demo(() => {
    move_clock((time.parse(now) else panic("that's a time")) - Clock.now())
    set_field("D-101/date", json.quote(today))
    on_the_day = run_command("D-101")
    expect on_the_day.exit_code == 0 and on_the_day.stdout.starts_with(t1_verified)

    set_field("D-101/date", json.quote(tomorrow))
    too_soon = run_command("D-101")
    expect too_soon.exit_code == 1 and too_soon.stdout.starts_with(t1_unverified)
    expect question_lines(too_soon) is [asked, affected]
      and asked.starts_with("1. On what day did delivery D-101 come? ")
      and affected == affects_t1
  })
}

test "a delivery with no trays is asked only about those, even if it's dated in the future" {
  in_the_demo(() => {
    set_field("D-101/date", `"2062-12-18"`)
    set_field("D-101/trays", "[]")
    expected = """
      == Delivery D-101 ==
      UNVERIFIED: some steps couldn't be confirmed. That is not a finding about the meat.
        ! The supplier's record of this delivery lists no trays.

      == Questions for the supplier ==
      1. Which trays were in delivery D-101? Its record lists none.
      """
    expect run_command("D-101") == CommandResult { exit_code: 1, stdout: "{expected}\n\n" }
  })
}
