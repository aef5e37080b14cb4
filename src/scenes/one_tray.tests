// Showing one tray, with --tray.
import server/scenarios {
  Behavior, CommandResult, FakeResponse, Peers, checkpoint, run_command, set_peer_behavior,
}
import ./support/demo {
  affects_t1, in_the_demo, in_the_weighed_demo, t1_kg, t1_unverified, t1_verified, t2_unverified,
}
import ./support/printout { asked_in, incomplete, openings_in, question_lines }
import ./support/servers { Servers, set_field }
import ./support/shop { looked_up, set_tolerance }

with scenarios, Peers = Servers {}

fn not_found(label: Str) -> Text {
  "provenance: no tray is labelled {label} in the deliveries that were read\n"
}

const about_s_11 = "1. Was batch S-11 really produced at site GB-2041 on 10 Dec 2026? The register shows a suspension: 7 Dec 2026 to 11 Dec 2026."

// ## What is shown

test "a verified tray is shown alone, whatever is wrong with the others" {
  in_the_demo(() => {
    if each(false, true) {
      Peers.replies["/batches/C-22"] = FakeResponse { status: 503 }
    }

    run = run_command("--tray T1 D-101 D-102")
    expect run == run_command("D-101") and run.exit_code == 0
  })
}

test "only the shown tray's questions are asked, numbered from 1" {
  in_the_demo(() => {
    shoulder = run_command("--tray T3 D-101 D-102")
    expect openings_in(shoulder) == ["== Tray T3: Mutton shoulder ==\nOUTSIDE SHOP POLICY: "]
    expect question_lines(shoulder) == [about_s_11, "   Affects tray T3 of delivery D-102."]

    mince = run_command("--tray T2 D-101 D-102")
    expect openings_in(mince) == ["== Tray T2: Lamb mince ==\nUNVERIFIED: "]
    expect question_lines(mince) == [
      "1. Can you send the record for batch C-21? Your server doesn't have it.",
      "   Affects tray T2 of delivery D-102.",
      "2. Which approval covered the mixing of batch M-30 at site GB-4417 on 17 Dec 2026? The register shows none.",
      "   Affects tray T2 of delivery D-102.",
    ]
    expect shoulder.exit_code == 1 and mince.exit_code == 1
  })
}

test "the last --tray counts" {
  in_the_demo(() => {
    expect run_command("--tray T2 --tray T3 D-101 D-102") == run_command("--tray T3 D-101 D-102")
  })
}

test "a gap or an outage that two trays share is reported for just the one that's shown" {
  in_the_demo(() => {
    set_peer_behavior("supplier", Behavior { path: "/batches/S-10", response: :status(404) })
    gap = run_command("--tray T1 D-101 D-102")
    expect gap.exit_code == 1 and openings_in(gap) == [t1_unverified]
    expect question_lines(gap)
      == ["1. Can you send the record for batch S-10? Your server doesn't have it.", affects_t1]
    expect not "{gap.stdout}{gap.stderr}".contains("T2")

    set_peer_behavior("supplier", Behavior { path: "/batches/S-10", response: :status(503) })
    outage = run_command("--tray T1 D-101 D-102")
    expect outage.exit_code == 3 and openings_in(outage) == [t1_unverified]
    expect question_lines(outage).is_empty()
  })
}

test "each tray with the label gets its card, in the order of the codes" {
  in_the_demo(() => {
    set_field("D-102/trays/1/label", `"T1"`)
    run = run_command("--tray T1 D-102 D-101 D-102")
    expect openings_in(run)
      == ["== Tray T1: Mutton shoulder ==\nOUTSIDE SHOP POLICY: ", t1_verified]
    expect question_lines(run) == [about_s_11, "   Affects tray T1 of delivery D-102."]
    expect run.exit_code == 1
  })
}

test "a label that no tray has exactly is named, and gives 2" {
  in_the_demo(() => {
    label = each("T9", "t1", "T", "T11")
    expect run_command("--tray {label} D-101 D-102")
      == CommandResult { exit_code: 2, stderr: not_found(label) }
  })
}

test "a label that isn't found is quoted, with its control characters spelled out" {
  in_the_demo(() => {
    expect run_command("--tray T\u{1b}9 D-101")
      == CommandResult { exit_code: 2, stderr: not_found(`"T\x1b9"`) }
  })
}

test "a delivery that wasn't read keeps its card, since the tray may be in it" {
  in_the_demo(() => {
    path = "/deliveries/D-999"
    Peers.replies[path] = Peers.reply_to("/deliveries/D-101")
    (behavior, exit_code, asked) = each(
      (
        Behavior { path, response: :status(404) },
        1,
        "1. Can you send the record for delivery D-999? Your server doesn't have it.",
      ),
      (
        Behavior { path },
        1,
        "1. Can you correct the record for delivery D-999? We couldn't read it (it's the record for D-101).",
      ),
      (Behavior { path, response: :status(503) }, 3, ""),
    )
    set_peer_behavior("supplier", behavior)
    d_999 = "== Delivery D-999 ==\nUNVERIFIED: "

    hit = run_command("--tray T1 D-101 D-999")
    expect openings_in(hit) == [t1_verified, d_999] and hit.stderr == ""

    miss = run_command("--tray T9 D-101 D-999")
    expect openings_in(miss) == [d_999] and miss.stderr == not_found("T9")

    for run in [hit, miss] {
      expect run.exit_code == exit_code and question_lines(run).join("\n") == asked
    }
  })
}

test "a delivery whose code can't be looked up keeps its card too" {
  in_the_demo(() => {
    expect run_command("--tray T1 ..")
      == CommandResult { ..run_command(".."), stderr: not_found("T1") }
  })
}

test "a delivery with no trays gets no card when we're looking for one tray" {
  in_the_demo(() => {
    set_field("D-102/trays", "[]")
    run = run_command("--tray T1 D-101 D-102")
    expect run == run_command("D-101") and run.exit_code == 0
    expect run_command("--tray T1 D-102") == CommandResult { exit_code: 2, stderr: not_found("T1") }
  })
}

// ## With weights on

test "one tray is shown with its weight" {
  in_the_weighed_demo(() => {
    run = run_command("--tray T1 D-101")
    expect run == run_command("D-101") and run.exit_code == 0
    expect openings_in(run) == [t1_verified] and run.stdout.contains("\nWeight:      10 kg\n")
  })
}

test "what the trays that aren't shown took from a batch still counts, and so do their batches" {
  (codes, kg, taken, other) = each(
    ("D-101 D-103", "10", "17.5", "tray T4 of delivery D-103 took 7.5"),
    ("D-101 D-102", "11", "17", "batch M-30 took 6"),
  )
  in_the_weighed_demo(() => {
    set_field(t1_kg, kg)
    run = run_command("--tray T1 {codes}")
    expect run.exit_code == 1 and openings_in(run) == [t1_unverified]
    expect question_lines(run) == [
      "1. Can you check the weights for batch C-20? It weighed 16 kg, but {taken} kg was taken from it. Of that, tray T1 of delivery D-101 took {kg} kg, {other} kg.",
      affects_t1,
    ]
  })
}

test "incomplete totals give 3, though the lookup that failed was behind a tray that isn't shown" {
  in_the_weighed_demo(() => {
    set_peer_behavior("supplier", Behavior { path: "/batches/M-30", response: :status(503) })
    run = run_command("--tray T1 D-101 D-102")
    expect openings_in(run) == [t1_unverified] and run.stdout.contains(incomplete)
    expect run.exit_code == 3 and question_lines(run).is_empty()
  })
}

test "a failed lookup of a batch that's on no card is explained on standard error" {
  in_the_weighed_demo(() => {
    Peers.replies["/batches/S-11"] = FakeResponse { status: 503 }
    m_30 = "provenance: batch M-30: This batch couldn't be looked up: the supplier's server refused access (status 403). Check SUPPLIER_TOKEN.\n"
    s_11 =
      "provenance: batch S-11: This batch couldn't be looked up (status 503). Try again later.\n"
    set_peer_behavior("supplier", Behavior { path: "/batches/M-30", response: :status(403) })
    whole = run_command("D-101 D-102")
    expect whole.exit_code == 3 and whole.stderr == ""

    t1 = run_command("--tray T1 D-101 D-102")
    expect t1.exit_code == 3 and whole.stdout.starts_with(t1.stdout)
    expect openings_in(t1) == [t1_unverified] and t1.stdout.contains(incomplete)
    expect t1.stderr == m_30 + s_11

    t2 = run_command("--tray T2 D-101 D-102")
    expect t2.exit_code == 3 and t2.stderr == s_11
  })
}

test "a batch that a card names only as an unlisted source has its failed lookup explained" {
  in_the_weighed_demo(() => {
    set_field("M-30/sources", `["C-21"]`)
    set_field("M-30/used", `[{"batch": "C-22", "kg": 6}, {"batch": "C-21", "kg": 4}]`)
    Peers.replies["/batches/C-22"] = FakeResponse { status: 503 }
    run = run_command("--tray T2 D-102")
    expect run.exit_code == 3 and openings_in(run) == [t2_unverified]
    expect run.stdout.contains("it used batch C-22, but doesn't list that as a source.\n")
    expect run.stdout.contains(incomplete)
    expect asked_in(run) is [asked] and asked.starts_with("Did batch C-22 go into batch M-30? ")
    expect run.stderr
      == "provenance: batch C-22: This batch couldn't be looked up (status 503). Try again later.\n"
  })
}

test "another tray's code that can't be looked up leaves the totals complete" {
  in_the_weighed_demo(() => {
    set_field("D-102/trays/1/batch", `".."`)
    run = run_command("--tray T1 D-101 D-102")
    expect run.exit_code == 0 and openings_in(run) == [t1_verified]
    expect asked_in(run).is_empty() and run.stderr == ""
  })
}

// ## What is looked up

test "the other trays' batches and sites aren't looked up" {
  (label, expected) = each(
    ("T1", "C-20 D-101 D-102 GB-2041 GB-4417 S-10"),
    ("T2", "C-20 C-21 D-101 D-102 GB-2041 GB-4417 M-30 S-10"),
    ("T9", "D-101 D-102"),
    ("t1", "D-101 D-102"),
    ("T", "D-101 D-102"),
  )
  in_the_demo(() => {
    since = checkpoint()
    _ = run_command("--tray {label} D-101 D-102")
    expect looked_up(since) == expected
  })
}

test "the other trays' batches are looked up just for a tray's totals, and their sites never are" {
  (label, is_weighed, expected) = each(
    ("T1", true, "C-20 C-21 C-22 D-101 D-102 GB-2041 GB-4417 M-30 S-10 S-11 S-12"),
    ("T1", false, "C-20 D-101 D-102 GB-2041 GB-4417 S-10"),
    ("T9", true, "D-101 D-102"),
  )
  in_the_weighed_demo(() => {
    set_field("M-30/site", `"GB-9"`)
    if not is_weighed { set_tolerance(none) }
    since = checkpoint()
    _ = run_command("--tray {label} D-101 D-102")
    expect looked_up(since) == expected
  })
}
