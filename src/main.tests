// These tests run the real main against a fake supplier and a fake register.
import server/scenarios {
  Behavior, CommandResult, FakeResponse, Peers, checkpoint, run_command, set_peer_behavior,
  write_file,
}
import ./records { Approval, Batch, Code, Delivery, Tray }
import ./samples { passes_judgement, shop_policy }
import ./scenes/support/demo {
  affects_t1, in_the_demo, in_the_weighed_demo, t1_kg, t1_unverified, t1_verified, t2_kg,
}
import ./scenes/support/flaws {
  Flaw, Flaws, Part, exit_code_for, flawed_replies, flaws_behind, verdict_for,
}
import ./scenes/support/printout {
  asked_in, card_of, cards_in, incomplete, openings_in, question_lines, questions_in,
}
import ./scenes/support/scales { Change, scales_after }
import ./scenes/support/servers { Servers, serve_delivery, set_field }
import ./scenes/support/shop { delivery, in_the_shop, looked_up, set_tolerance, with_samples }

with scenarios, Peers = Servers {}

test "the exit code is 0 only if every delivery is verified" {
  with_samples(() => {
    expect run_command("Good").exit_code == 0
    for other in ["Gap", "Bad", "Loop", "Empty", "Unknown", "Early", "Unnamed"] {
      expect run_command("Good {other}").exit_code == 1
    }
  })
}

test "the shop's policy decides" {
  with_samples(() => {
    write_file("other.json", `{"certifier": "Pennine Halal Board", "accepted_methods": ["x"]}`)
    expect run_command("--policy other.json Good").exit_code == 1
  })
}

test "a bad command line, policy or setting gives 2, and nothing is asked" {
  with_samples(() => {
    since = checkpoint()
    write_file("empty.json", "\{\}")
    for line in [
      "",
      "''",
      "--tray T1",
      "--tray '' Good",
      "Good --tray",
      "--policy none.json Good",
      "--policy empty.json Good",
      "REGISTER_URL=x Good",
      "REGISTER_URL= Good",
      "SUPPLIER_URL= Good",
    ] {
      run = run_command(line)
      expect run.exit_code == 2 and run.stdout == "" and run.stderr != ""
    }

    expect since.outgoing_calls("GET").is_empty()
  })
}

test "today is the day in Britain, where summer time is ahead of UTC" {
  expect day_in_britain(time.parse("2027-06-01T23:30:00Z") else panic("that's a time")).day == 2
  expect day_in_britain(time.parse("2027-01-01T23:30:00Z") else panic("that's a time")).day == 1
}

// ## Changes to the records in demo/weighed/

// Checks a run of both deliveries, in which T3 is always outside the policy. `asked` has each
// question but the one on that suspension, with the labels of the trays that it affects.
fn expect_run(run: CommandResult, t1: Str, t2: Str, asked: [(Str, Str)], exit_code: Int = 1) {
  expect run.exit_code == exit_code
  expect card_of("T1", run).verdict == t1 and card_of("T2", run).verdict == t2
  expect card_of("T3", run).verdict == "OUTSIDE SHOP POLICY"

  found = questions_in(run).map(question => {
    (question.text, ["T1", "T2", "T3"].filter(label => question.affects(label)).join(" "))
  })

  suspension = "Was batch S-11 really produced at site GB-2041 on 10 Dec 2026? The register shows a suspension: 7 Dec 2026 to 11 Dec 2026."
  var expected: List<(Text, Text)> = [(suspension, "T3")]
  for (text, affected) in asked { expected.push((text, affected)) }

  expect found.sorted() == expected.sorted()
}

test "trays whose weights balance are verified, and their cards show the weights" {
  in_the_weighed_demo(() => {
    run = run_command("D-101 D-102")
    expect_run(run, "VERIFIED", "VERIFIED", [])
    expect card_of("T2", run).text.contains("in delivery D-102\nWeight:      10 kg\nChecked: ")
    expect card_of("T2", run).text.contains("Wharfe Abattoir\n    Weight: 20 kg\n    Approval: ")
    expect card_of("T2", run).text
      .contains("\n    Weight: 10 kg\n    From: C-20 (6 kg), C-21 (4 kg)\n")
    expect run_command("D-101 D-102 D-101") == run

    set_field("M-30/sources", `["C-20", "C-21", "C-20"]`)
    expect run_command("D-101 D-102") == run
  })
}

test "without a tolerance, weights are ignored" {
  in_the_demo(() => {
    unweighed = run_command("D-101")
    Peers.replies = demo.weighed_replies()
    set_field(t1_kg, "9999")
    set_field("C-20/used", each(`"lots"`, `[{"batch": "S-10", "kg": 1}]`, `[{"batch": "S-10"}]`))
    expect run_command("D-101") == unweighed and unweighed.exit_code == 0
  })
}

test "a bad tolerance gives 2, and no cards" {
  in_the_weighed_demo(() => {
    tolerance = each("11", "-1", "2.5", `"2"`)
    write_file("policy.json", demo.weighed_policy.replace(": 2", ": {tolerance}"))
    run = run_command("D-101 D-102")
    expect run.exit_code == 2
      and run.stdout == ""
      and run.stderr.contains("weight_tolerance_percent")
  })
}

test "a tray with no usable weight is traced in full, and its weight is asked for" {
  in_the_weighed_demo(() => {
    set_field(t2_kg, each(none, `"10"`, "0", "-1", "9.9995"))
    run = run_command("D-101 D-102")
    asked = "What was the weight of the meat in tray T2 of delivery D-102?"
    expect_run(run, "VERIFIED", "UNVERIFIED", [(asked, "T2")])
    expect card_of("T2", run).text.contains("\nWeight:      not known\n")
    expect card_of("T2", run).text.count("\n  Batch ") == 5
  })
}

test "a batch with no usable weight keeps the rest of its record" {
  in_the_weighed_demo(() => {
    set_field("S-10/kg", `"heavy"`)
    run = run_command("D-101 D-102")
    asked = "What weight of meat did batch S-10 yield?"
    expect_run(run, "UNVERIFIED", "UNVERIFIED", [(asked, "T1 T2")])
    expect run.stdout.count("\nSlaughtered: 14 Dec 2026\n") == 2
  })
}

test "a batch is asked how much it used of the source that has no weight" {
  in_the_weighed_demo(() => {
    entries =
      each("", `, {"batch": "C-21"}`, `, {"batch": "C-21", "kg": 1}, {"batch": "C-21", "kg": 0}`)
    set_field("M-30/used", `[{"batch": "C-20", "kg": 6}` + entries + "]")
    run = run_command("D-101 D-102")
    asked = "What weight of batch C-21 went into batch M-30?"
    expect_run(run, "VERIFIED", "UNVERIFIED", [(asked, "T2")])
    expect card_of("T2", run).text.contains("\n    From: C-20 (6 kg), C-21\n")
  })
}

test "a source that's used but not listed is a gap, and isn't followed" {
  in_the_weighed_demo(() => {
    set_field("M-30/sources", `["C-20"]`)
    set_field("M-30/used/1/kg", each("4", none))
    since = checkpoint()
    run = run_command("D-101 D-102")
    asked = "Did batch C-21 go into batch M-30? Its record says that it was used, but doesn't list it as a source."
    expect_run(run, "VERIFIED", "UNVERIFIED", [(asked, "T2")])
    expect not run.stdout.contains("S-12") and since.outgoing_calls("GET /batches/C-21").is_empty()
    expect card_of("T2", run).text.contains("14 Dec 2026, for the part that could be traced\n")
  })
}

test "an unlisted source is a gap with weights off too, whatever its weight" {
  in_the_weighed_demo(() => {
    set_tolerance(none)
    set_field("M-30/sources", `["C-21"]`)
    set_field(
      "M-30/used",
      each(
        `[{"batch": "C-22", "kg": 6}, {"batch": "C-21", "kg": 4}]`,
        `[{"batch": "C-22"}, {"batch": "C-21"}]`,
      ),
    )
    since = checkpoint()
    run = run_command("--tray T2 D-102")
    expect run.exit_code == 1 and card_of("T2", run).verdict == "UNVERIFIED"
    expect run.stdout.contains("\nSlaughtered: 14 Dec 2026, for the part that could be traced\n")
    expect run.stdout.contains(
      "\n    ! The record says that it used batch C-22, but doesn't list that as a source.\n"
    )
    expect not run.stdout.contains("Weight") and not run.stdout.contains(" kg")
    expect asked_in(run) == [
      "Did batch C-22 go into batch M-30? Its record says that it was used, but doesn't list it as a source.",
    ]
    expect since.outgoing_calls("GET /batches/C-22").is_empty()

    set_field("M-30/used", each(`[{"batch": "C-21", "kg": 4}]`, `"none"`))
    mended = run_command("--tray T2 D-102")
    expect mended.exit_code == 0 and card_of("T2", mended).verdict == "VERIFIED"
  })
}

test "a batch may weigh more than it used by the tolerance, and not a gram more" {
  in_the_weighed_demo(() => {
    set_field("M-30/kg", "10.2")
    expect_run(run_command("D-101 D-102"), "VERIFIED", "VERIFIED", [])

    set_field("M-30/kg", "10.201")
    run = run_command("D-101 D-102")
    asked = "What else went into batch M-30? It weighed 10.201 kg, but used only 10 kg."
    expect_run(run, "VERIFIED", "UNVERIFIED", [(asked, "T2")])
    expect card_of("T2", run).text.contains("! The record shows 10.201 kg made from only 10 kg.\n")
  })
}

test "a source that's left out of both lists shows in the weights" {
  in_the_weighed_demo(() => {
    set_field("M-30/sources", `["C-20"]`)
    set_field("M-30/used/1", none)
    asked = "What else went into batch M-30? It weighed 10 kg, but used only 6 kg."
    expect_run(run_command("D-101 D-102"), "VERIFIED", "UNVERIFIED", [(asked, "T2")])
  })
}

test "more may be taken from a batch than it weighed by the tolerance, and not a gram more" {
  in_the_weighed_demo(() => {
    codes = each("D-101 D-102", "D-102 D-101", "D-101 D-102 D-101")
    set_field(t1_kg, "10.32")
    expect_run(run_command(codes), "VERIFIED", "VERIFIED", [])

    set_field(t1_kg, "10.321")
    run = run_command(codes)
    asked = "Can you check the weights for batch C-20? It weighed 16 kg, but 16.321 kg was taken from it. Of that, tray T1 of delivery D-101 took 10.321 kg, batch M-30 took 6 kg."
    expect_run(run, "UNVERIFIED", "UNVERIFIED", [(asked, "T1 T2")])
    expect run.stdout.count(
      "! The records show that 16.321 kg was taken from this batch's 16 kg.\n"
    ) == 2

    alone = run_command("D-101")
    expect alone.exit_code == 0 and alone.stdout.starts_with(t1_verified)
  })
}

test "a tray that's outside the policy shows too much taken as well" {
  in_the_weighed_demo(() => {
    set_field("D-102/trays/1/kg", "26")
    run = run_command("D-101 D-102")
    asked = "Can you check the weights for batch C-22? It weighed 25 kg, but 26 kg was taken from it. Of that, tray T3 of delivery D-102 took 26 kg."
    expect_run(run, "VERIFIED", "VERIFIED", [(asked, "T3")])
    expect card_of("T3", run).text.contains("! The register shows a suspension: ")
    expect card_of("T3", run).text.contains("26 kg was taken from this batch's 25 kg.\n")
  })
}

test "the weights that are known add up, though another is missing" {
  in_the_weighed_demo(() => {
    set_field(t1_kg, none)
    set_field("M-30/used/0/kg", "17")
    expect_run(run_command("D-101 D-102"), "UNVERIFIED", "UNVERIFIED", [
      ("What was the weight of the meat in tray T1 of delivery D-101?", "T1"),
      (
        "Can you check the weights for batch C-20? It weighed 16 kg, but 17 kg was taken from it. Of that, batch M-30 took 17 kg.",
        "T1 T2",
      ),
    ])
  })
}

test "sums are exact, with a tolerance of 0" {
  in_the_weighed_demo(() => {
    set_tolerance(0)
    set_field("M-30/kg", "0.8")
    of_c_21 = each(
      `{"batch": "C-21", "kg": 0.7}`,
      `{"batch": "C-21", "kg": 0.3}, {"batch": "C-21", "kg": 0.4}`,
    )
    set_field("M-30/used", `[{"batch": "C-20", "kg": 0.1}, ` + of_c_21 + "]")
    set_field(t2_kg, "0.8")
    expect_run(run_command("D-101 D-102"), "VERIFIED", "VERIFIED", [])

    set_field(t2_kg, "0.801")
    asked = "Can you check the weights for batch M-30? It weighed 0.8 kg, but 0.801 kg was taken from it. Of that, tray T2 of delivery D-102 took 0.801 kg."
    expect_run(run_command("D-101 D-102"), "VERIFIED", "UNVERIFIED", [(asked, "T2")])
  })
}

test "if a lookup of a delivery or a batch fails, no tray is verified, and nothing more is asked" {
  in_the_weighed_demo(() => {
    (path, codes) =
      each(("/batches/M-30", "D-101 D-102"), ("/deliveries/D-103", "D-101 D-102 D-103"))
    set_peer_behavior("supplier", Behavior { path, response: :status(each(503, 403)) })
    run = run_command(codes)
    expect_run(run, "UNVERIFIED", "UNVERIFIED", [], exit_code: 3)
    for label in ["T1", "T2", "T3"] { expect card_of(label, run).text.contains(incomplete) }

    set_tolerance(none)
    unweighed = run_command(codes)
    expect unweighed.stdout.starts_with(t1_verified) and not unweighed.stdout.contains(incomplete)
  })
}

test "too much taken is still reported when the totals are incomplete" {
  in_the_weighed_demo(() => {
    set_field(t1_kg, "17")
    set_peer_behavior("supplier", Behavior { path: "/batches/M-30", response: :status(503) })
    asked = "Can you check the weights for batch C-20? It weighed 16 kg, but 17 kg was taken from it. Of that, tray T1 of delivery D-101 took 17 kg."
    expect_run(
      run_command("D-101 D-102"),
      "UNVERIFIED",
      "UNVERIFIED",
      [(asked, "T1")],
      exit_code: 3,
    )
  })
}

test "a missing or unreadable record adds nothing to the totals" {
  in_the_weighed_demo(() => {
    set_field(t1_kg, each("10", "16"))
    set_field("M-30/id", `"M-31"`)
    unreadable =
      "Can you correct the record for batch M-30? We couldn't read it (it's the record for M-31)."
    expect_run(run_command("D-101 D-102"), "VERIFIED", "UNVERIFIED", [(unreadable, "T2")])

    set_peer_behavior("supplier", Behavior { path: "/batches/M-30", response: :status(404) })
    missing = "Can you send the record for batch M-30? Your server doesn't have it."
    expect_run(run_command("D-101 D-102"), "VERIFIED", "UNVERIFIED", [(missing, "T2")])
  })
}

test "a failed lookup in the register leaves the totals complete" {
  in_the_weighed_demo(() => {
    set_field("S-12/site", `"GB-9"`)
    set_peer_behavior("register", Behavior { path: "/sites/GB-9", response: :status(503) })
    run = run_command("D-101 D-102")
    expect_run(run, "VERIFIED", "UNVERIFIED", [], exit_code: 3)
    expect not run.stdout.contains(incomplete)
  })
}

// ## One tray

fn not_found(label: Str) -> Text {
  "provenance: no tray is labelled {label} in the deliveries that were read\n"
}

const about_s_11 = "1. Was batch S-11 really produced at site GB-2041 on 10 Dec 2026? The register shows a suspension: 7 Dec 2026 to 11 Dec 2026."

test "--help has --tray" {
  in_the_shop(() => {
    expect run_command("--help").stdout.contains("\n  --tray LABEL ")
  })
}

test "a verified tray is shown alone, whatever is wrong with the others" {
  in_the_demo(() => {
    if each(false, true) {
      Peers.replies["/batches/C-22"] = FakeResponse { status: 503 }
    }

    run = run_command("--tray T1 D-101 D-102")
    expect run == run_command("D-101") and run.exit_code == 0
  })
}

test "only the shown tray's questions are asked, numbered from 1" {
  in_the_demo(() => {
    shoulder = run_command("--tray T3 D-101 D-102")
    expect openings_in(shoulder) == ["== Tray T3: Mutton shoulder ==\nOUTSIDE SHOP POLICY: "]
    expect question_lines(shoulder) == [about_s_11, "   Affects tray T3 of delivery D-102."]

    mince = run_command("--tray T2 D-101 D-102")
    expect openings_in(mince) == ["== Tray T2: Lamb mince ==\nUNVERIFIED: "]
    expect question_lines(mince) == [
      "1. Can you send the record for batch C-21? Your server doesn't have it.",
      "   Affects tray T2 of delivery D-102.",
      "2. Which approval covered the mixing of batch M-30 at site GB-4417 on 17 Dec 2026? The register shows none.",
      "   Affects tray T2 of delivery D-102.",
    ]
    expect shoulder.exit_code == 1 and mince.exit_code == 1
  })
}

test "the last --tray counts" {
  in_the_demo(() => {
    expect run_command("--tray T2 --tray T3 D-101 D-102") == run_command("--tray T3 D-101 D-102")
  })
}

test "a gap or an outage that two trays share is reported for just the one that's shown" {
  in_the_demo(() => {
    set_peer_behavior("supplier", Behavior { path: "/batches/S-10", response: :status(404) })
    gap = run_command("--tray T1 D-101 D-102")
    expect gap.exit_code == 1 and openings_in(gap) == [t1_unverified]
    expect question_lines(gap)
      == ["1. Can you send the record for batch S-10? Your server doesn't have it.", affects_t1]
    expect not "{gap.stdout}{gap.stderr}".contains("T2")

    set_peer_behavior("supplier", Behavior { path: "/batches/S-10", response: :status(503) })
    outage = run_command("--tray T1 D-101 D-102")
    expect outage.exit_code == 3 and openings_in(outage) == [t1_unverified]
    expect question_lines(outage).is_empty()
  })
}

test "each tray with the label gets its card, in the order of the codes" {
  in_the_demo(() => {
    set_field("D-102/trays/1/label", `"T1"`)
    run = run_command("--tray T1 D-102 D-101 D-102")
    expect openings_in(run)
      == ["== Tray T1: Mutton shoulder ==\nOUTSIDE SHOP POLICY: ", t1_verified]
    expect question_lines(run) == [about_s_11, "   Affects tray T1 of delivery D-102."]
    expect run.exit_code == 1
  })
}

test "a label that no tray has exactly is named, and gives 2" {
  in_the_demo(() => {
    label = each("T9", "t1", "T", "T11")
    expect run_command("--tray {label} D-101 D-102")
      == CommandResult { exit_code: 2, stderr: not_found(label) }
  })
}

test "a delivery that wasn't read keeps its card, since the tray may be in it" {
  in_the_demo(() => {
    path = "/deliveries/D-999"
    Peers.replies[path] = Peers.reply_to("/deliveries/D-101")
    (behavior, exit_code, asked) = each(
      (
        Behavior { path, response: :status(404) },
        1,
        "1. Can you send the record for delivery D-999? Your server doesn't have it.",
      ),
      (
        Behavior { path },
        1,
        "1. Can you correct the record for delivery D-999? We couldn't read it (it's the record for D-101).",
      ),
      (Behavior { path, response: :status(503) }, 3, ""),
    )
    set_peer_behavior("supplier", behavior)
    d_999 = "== Delivery D-999 ==\nUNVERIFIED: "

    hit = run_command("--tray T1 D-101 D-999")
    expect openings_in(hit) == [t1_verified, d_999] and hit.stderr == ""

    miss = run_command("--tray T9 D-101 D-999")
    expect openings_in(miss) == [d_999] and miss.stderr == not_found("T9")

    for run in [hit, miss] {
      expect run.exit_code == exit_code and question_lines(run).join("\n") == asked
    }
  })
}

test "a delivery whose code can't be looked up keeps its card too" {
  in_the_demo(() => {
    expect run_command("--tray T1 ..")
      == CommandResult { ..run_command(".."), stderr: not_found("T1") }
  })
}

test "a delivery with no trays gets no card when we're looking for one tray" {
  in_the_demo(() => {
    set_field("D-102/trays", "[]")
    run = run_command("--tray T1 D-101 D-102")
    expect run == run_command("D-101") and run.exit_code == 0
    expect run_command("--tray T1 D-102") == CommandResult { exit_code: 2, stderr: not_found("T1") }
  })
}

test "one tray is shown with its weight" {
  in_the_weighed_demo(() => {
    run = run_command("--tray T1 D-101")
    expect run == run_command("D-101") and run.exit_code == 0
    expect openings_in(run) == [t1_verified] and run.stdout.contains("\nWeight:      10 kg\n")
  })
}

test "what the trays that aren't shown took from a batch still counts, and so do their batches" {
  (codes, kg, taken, other) = each(
    ("D-101 D-103", "10", "17.5", "tray T4 of delivery D-103 took 7.5"),
    ("D-101 D-102", "11", "17", "batch M-30 took 6"),
  )
  in_the_weighed_demo(() => {
    set_field(t1_kg, kg)
    run = run_command("--tray T1 {codes}")
    expect run.exit_code == 1 and openings_in(run) == [t1_unverified]
    expect question_lines(run) == [
      "1. Can you check the weights for batch C-20? It weighed 16 kg, but {taken} kg was taken from it. Of that, tray T1 of delivery D-101 took {kg} kg, {other} kg.",
      affects_t1,
    ]
  })
}

test "incomplete totals give 3, though the lookup that failed was behind a tray that isn't shown" {
  in_the_weighed_demo(() => {
    set_peer_behavior("supplier", Behavior { path: "/batches/M-30", response: :status(503) })
    run = run_command("--tray T1 D-101 D-102")
    expect openings_in(run) == [t1_unverified] and run.stdout.contains(incomplete)
    expect run.exit_code == 3 and question_lines(run).is_empty()
  })
}

test "a failed lookup of a batch that's on no card is explained on standard error" {
  in_the_weighed_demo(() => {
    Peers.replies["/batches/S-11"] = FakeResponse { status: 503 }
    m_30 = "provenance: batch M-30: This batch couldn't be looked up: the supplier's server refused access (status 403). Check SUPPLIER_TOKEN.\n"
    s_11 =
      "provenance: batch S-11: This batch couldn't be looked up (status 503). Try again later.\n"
    set_peer_behavior("supplier", Behavior { path: "/batches/M-30", response: :status(403) })
    whole = run_command("D-101 D-102")
    expect whole.exit_code == 3 and whole.stderr == ""

    t1 = run_command("--tray T1 D-101 D-102")
    expect t1.exit_code == 3 and whole.stdout.starts_with(t1.stdout)
    expect openings_in(t1) == [t1_unverified] and t1.stdout.contains(incomplete)
    expect t1.stderr == m_30 + s_11

    t2 = run_command("--tray T2 D-101 D-102")
    expect t2.exit_code == 3 and t2.stderr == s_11
  })
}

test "the other trays' batches and sites aren't looked up" {
  (label, expected) = each(
    ("T1", "C-20 D-101 D-102 GB-2041 GB-4417 S-10"),
    ("T2", "C-20 C-21 D-101 D-102 GB-2041 GB-4417 M-30 S-10"),
    ("T9", "D-101 D-102"),
    ("t1", "D-101 D-102"),
    ("T", "D-101 D-102"),
  )
  in_the_demo(() => {
    since = checkpoint()
    _ = run_command("--tray {label} D-101 D-102")
    expect looked_up(since) == expected
  })
}

test "the other trays' batches are looked up just for a tray's totals, and their sites never are" {
  (label, is_weighed, expected) = each(
    ("T1", true, "C-20 C-21 C-22 D-101 D-102 GB-2041 GB-4417 M-30 S-10 S-11 S-12"),
    ("T1", false, "C-20 D-101 D-102 GB-2041 GB-4417 S-10"),
    ("T9", true, "D-101 D-102"),
  )
  in_the_weighed_demo(() => {
    set_field("M-30/site", `"GB-9"`)
    if not is_weighed { set_tolerance(none) }
    since = checkpoint()
    _ = run_command("--tray {label} D-101 D-102")
    expect looked_up(since) == expected
  })
}

// ## The whole command against a model

// Runs the command on a delivery that has a tray of each of these parts.
fn expect_model(trays: Set<Part>, flawed: Flaws, is_postdated: Bool = false) {
  Peers.replies = flawed_replies(flawed)
  serve_delivery(delivery("D", trays.keys().map(part => ("Lamb", part.name))))
  if is_postdated { set_field("D/date", `"2062-01-15"`) }
  in_the_shop(() => {
    run = run_command("D")
    cards = cards_in(run)
    asked = question_lines(run).join("\n")
    var seen = Map<Part, Flaw>()
    for part in trays {
      behind = flaws_behind(part, flawed)
      expect openings_in(run)
        .has("== Tray D-{part.name}: Lamb ==\n{verdict_for(behind, is_postdated)}: ")
      expect asked.contains("tray D-{part.name} ")
        == (is_postdated or behind.any((_, flaw) => flaw.outcome is not :outage))
      for other, flaw in behind { seen[other] = flaw }
    }

    for part in Part.all {
      is_named = ["batch ", "site of-"].any(kind => asked.contains("{kind}{part.name}"))
      expect is_named == (seen.get(part) is some(flaw) and flaw.outcome is not :outage)
    }

    expect cards.size == trays.size
    expect cards.sum(card => card.text.count("date is in the future"))
      == if is_postdated { trays.size } else { 0 }
    expect asked.count("is in the future") == if is_postdated { 1 } else { 0 }
    expect run.exit_code == exit_code_for(seen, is_postdated)
    expect not passes_judgement(run.stdout.replace(shop_policy().certifier, ""), "")
  })
}

test "any one flaw has the effect that the model says" {
  expect_model(Set.of(Part.all), Map.of_pairs([(each(Part.all), each(Flaw.all))]))
}

test "several flaws have the effect that the model says" (
  first: Part,
  others: List<Part>,
  flawed: Flaws,
) {
  expect_model(Set.of([first] + others), flawed, is_postdated: each(false, true))
}

// ## Weights against a model

fn expect_weighed(changes: [Change], flawed: Flaws, percent: policy.Tolerance) {
  weighed = scales_after(changes)
  Peers.replies = weighed.replies(flawed)
  is_short = weighed.trays.any(tray => {
    flaws_behind(tray.part, flawed).any((_, flaw) => flaw is :supplier_down | :sign_in_page)
  })

  in_the_shop(() => {
    off = run_command("early late")
    set_tolerance(percent)
    on = run_command("early late")
    reordered = run_command("late early late")

    var all_gaps = Set<Text>(), all_unlisted = Set<Text>()
    for at, tray in weighed.trays {
      label = "{at}"
      gaps = weighed.gaps_behind(at, flawed, percent)
      all_gaps.extend(gaps)

      unlisted = weighed.unlisted_behind(at, flawed)
      all_unlisted.add_all(unlisted)
      expect card_of(label, off).text.count("but doesn't list that as a source") == unlisted.size

      by_flaws = verdict_for(flaws_behind(tray.part, flawed), false)
      before = if by_flaws == "VERIFIED" and not unlisted.is_empty() {
        "UNVERIFIED"
      } else {
        by_flaws
      }

      is_held_back = before == "VERIFIED" and (is_short or not gaps.is_empty())
      expect card_of(label, off).verdict == before
      expect card_of(label, on).verdict == if is_held_back { "UNVERIFIED" } else { before }
      expect card_of(label, reordered) == card_of(label, on)
      expect card_of(label, on).text.count(" ! ")
        == card_of(label, off).text.count(" ! ") + gaps.size + if is_short { 1 } else { 0 }
    }

    expect asked_in(on).size == asked_in(off).size + all_gaps.size
    for gap in all_gaps { expect asked_in(on).any(asked => asked.starts_with(gap)) }
    for gap in all_unlisted {
      for run in [off, on] {
        expect asked_in(run).count(asked => asked.starts_with(gap)) == 1
      }
    }

    expect on.exit_code
      == if off.exit_code == 0 and not all_gaps.is_empty() { 1 } else { off.exit_code }
  })
}

test "a few changes to the weights have the effect that the model says" (
  first: Change,
  second: Change?,
  percent: policy.Tolerance,
) {
  expect_weighed(if second is some(change) { [first, change] } else { [first] }, Map(), percent)
}

test "weights and other flaws together have the effect that the model says" (
  changes: List<Change>,
  flawed: Flaws,
  percent: policy.Tolerance,
) {
  expect_weighed(changes, flawed, percent)
}

test "with weights that balance, any one flaw has the effect that the model says" {
  expect_weighed([], Map.of_pairs([(each(Part.all), each(Flaw.all))]), 0)
}

// ## One tray against the whole run

// Each failed lookup of a batch that's on a card, put as it would be on standard error.
fn failures_on_cards(run: CommandResult) -> Set<Text> {
  var failures = Set<Text>()
  lines = run.stdout.lines()
  for at, line in lines {
    reason = line.strip_prefix("    ! ") else continue
    if reason.starts_with("This batch couldn't be looked up") {
      id = lines[at - 1].strip_prefix("  Batch ") else panic("the reason follows its batch")
      failures.add("provenance: batch {id}: {reason}")
    }
  }

  failures
}

// The tray has the same card and questions as in a run without --tray, and the exit code goes by
// that card. With weights on, the same batches are looked up, and no failure goes unexplained or is
// explained twice.
fn expect_same_alone(label: Str, codes: Str) {
  whole = run_command(codes)
  alone = run_command("--tray {label} {codes}")
  shown = card_of(label, alone)
  expect cards_in(alone).size == 1 and whole.stderr == ""
  expect shown == card_of(label, whole)

  if shown.text.contains("\nWeight: ") {
    on_stderr = alone.stderr.lines().map(line => Text(line))
    expect (failures_on_cards(alone).keys() + on_stderr).sorted()
      == failures_on_cards(whole).keys().sorted()
  } else {
    expect alone.stderr == ""
  }

  expected = questions_in(whole).filter(question => question.affects(label))
  expect asked_in(alone).sorted() == expected.map(question => question.text).sorted()
  for question in questions_in(alone) {
    expect question.affects(label) and question.trays.size == 1
  }

  reports_failure = ["couldn't be looked up", "The register's entry for site"].any(
    words => shown.text.contains(words)
  )
  is_verified = shown.verdict == "VERIFIED"
  expect alone.exit_code == if is_verified { 0 } else if reports_failure { 3 } else { 1 }
}

test "a tray reads the same alone, wherever one flaw is" {
  Peers.replies = scales_after([]).replies(Map.of_pairs([(each(Part.all), each(Flaw.all))]))
  in_the_shop(() => {
    set_tolerance(each(none, 0))
    for label in ["0", "1"] { expect_same_alone(label, "early late") }
  })
}

test "a tray reads the same alone, whatever the weights and the flaws" (
  changes: List<Change>,
  flawed: Flaws,
  percent: policy.Tolerance?,
  pick: Size,
) {
  weighed = scales_after(changes)
  Peers.replies = weighed.replies(flawed)
  in_the_shop(() => {
    set_tolerance(percent)
    expect_same_alone("{pick % weighed.trays.size}", "early late")
  })
}

test "a failed lookup behind another tray gets one line, whatever the batch's code" (id: Code) {
  lost = Code("Lost {id}")
  Peers.replies["/batches/{lost}"] = FakeResponse { status: 503 }
  trays = [Tray { label: "T1", product: "Chops", batch: "C" }]
  other = Tray { label: "T2", product: "Mince", batch: lost }
  serve_delivery(Delivery { ..delivery("D", []), trays: trays + [other] })
  with_samples(() => {
    set_tolerance(0)
    expect_same_alone("T1", "D")
  })
}
