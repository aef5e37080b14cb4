// The checks on what each batch used, made and gave, on changes to the records in demo/weighed/.
import server/scenarios {
  Behavior, CommandResult, Peers, checkpoint, run_command, set_peer_behavior, write_file,
}
import ./support/demo { in_the_demo, in_the_weighed_demo, t1_kg, t1_verified, t2_kg }
import ./support/printout { asked_in, card_of, incomplete, questions_in }
import ./support/servers { Servers, set_field }
import ./support/shop { set_tolerance }

with scenarios, Peers = Servers {}

// Checks a run of both deliveries, in which T3 is always outside the policy. `asked` has each
// question but the one on that suspension, with the labels of the trays that it affects.
fn expect_run(run: CommandResult, t1: Str, t2: Str, asked: [(Str, Str)], exit_code: Int = 1) {
  expect run.exit_code == exit_code
  expect card_of("T1", run).verdict == t1 and card_of("T2", run).verdict == t2
  expect card_of("T3", run).verdict == "OUTSIDE SHOP POLICY"

  found = questions_in(run).map(question => {
    (question.text, ["T1", "T2", "T3"].filter(label => question.affects(label)).join(" "))
  })

  suspension = "Was batch S-11 really produced at site GB-2041 on 10 Dec 2026? The register shows a suspension: 7 Dec 2026 to 11 Dec 2026."
  var expected: List<(Text, Text)> = [(suspension, "T3")]
  for (text, affected) in asked { expected.push((text, affected)) }

  expect found.sorted() == expected.sorted()
}

// ## Turning weights on

test "trays whose weights balance are verified, and their cards show the weights" {
  in_the_weighed_demo(() => {
    run = run_command("D-101 D-102")
    expect_run(run, "VERIFIED", "VERIFIED", [])
    expect card_of("T2", run).text.contains("in delivery D-102\nWeight:      10 kg\nChecked: ")
    expect card_of("T2", run).text.contains("Wharfe Abattoir\n    Weight: 20 kg\n    Approval: ")
    expect card_of("T2", run).text
      .contains("\n    Weight: 10 kg\n    From: C-20 (6 kg), C-21 (4 kg)\n")
    expect run_command("D-101 D-102 D-101") == run

    set_field("M-30/sources", `["C-20", "C-21", "C-20"]`)
    expect run_command("D-101 D-102") == run
  })
}

test "without a tolerance, weights are ignored" {
  in_the_demo(() => {
    unweighed = run_command("D-101")
    Peers.replies = demo.weighed_replies()
    set_field(t1_kg, "9999")
    set_field("C-20/used", each(`"lots"`, `[{"batch": "S-10", "kg": 1}]`, `[{"batch": "S-10"}]`))
    expect run_command("D-101") == unweighed and unweighed.exit_code == 0
  })
}

test "a source that's listed twice is shown twice, unless weights are on" {
  in_the_weighed_demo(() => {
    set_field("M-30/sources", `["C-20", "C-21", "C-20"]`)
    expect run_command("--tray T2 D-102").stdout.contains("\n    From: C-20 (6 kg), C-21 (4 kg)\n")

    set_tolerance(none)
    run = run_command("--tray T2 D-102")
    card = card_of("T2", run)
    expect run.exit_code == 0 and card.verdict == "VERIFIED"
    expect card.text.count("\n  Batch ") == 5
      and card.text.contains("\n    From: C-20, C-21, C-20\n")
  })
}

test "a bad tolerance gives 2, and no cards" {
  in_the_weighed_demo(() => {
    tolerance = each("11", "-1", "2.5", `"2"`)
    write_file("policy.json", demo.weighed_policy.replace(": 2", ": {tolerance}"))
    run = run_command("D-101 D-102")
    expect run.exit_code == 2
      and run.stdout == ""
      and run.stderr.contains("weight_tolerance_percent")
  })
}

// ## Missing weights

test "a tray with no usable weight is traced in full, and its weight is asked for" {
  in_the_weighed_demo(() => {
    set_field(t2_kg, each(none, `"10"`, "0", "-1", "9.9995"))
    run = run_command("D-101 D-102")
    asked = "What was the weight of the meat in tray T2 of delivery D-102?"
    expect_run(run, "VERIFIED", "UNVERIFIED", [(asked, "T2")])
    expect card_of("T2", run).text.contains("\nWeight:      not known\n")
    expect card_of("T2", run).text.count("\n  Batch ") == 5
  })
}

test "a batch with no usable weight keeps the rest of its record" {
  in_the_weighed_demo(() => {
    set_field("S-10/kg", `"heavy"`)
    run = run_command("D-101 D-102")
    asked = "What weight of meat did batch S-10 yield?"
    expect_run(run, "UNVERIFIED", "UNVERIFIED", [(asked, "T1 T2")])
    expect run.stdout.count("\nSlaughtered: 14 Dec 2026\n") == 2
  })
}

test "a batch is asked how much it used of the source that has no weight" {
  in_the_weighed_demo(() => {
    entries =
      each("", `, {"batch": "C-21"}`, `, {"batch": "C-21", "kg": 1}, {"batch": "C-21", "kg": 0}`)
    set_field("M-30/used", `[{"batch": "C-20", "kg": 6}` + entries + "]")
    run = run_command("D-101 D-102")
    asked = "What weight of batch C-21 went into batch M-30?"
    expect_run(run, "VERIFIED", "UNVERIFIED", [(asked, "T2")])
    expect card_of("T2", run).text.contains("\n    From: C-20 (6 kg), C-21\n")
  })
}

// ## Unlisted sources

test "a source that's used but not listed is a gap, and isn't followed" {
  in_the_weighed_demo(() => {
    set_field("M-30/sources", `["C-20"]`)
    set_field("M-30/used/1/kg", each("4", none))
    since = checkpoint()
    run = run_command("D-101 D-102")
    asked = "Did batch C-21 go into batch M-30? Its record says that it was used, but doesn't list it as a source."
    expect_run(run, "VERIFIED", "UNVERIFIED", [(asked, "T2")])
    expect not run.stdout.contains("S-12") and since.outgoing_calls("GET /batches/C-21").is_empty()
    expect card_of("T2", run).text.contains("14 Dec 2026, for the part that could be traced\n")
  })
}

test "an unlisted source is a gap with weights off too, whatever its weight" {
  in_the_weighed_demo(() => {
    set_tolerance(none)
    set_field("M-30/sources", `["C-21"]`)
    set_field(
      "M-30/used",
      each(
        `[{"batch": "C-22", "kg": 6}, {"batch": "C-21", "kg": 4}]`,
        `[{"batch": "C-22"}, {"batch": "C-21"}]`,
      ),
    )
    since = checkpoint()
    run = run_command("--tray T2 D-102")
    expect run.exit_code == 1 and card_of("T2", run).verdict == "UNVERIFIED"
    expect run.stdout.contains("\nSlaughtered: 14 Dec 2026, for the part that could be traced\n")
    expect run.stdout.contains(
      "\n    ! The record says that it used batch C-22, but doesn't list that as a source.\n"
    )
    expect not run.stdout.contains("Weight") and not run.stdout.contains(" kg")
    expect asked_in(run) == [
      "Did batch C-22 go into batch M-30? Its record says that it was used, but doesn't list it as a source.",
    ]
    expect since.outgoing_calls("GET /batches/C-22").is_empty()

    set_field("M-30/used", each(`[{"batch": "C-21", "kg": 4}]`, `"none"`))
    mended = run_command("--tray T2 D-102")
    expect mended.exit_code == 0 and card_of("T2", mended).verdict == "VERIFIED"
  })
}

test "an unlisted source comes after a batch's missing weights, and before too much taken" {
  in_the_weighed_demo(() => {
    set_field("M-30/site", `"GB-9"`)
    set_field("M-30/method", `"stunned"`)
    set_field("M-30/kg", "9")
    set_field("M-30/used", `[{"batch": "C-22", "kg": 6}, {"batch": "C-21", "kg": 4}]`)
    run = run_command("--tray T2 D-102")
    expect run.exit_code == 1 and card_of("T2", run).verdict == "UNVERIFIED"
    under_m_30 = """
          Method stated by the supplier: stunned
          ! The record gives the slaughter method as stunned, which the shop doesn't accept.
          ! The register has no entry for site GB-9.
          ! The record has no usable weight for what it used of C-20.
          ! The record says that it used batch C-22, but doesn't list that as a source.
          ! The records show that 10 kg was taken from this batch's 9 kg.
      """
    expect card_of("T2", run).text.ends_with("{under_m_30}\n")
    expect asked_in(run) == [
      "How were the animals in batch M-30 slaughtered? Its record says stunned, which we don't accept.",
      "Is site GB-9 in our certifier's register under another code? We found no entry for it.",
      "What weight of batch C-20 went into batch M-30?",
      "Did batch C-22 go into batch M-30? Its record says that it was used, but doesn't list it as a source.",
      "Can you check the weights for batch M-30? It weighed 9 kg, but 10 kg was taken from it. Of that, tray T2 of delivery D-102 took 10 kg.",
    ]
  })
}

// ## Too much made or taken

test "a batch may weigh more than it used by the tolerance, and not a gram more" {
  in_the_weighed_demo(() => {
    set_field("M-30/kg", "10.2")
    expect_run(run_command("D-101 D-102"), "VERIFIED", "VERIFIED", [])

    set_field("M-30/kg", "10.201")
    run = run_command("D-101 D-102")
    asked = "What else went into batch M-30? It weighed 10.201 kg, but used only 10 kg."
    expect_run(run, "VERIFIED", "UNVERIFIED", [(asked, "T2")])
    expect card_of("T2", run).text.contains("! The record shows 10.201 kg made from only 10 kg.\n")
  })
}

test "a source that's left out of both lists shows in the weights" {
  in_the_weighed_demo(() => {
    set_field("M-30/sources", `["C-20"]`)
    set_field("M-30/used/1", none)
    asked = "What else went into batch M-30? It weighed 10 kg, but used only 6 kg."
    expect_run(run_command("D-101 D-102"), "VERIFIED", "UNVERIFIED", [(asked, "T2")])
  })
}

test "more may be taken from a batch than it weighed by the tolerance, and not a gram more" {
  in_the_weighed_demo(() => {
    codes = each("D-101 D-102", "D-102 D-101", "D-101 D-102 D-101")
    set_field(t1_kg, "10.32")
    expect_run(run_command(codes), "VERIFIED", "VERIFIED", [])

    set_field(t1_kg, "10.321")
    run = run_command(codes)
    asked = "Can you check the weights for batch C-20? It weighed 16 kg, but 16.321 kg was taken from it. Of that, tray T1 of delivery D-101 took 10.321 kg, batch M-30 took 6 kg."
    expect_run(run, "UNVERIFIED", "UNVERIFIED", [(asked, "T1 T2")])
    expect run.stdout.count(
      "! The records show that 16.321 kg was taken from this batch's 16 kg.\n"
    ) == 2

    alone = run_command("D-101")
    expect alone.exit_code == 0 and alone.stdout.starts_with(t1_verified)
  })
}

test "a tray that's outside the policy shows too much taken as well" {
  in_the_weighed_demo(() => {
    set_field("D-102/trays/1/kg", "26")
    run = run_command("D-101 D-102")
    asked = "Can you check the weights for batch C-22? It weighed 25 kg, but 26 kg was taken from it. Of that, tray T3 of delivery D-102 took 26 kg."
    expect_run(run, "VERIFIED", "VERIFIED", [(asked, "T3")])
    expect card_of("T3", run).text.contains("! The register shows a suspension: ")
    expect card_of("T3", run).text.contains("26 kg was taken from this batch's 25 kg.\n")
  })
}

test "the weights that are known add up, though another is missing" {
  in_the_weighed_demo(() => {
    set_field(t1_kg, none)
    set_field("M-30/used/0/kg", "17")
    expect_run(run_command("D-101 D-102"), "UNVERIFIED", "UNVERIFIED", [
      ("What was the weight of the meat in tray T1 of delivery D-101?", "T1"),
      (
        "Can you check the weights for batch C-20? It weighed 16 kg, but 17 kg was taken from it. Of that, batch M-30 took 17 kg.",
        "T1 T2",
      ),
    ])
  })
}

test "sums are exact, with a tolerance of 0" {
  in_the_weighed_demo(() => {
    set_tolerance(0)
    set_field("M-30/kg", "0.8")
    of_c_21 = each(
      `{"batch": "C-21", "kg": 0.7}`,
      `{"batch": "C-21", "kg": 0.3}, {"batch": "C-21", "kg": 0.4}`,
    )
    set_field("M-30/used", `[{"batch": "C-20", "kg": 0.1}, ` + of_c_21 + "]")
    set_field(t2_kg, "0.8")
    expect_run(run_command("D-101 D-102"), "VERIFIED", "VERIFIED", [])

    set_field(t2_kg, "0.801")
    asked = "Can you check the weights for batch M-30? It weighed 0.8 kg, but 0.801 kg was taken from it. Of that, tray T2 of delivery D-102 took 0.801 kg."
    expect_run(run_command("D-101 D-102"), "VERIFIED", "UNVERIFIED", [(asked, "T2")])
  })
}

// ## Incomplete totals

test "if a lookup of a delivery or a batch fails, no tray is verified, and nothing more is asked" {
  in_the_weighed_demo(() => {
    (path, codes) =
      each(("/batches/M-30", "D-101 D-102"), ("/deliveries/D-103", "D-101 D-102 D-103"))
    set_peer_behavior("supplier", Behavior { path, response: :status(each(503, 403)) })
    run = run_command(codes)
    expect_run(run, "UNVERIFIED", "UNVERIFIED", [], exit_code: 3)
    for label in ["T1", "T2", "T3"] { expect card_of(label, run).text.contains(incomplete) }

    set_tolerance(none)
    unweighed = run_command(codes)
    expect unweighed.stdout.starts_with(t1_verified) and not unweighed.stdout.contains(incomplete)
  })
}

test "too much taken is still reported when the totals are incomplete" {
  in_the_weighed_demo(() => {
    set_field(t1_kg, "17")
    set_peer_behavior("supplier", Behavior { path: "/batches/M-30", response: :status(503) })
    asked = "Can you check the weights for batch C-20? It weighed 16 kg, but 17 kg was taken from it. Of that, tray T1 of delivery D-101 took 17 kg."
    expect_run(
      run_command("D-101 D-102"),
      "UNVERIFIED",
      "UNVERIFIED",
      [(asked, "T1")],
      exit_code: 3,
    )
  })
}

test "a missing or unreadable record adds nothing to the totals" {
  in_the_weighed_demo(() => {
    set_field(t1_kg, each("10", "16"))
    set_field("M-30/id", `"M-31"`)
    unreadable =
      "Can you correct the record for batch M-30? We couldn't read it (it's the record for M-31)."
    expect_run(run_command("D-101 D-102"), "VERIFIED", "UNVERIFIED", [(unreadable, "T2")])

    set_peer_behavior("supplier", Behavior { path: "/batches/M-30", response: :status(404) })
    missing = "Can you send the record for batch M-30? Your server doesn't have it."
    expect_run(run_command("D-101 D-102"), "VERIFIED", "UNVERIFIED", [(missing, "T2")])
  })
}

test "a failed lookup in the register leaves the totals complete" {
  in_the_weighed_demo(() => {
    set_field("S-12/site", `"GB-9"`)
    set_peer_behavior("register", Behavior { path: "/sites/GB-9", response: :status(503) })
    run = run_command("D-101 D-102")
    expect_run(run, "VERIFIED", "UNVERIFIED", [], exit_code: 3)
    expect not run.stdout.contains(incomplete)
  })
}
