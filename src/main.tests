// These tests run the real main against a fake supplier and a fake register.
import server/scenarios { CommandResult, FakeResponse, Peers, checkpoint, run_command, write_file }
import ./records { Batch, Code, Delivery, Tray }
import ./samples { passes_judgement, shop_policy }
import ./scenes/support/flaws {
  Flaw, Flaws, Part, exit_code_for, flawed_replies, flaws_behind, verdict_for,
}
import ./scenes/support/printout {
  asked_in, card_of, cards_in, openings_in, question_lines, questions_in,
}
import ./scenes/support/scales { Change, scales_after }
import ./scenes/support/servers { Servers, serve_delivery, set_field }
import ./scenes/support/shop { delivery, in_the_shop, set_tolerance, with_samples }

with scenarios, Peers = Servers {}

test "the exit code is 0 only if every delivery is verified" {
  with_samples(() => {
    expect run_command("Good").exit_code == 0
    for other in ["Gap", "Bad", "Loop", "Empty", "Unknown", "Early", "Unnamed"] {
      expect run_command("Good {other}").exit_code == 1
    }
  })
}

test "the shop's policy decides" {
  with_samples(() => {
    write_file("other.json", `{"certifier": "Pennine Halal Board", "accepted_methods": ["x"]}`)
    expect run_command("--policy other.json Good").exit_code == 1
  })
}

test "a bad command line, policy or setting gives 2, and nothing is asked" {
  with_samples(() => {
    since = checkpoint()
    write_file("empty.json", "\{\}")
    for line in [
      "",
      "''",
      "--tray T1",
      "--tray '' Good",
      "Good --tray",
      "--policy none.json Good",
      "--policy empty.json Good",
      "REGISTER_URL=x Good",
      "REGISTER_URL= Good",
      "SUPPLIER_URL= Good",
    ] {
      run = run_command(line)
      expect run.exit_code == 2 and run.stdout == "" and run.stderr != ""
    }

    expect since.outgoing_calls("GET").is_empty()
  })
}

test "today is the day in Britain, where summer time is ahead of UTC" {
  expect day_in_britain(time.parse("2027-06-01T23:30:00Z") else panic("that's a time")).day == 2
  expect day_in_britain(time.parse("2027-01-01T23:30:00Z") else panic("that's a time")).day == 1
}

// ## One tray

test "--help has --tray" {
  in_the_shop(() => {
    expect run_command("--help").stdout.contains("\n  --tray LABEL ")
  })
}

// ## The whole command against a model

// Runs the command on a delivery that has a tray of each of these parts.
fn expect_model(trays: Set<Part>, flawed: Flaws, is_postdated: Bool = false) {
  Peers.replies = flawed_replies(flawed)
  serve_delivery(delivery("D", trays.keys().map(part => ("Lamb", part.name))))
  if is_postdated { set_field("D/date", `"2062-01-15"`) }
  in_the_shop(() => {
    run = run_command("D")
    cards = cards_in(run)
    asked = question_lines(run).join("\n")
    var seen = Map<Part, Flaw>()
    for part in trays {
      behind = flaws_behind(part, flawed)
      expect openings_in(run)
        .has("== Tray D-{part.name}: Lamb ==\n{verdict_for(behind, is_postdated)}: ")
      expect asked.contains("tray D-{part.name} ")
        == (is_postdated or behind.any((_, flaw) => flaw.outcome is not :outage))
      for other, flaw in behind { seen[other] = flaw }
    }

    for part in Part.all {
      is_named = ["batch ", "site of-"].any(kind => asked.contains("{kind}{part.name}"))
      expect is_named == (seen.get(part) is some(flaw) and flaw.outcome is not :outage)
    }

    expect cards.size == trays.size
    expect cards.sum(card => card.text.count("date is in the future"))
      == if is_postdated { trays.size } else { 0 }
    expect asked.count("is in the future") == if is_postdated { 1 } else { 0 }
    expect run.exit_code == exit_code_for(seen, is_postdated)
    expect not passes_judgement(run.stdout.replace(shop_policy().certifier, ""), "")
  })
}

test "any one flaw has the effect that the model says" {
  expect_model(Set.of(Part.all), Map.of_pairs([(each(Part.all), each(Flaw.all))]))
}

test "several flaws have the effect that the model says" (
  first: Part,
  others: List<Part>,
  flawed: Flaws,
) {
  expect_model(Set.of([first] + others), flawed, is_postdated: each(false, true))
}

// ## Weights against a model

fn expect_weighed(changes: [Change], flawed: Flaws, percent: policy.Tolerance) {
  weighed = scales_after(changes)
  Peers.replies = weighed.replies(flawed)
  is_short = weighed.trays.any(tray => {
    flaws_behind(tray.part, flawed).any((_, flaw) => flaw is :supplier_down | :sign_in_page)
  })

  in_the_shop(() => {
    off = run_command("early late")
    set_tolerance(percent)
    on = run_command("early late")
    reordered = run_command("late early late")

    var all_gaps = Set<Text>(), all_unlisted = Set<Text>()
    for at, tray in weighed.trays {
      label = "{at}"
      gaps = weighed.gaps_behind(at, flawed, percent)
      all_gaps.extend(gaps)

      unlisted = weighed.unlisted_behind(at, flawed)
      all_unlisted.add_all(unlisted)
      expect card_of(label, off).text.count("but doesn't list that as a source") == unlisted.size

      by_flaws = verdict_for(flaws_behind(tray.part, flawed), false)
      before = if by_flaws == "VERIFIED" and not unlisted.is_empty() {
        "UNVERIFIED"
      } else {
        by_flaws
      }

      is_held_back = before == "VERIFIED" and (is_short or not gaps.is_empty())
      expect card_of(label, off).verdict == before
      expect card_of(label, on).verdict == if is_held_back { "UNVERIFIED" } else { before }
      expect card_of(label, reordered) == card_of(label, on)
      expect card_of(label, on).text.count(" ! ")
        == card_of(label, off).text.count(" ! ") + gaps.size + if is_short { 1 } else { 0 }
    }

    expect asked_in(on).size == asked_in(off).size + all_gaps.size
    for gap in all_gaps { expect asked_in(on).any(asked => asked.starts_with(gap)) }
    for gap in all_unlisted {
      for run in [off, on] {
        expect asked_in(run).count(asked => asked.starts_with(gap)) == 1
      }
    }

    expect on.exit_code
      == if off.exit_code == 0 and not all_gaps.is_empty() { 1 } else { off.exit_code }
  })
}

test "a few changes to the weights have the effect that the model says" (
  first: Change,
  second: Change?,
  percent: policy.Tolerance,
) {
  expect_weighed(if second is some(change) { [first, change] } else { [first] }, Map(), percent)
}

test "weights and other flaws together have the effect that the model says" (
  changes: List<Change>,
  flawed: Flaws,
  percent: policy.Tolerance,
) {
  expect_weighed(changes, flawed, percent)
}

test "with weights that balance, any one flaw has the effect that the model says" {
  expect_weighed([], Map.of_pairs([(each(Part.all), each(Flaw.all))]), 0)
}

// ## One tray against the whole run

// Each failed lookup of a batch that's on a card, put as it would be on standard error.
fn failures_on_cards(run: CommandResult) -> Set<Text> {
  var failures = Set<Text>()
  lines = run.stdout.lines()
  for at, line in lines {
    reason = line.strip_prefix("    ! ") else continue
    if reason.starts_with("This batch couldn't be looked up") {
      id = lines[at - 1].strip_prefix("  Batch ") else panic("the reason follows its batch")
      failures.add("provenance: batch {id}: {reason}")
    }
  }

  failures
}

// The tray has the same card and questions as in a run without --tray, and the exit code goes by
// that card. With weights on, the same batches are looked up, and no failure goes unexplained or is
// explained twice.
fn expect_same_alone(label: Str, codes: Str) {
  whole = run_command(codes)
  alone = run_command("--tray {label} {codes}")
  shown = card_of(label, alone)
  expect cards_in(alone).size == 1 and whole.stderr == ""
  expect shown == card_of(label, whole)

  if shown.text.contains("\nWeight: ") {
    on_stderr = alone.stderr.lines().map(line => Text(line))
    expect (failures_on_cards(alone).keys() + on_stderr).sorted()
      == failures_on_cards(whole).keys().sorted()
  } else {
    expect alone.stderr == ""
  }

  expected = questions_in(whole).filter(question => question.affects(label))
  expect asked_in(alone).sorted() == expected.map(question => question.text).sorted()
  for question in questions_in(alone) {
    expect question.affects(label) and question.trays.size == 1
  }

  reports_failure = ["couldn't be looked up", "The register's entry for site"].any(
    words => shown.text.contains(words)
  )
  is_verified = shown.verdict == "VERIFIED"
  expect alone.exit_code == if is_verified { 0 } else if reports_failure { 3 } else { 1 }
}

test "a tray reads the same alone, wherever one flaw is" {
  Peers.replies = scales_after([]).replies(Map.of_pairs([(each(Part.all), each(Flaw.all))]))
  in_the_shop(() => {
    set_tolerance(each(none, 0))
    for label in ["0", "1"] { expect_same_alone(label, "early late") }
  })
}

test "a tray reads the same alone, whatever the weights and the flaws" (
  changes: List<Change>,
  flawed: Flaws,
  percent: policy.Tolerance?,
  pick: Size,
) {
  weighed = scales_after(changes)
  Peers.replies = weighed.replies(flawed)
  in_the_shop(() => {
    set_tolerance(percent)
    expect_same_alone("{pick % weighed.trays.size}", "early late")
  })
}

test "a failed lookup behind another tray gets one line, whatever the batch's code" (id: Code) {
  lost = Code("Lost {id}")
  Peers.replies["/batches/{lost}"] = FakeResponse { status: 503 }
  trays = [Tray { label: "T1", product: "Chops", batch: "C" }]
  other = Tray { label: "T2", product: "Mince", batch: lost }
  serve_delivery(Delivery { ..delivery("D", []), trays: trays + [other] })
  with_samples(() => {
    set_tolerance(0)
    expect_same_alone("T1", "D")
  })
}
