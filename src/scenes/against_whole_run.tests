// Compares what --tray prints with what a run without it prints for that tray.
import server/scenarios { CommandResult, FakeResponse, Peers, run_command }
import /src/policy
import /src/records { Code, Delivery, Tray }
import ./support/flaws { Flaw, Flaws, Part }
import ./support/printout { asked_in, card_of, cards_in, questions_in }
import ./support/scales { Change, scales_after }
import ./support/servers { Servers, serve_delivery }
import ./support/shop { delivery, in_the_shop, set_tolerance, with_samples }

with scenarios, Peers = Servers {}

// Each failed lookup of a batch that's on a card, put as it would be on standard error.
fn failures_on_cards(run: CommandResult) -> Set<Text> {
  var failures = Set<Text>()
  lines = run.stdout.lines()
  for at, line in lines {
    reason = line.strip_prefix("    ! ") else continue
    if reason.starts_with("This batch couldn't be looked up") {
      id = lines[at - 1].strip_prefix("  Batch ") else panic("the reason follows its batch")
      failures.add("provenance: batch {id}: {reason}")
    }
  }

  failures
}

// The tray has the same card and questions as in a run without --tray, and the exit code goes by
// that card. With weights on, the same batches are looked up, and no failure goes unexplained or is
// explained twice.
fn expect_same_alone(label: Str, codes: Str) {
  whole = run_command(codes)
  alone = run_command("--tray {label} {codes}")
  shown = card_of(label, alone)
  expect cards_in(alone).size == 1 and whole.stderr == ""
  expect shown == card_of(label, whole)

  if shown.text.contains("\nWeight: ") {
    on_stderr = alone.stderr.lines().map(line => Text(line))
    expect (failures_on_cards(alone).keys() + on_stderr).sorted()
      == failures_on_cards(whole).keys().sorted()
  } else {
    expect alone.stderr == ""
  }

  expected = questions_in(whole).filter(question => question.affects(label))
  expect asked_in(alone).sorted() == expected.map(question => question.text).sorted()
  for question in questions_in(alone) {
    expect question.affects(label) and question.trays.size == 1
  }

  reports_failure = ["couldn't be looked up", "The register's entry for site"].any(
    words => shown.text.contains(words)
  )
  is_verified = shown.verdict == "VERIFIED"
  expect alone.exit_code == if is_verified { 0 } else if reports_failure { 3 } else { 1 }
}

test "a tray reads the same alone, wherever one flaw is" {
  Peers.replies = scales_after([]).replies(Map.of_pairs([(each(Part.all), each(Flaw.all))]))
  in_the_shop(() => {
    set_tolerance(each(none, 0))
    for label in ["0", "1"] { expect_same_alone(label, "early late") }
  })
}

test "a tray reads the same alone, whatever the weights and the flaws" (
  changes: List<Change>,
  flawed: Flaws,
  percent: policy.Tolerance?,
  pick: Size,
) {
  weighed = scales_after(changes)
  Peers.replies = weighed.replies(flawed)
  in_the_shop(() => {
    set_tolerance(percent)
    expect_same_alone("{pick % weighed.trays.size}", "early late")
  })
}

test "a failed lookup behind another tray gets one line, whatever the batch's code" (id: Code) {
  lost = Code("Lost {id}")
  Peers.replies["/batches/{lost}"] = FakeResponse { status: 503 }
  trays = [Tray { label: "T1", product: "Chops", batch: "C" }]
  other = Tray { label: "T2", product: "Mince", batch: lost }
  serve_delivery(Delivery { ..delivery("D", []), trays: trays + [other] })
  with_samples(() => {
    set_tolerance(0)
    expect_same_alone("T1", "D")
  })
}
