// Compares the whole command with the models in support/flaws.tests and support/scales.tests.
import server/scenarios { Peers, run_command }
import /src/policy
import /src/samples { passes_judgement, shop_policy }
import ./support/flaws {
  Flaw, Flaws, Part, exit_code_for, flawed_replies, flaws_behind, verdict_for,
}
import ./support/printout { asked_in, card_of, cards_in, openings_in, question_lines }
import ./support/scales { Change, scales_after }
import ./support/servers { Servers, serve_delivery, set_field }
import ./support/shop { delivery, in_the_shop, set_tolerance }

with scenarios, Peers = Servers {}

// ## Flaws in the records

// Runs the command on a delivery that has a tray of each of these parts.
fn expect_model(trays: Set<Part>, flawed: Flaws, is_postdated: Bool = false) {
  Peers.replies = flawed_replies(flawed)
  serve_delivery(delivery("D", trays.keys().map(part => ("Lamb", part.name))))
  if is_postdated { set_field("D/date", `"2062-01-15"`) }
  in_the_shop(() => {
    run = run_command("D")
    cards = cards_in(run)
    asked = question_lines(run).join("\n")
    var seen = Map<Part, Flaw>()
    for part in trays {
      behind = flaws_behind(part, flawed)
      expect openings_in(run)
        .has("== Tray D-{part.name}: Lamb ==\n{verdict_for(behind, is_postdated)}: ")
      expect asked.contains("tray D-{part.name} ")
        == (is_postdated or behind.any((_, flaw) => flaw.outcome is not :outage))
      for other, flaw in behind { seen[other] = flaw }
    }

    for part in Part.all {
      is_named = ["batch ", "site of-"].any(kind => asked.contains("{kind}{part.name}"))
      expect is_named == (seen.get(part) is some(flaw) and flaw.outcome is not :outage)
    }

    expect cards.size == trays.size
    expect cards.sum(card => card.text.count("date is in the future"))
      == if is_postdated { trays.size } else { 0 }
    expect asked.count("is in the future") == if is_postdated { 1 } else { 0 }
    expect run.exit_code == exit_code_for(seen, is_postdated)
    expect not passes_judgement(run.stdout.replace(shop_policy().certifier, ""), "")
  })
}

test "any one flaw has the effect that the model says" {
  expect_model(Set.of(Part.all), Map.of_pairs([(each(Part.all), each(Flaw.all))]))
}

test "several flaws have the effect that the model says" (
  first: Part,
  others: List<Part>,
  flawed: Flaws,
) {
  expect_model(Set.of([first] + others), flawed, is_postdated: each(false, true))
}

// ## Weights

fn expect_weighed(changes: [Change], flawed: Flaws, percent: policy.Tolerance) {
  weighed = scales_after(changes)
  Peers.replies = weighed.replies(flawed)
  is_short = weighed.trays.any(tray => {
    flaws_behind(tray.part, flawed).any((_, flaw) => flaw is :supplier_down | :sign_in_page)
  })

  in_the_shop(() => {
    off = run_command("early late")
    set_tolerance(percent)
    on = run_command("early late")
    reordered = run_command("late early late")

    var all_gaps = Set<Text>(), all_unlisted = Set<Text>()
    for at, tray in weighed.trays {
      label = "{at}"
      gaps = weighed.gaps_behind(at, flawed, percent)
      all_gaps.extend(gaps)

      unlisted = weighed.unlisted_behind(at, flawed)
      all_unlisted.add_all(unlisted)
      expect card_of(label, off).text.count("but doesn't list that as a source") == unlisted.size

      by_flaws = verdict_for(flaws_behind(tray.part, flawed), false)
      before = if by_flaws == "VERIFIED" and not unlisted.is_empty() {
        "UNVERIFIED"
      } else {
        by_flaws
      }

      is_held_back = before == "VERIFIED" and (is_short or not gaps.is_empty())
      expect card_of(label, off).verdict == before
      expect card_of(label, on).verdict == if is_held_back { "UNVERIFIED" } else { before }
      expect card_of(label, reordered) == card_of(label, on)
      expect card_of(label, on).text.count(" ! ")
        == card_of(label, off).text.count(" ! ") + gaps.size + if is_short { 1 } else { 0 }
    }

    expect asked_in(on).size == asked_in(off).size + all_gaps.size
    for gap in all_gaps { expect asked_in(on).any(asked => asked.starts_with(gap)) }
    for gap in all_unlisted {
      for run in [off, on] {
        expect asked_in(run).count(asked => asked.starts_with(gap)) == 1
      }
    }

    expect on.exit_code
      == if off.exit_code == 0 and not all_gaps.is_empty() { 1 } else { off.exit_code }
  })
}

test "a few changes to the weights have the effect that the model says" (
  first: Change,
  second: Change?,
  percent: policy.Tolerance,
) {
  expect_weighed(if second is some(change) { [first, change] } else { [first] }, Map(), percent)
}

test "weights and other flaws together have the effect that the model says" (
  changes: List<Change>,
  flawed: Flaws,
  percent: policy.Tolerance,
) {
  expect_weighed(changes, flawed, percent)
}

test "with weights that balance, any one flaw has the effect that the model says" {
  expect_weighed([], Map.of_pairs([(each(Part.all), each(Flaw.all))]), 0)
}
