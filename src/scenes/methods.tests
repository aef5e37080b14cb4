// How a method that the supplier states is held to the register and the policy.
import json
import server/scenarios { Peers, run_command }
import ./support/demo { affects_t1, in_the_demo, t1_outside, t1_unverified, t1_verified }
import ./support/flaws { Flaw, Part, flawed_replies }
import ./support/printout { question_lines }
import ./support/servers { Servers, add_item, serve_delivery, set_field }
import ./support/shop { delivery, in_the_shop }

with scenarios, Peers = Servers {}

// Has the register record just these methods for the abattoir.
fn record_methods(methods: [Str]) {
  set_field("GB-2041/methods", "[]")
  for method in methods {
    add_item("GB-2041/methods", `{"from": "2024-04-01", "method": ` + json.quote(method) + "}")
  }
}

// ## On a slaughter

test "a stated method that the register doesn't record is only a gap" {
  (stated, is_any_recorded) =
    each(("unknown", true), ("Hand-cut unstunned", true), ("stunned", true), ("stunned", false))
  in_the_demo(() => {
    set_field("S-10/method", json.quote(stated))
    if not is_any_recorded { record_methods([]) }
    run = run_command("D-101")
    expect run.exit_code == 1 and run.stdout.starts_with(t1_unverified)
    expect run.stdout.contains("\n    Method stated by the supplier: {stated}\n")
    expect question_lines(run) == [
      "1. Can the certifier confirm the method {stated} for batch S-10, slaughtered at site GB-2041 on 14 Dec 2026? The register doesn't record it.",
      affects_t1,
    ]
  })
}

test "stating the shop's method doesn't soften a register that has only refused ones" {
  in_the_demo(() => {
    record_methods(["stunned"])
    set_field("S-10/method", `"hand-cut unstunned"`)
    run = run_command("D-101")
    expect run.exit_code == 1 and run.stdout.starts_with(t1_outside)
    under_s_10 = """
          Method in the register: stunned
          Method stated by the supplier: hand-cut unstunned
          ! The register records only stunned at this site on that day, which the shop doesn't accept.
        Batch C-20
      """
    expect run.stdout.contains(under_s_10)
    expect question_lines(run) == [
      "1. Can you confirm the method for batch S-10, slaughtered at site GB-2041 on 14 Dec 2026? Its record says hand-cut unstunned, but the register has only stunned, which we don't accept.",
      affects_t1,
    ]
  })
}

test "the supplier may say which of a site's recorded methods was used" {
  (stated, card_start, exit_code) =
    each(("stunned", t1_outside, 1), ("hand-cut unstunned", t1_verified, 0))
  in_the_demo(() => {
    record_methods(["stunned", "hand-cut unstunned"])
    set_field("S-10/method", json.quote(stated))
    run = run_command("D-101")
    expect run.exit_code == exit_code and run.stdout.starts_with(card_start)
  })
}

// ## On a later batch

test "a cutting batch that states a method which the shop doesn't accept is a gap" {
  in_the_demo(() => {
    set_field("C-20/method", `"stunned"`)
    run = run_command("D-101")
    expect run.exit_code == 1 and run.stdout.starts_with(t1_unverified)
    under_c_20 = """
          Approval: PHB-204, 1 Jul 2026 to 30 Jun 2027
          Method stated by the supplier: stunned
          ! The record gives the slaughter method as stunned, which the shop doesn't accept.
      """
    expect run.stdout.contains(under_c_20)
    expect question_lines(run) == [
      "1. How were the animals in batch C-20 slaughtered? Its record says stunned, which we don't accept.",
      affects_t1,
    ]
  })
}

test "an accepted method on a cutting batch is shown, and changes no verdict" {
  in_the_demo(() => {
    set_field("C-20/method", `"hand-cut unstunned"`)
    run = run_command("D-101")
    expect run.exit_code == 0 and run.stdout.starts_with(t1_verified)
    expect run.stdout.contains(
      "30 Jun 2027\n    Method stated by the supplier: hand-cut unstunned\n"
    )
  })
}

test "a cutting batch's method doesn't stand in for the slaughter's" {
  in_the_demo(() => {
    set_field("C-20/method", `"hand-cut unstunned"`)
    record_methods(["hand-cut unstunned", "stunned"])
    run = run_command("D-101")
    expect run.exit_code == 1 and run.stdout.starts_with(t1_unverified)
    expect question_lines(run) == [
      "1. Which method was used for batch S-10, slaughtered at site GB-2041 on 14 Dec 2026: hand-cut unstunned or stunned?",
      affects_t1,
    ]
  })
}

test "a refused method on a later batch is shown and asked about, whatever else is wrong with it" {
  flaw = each(Flaw.all.filter(flaw => not flaw.hides_sources))
  Peers.replies = flawed_replies(Map.of_pairs([(Part.mince, flaw)]))
  set_field("mince/activity", each(`"cutting"`, `"mixing"`, `"packing"`))
  set_field("mince/method", `"gassed"`)
  serve_delivery(delivery("D", [("Lamb", "mince")]))
  in_the_shop(() => {
    run = run_command("D")
    verdict = if flaw.outcome is :breach { "OUTSIDE SHOP POLICY" } else { "UNVERIFIED" }
    expect run.stdout.contains("\n{verdict}: ")
    expect run.stdout.contains("\n    Method stated by the supplier: gassed\n")
    expect question_lines(run)
        .count(line => line.contains("batch mince") and line.contains("gassed"))
      == 1
    expect run.exit_code == if flaw.outcome is :outage { 3 } else { 1 }
  })
}
