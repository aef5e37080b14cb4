// What a blank, a null or an unknown activity in a record does to the cards.
import server/scenarios { Behavior, Peers, run_command, set_peer_behavior }
import ./support/demo { in_the_demo, t1_unverified, t1_verified, t2_unverified, t3_outside }
import ./support/printout { asked_in, openings_in, question_lines }
import ./support/servers { Servers, add_item, set_field }

with scenarios, Peers = Servers {}

test "a blank method or a null list of sources changes nothing, and hides no suspension" {
  fields = each(
    `"method": ""`,
    `"method": "  "`,
    `"method": "\t"`,
    `"method": "\u00a0"`,
    `"sources": null`,
    `"sources": null, "note": "Good \ud83d"`,
  )
  (id, day, code, exit_code) = each(("S-11", 10, "D-102", 1), ("S-10", 14, "D-101", 0))
  in_the_demo(() => {
    unchanged = run_command(code)
    body = """
      \{"id": "{id}", "activity": "slaughter", "site": "GB-2041", "date": "2026-12-{day}", {fields}\}
      """
    set_peer_behavior("supplier", Behavior { path: "/batches/{id}", body })
    expect run_command(code) == unchanged and unchanged.exit_code == exit_code
  })
}

test "a null list of methods beside half an emoji leaves a site's entry standing" {
  in_the_demo(() => {
    set_field("GB-4417/methods", "null")
    body = `{"note": "Good \ud83d", ` + Peers.reply_to("/sites/GB-4417").body[1..]
    set_peer_behavior("register", Behavior { path: "/sites/GB-4417", body })
    run = run_command("D-101")
    expect run.exit_code == 0 and run.stdout.starts_with(t1_verified)
  })
}

test "a tray with a blank batch is asked about, and the others keep their cards" {
  in_the_demo(() => {
    set_field("D-102/trays/0/batch", `""`)
    run = run_command("D-102")
    expect run.exit_code == 1 and openings_in(run) == [t2_unverified, t3_outside]
    expect question_lines(run)[0] == "1. Which batch did tray T2 of delivery D-102 come from?"
  })
}

test "a blank site or date is asked for, and hides no suspension further back" {
  (field, asked) = each(
    ("site", "At which site was batch C-22 produced?"),
    ("date", "On what day was batch C-22 produced?"),
  )
  in_the_demo(() => {
    set_field("C-22/{field}", `""`)
    run = run_command("D-102")
    expect run.exit_code == 1 and openings_in(run) == [t2_unverified, t3_outside]
    expect asked_in(run).has(asked)
  })
}

test "a date in another form isn't taken for a blank, and makes its record unreadable" {
  in_the_demo(() => {
    set_field("S-10/date", `"14/12/2026"`)
    run = run_command("D-101")
    expect run.exit_code == 1 and openings_in(run) == [t1_unverified]
    expect run.stdout.contains("\nSlaughtered: not known\n")
    expect asked_in(run) == [
      `Can you correct the record for batch S-10? We couldn't read it ("date": must be a date, such as 2026-01-02).`,
    ]
  })
}

test "a blank source still makes its record unreadable" {
  in_the_demo(() => {
    set_field("M-30/sources", `["C-20", ""]`)
    run = run_command("D-102")
    expect run.exit_code == 1 and openings_in(run) == [t2_unverified, t3_outside]
    expect asked_in(run)[0].starts_with("Can you correct the record for batch M-30? ")
  })
}

test "an approval for storage approves nothing, but a suspension for it is unreadable" {
  storage =
    `{"reference": "PHB-119", "activity": "storage", "from": "2026-04-01", "until": "2027-03-31"}`
  in_the_demo(() => {
    unchanged = run_command("D-101")
    add_item("GB-2041/approvals", storage)
    expect run_command("D-101") == unchanged and unchanged.exit_code == 0

    set_field("GB-2041/approvals", "[{storage}]")
    alone = run_command("D-101")
    expect alone.exit_code == 1 and openings_in(alone) == [t1_unverified]
    expect asked_in(alone) == [
      "Which approval covered the slaughter of batch S-10 at site GB-2041 on 14 Dec 2026? The register shows none.",
    ]

    Peers.replies = demo.replies()
    stopped = `{"activity": "storage", "from": "2026-12-01"}`
    add_item("GB-2041/suspensions", stopped)
    suspended = run_command("D-101")
    expect suspended.exit_code == 3 and openings_in(suspended) == [t1_unverified]
    expect suspended.stdout.contains("! The register's entry for site GB-2041 couldn't be read ")
  })
}

test "an approval with a blank activity makes its entry unreadable" {
  in_the_demo(() => {
    set_field("GB-2041/approvals/0/activity", `" "`)
    run = run_command("D-101")
    expect run.exit_code == 3 and openings_in(run) == [t1_unverified] and asked_in(run).is_empty()
    under_s_10 = """
        Batch S-10: slaughter on 14 Dec 2026 at site GB-2041
          ! The register's entry for site GB-2041 couldn't be read ("approvals[0].activity": must be slaughter, cutting, mixing or packing).
        Batch C-20
      """
    expect run.stdout.contains(under_s_10)
  })
}
