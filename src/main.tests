// The command line, the policy and the exit code. The other tests that run main are in scenes/.
import server/scenarios { Peers, checkpoint, run_command, write_file }
import ./scenes/support/servers { Servers }
import ./scenes/support/shop { in_the_shop, with_samples }

with scenarios, Peers = Servers {}

test "the exit code is 0 only if every delivery is verified" {
  with_samples(() => {
    expect run_command("Good").exit_code == 0
    for other in ["Gap", "Bad", "Loop", "Empty", "Unknown", "Early", "Unnamed"] {
      expect run_command("Good {other}").exit_code == 1
    }
  })
}

test "the shop's policy decides" {
  with_samples(() => {
    write_file("other.json", `{"certifier": "Pennine Halal Board", "accepted_methods": ["x"]}`)
    expect run_command("--policy other.json Good").exit_code == 1
  })
}

test "a bad command line, policy or setting gives 2, and nothing is asked" {
  with_samples(() => {
    since = checkpoint()
    write_file("empty.json", "\{\}")
    for line in [
      "",
      "''",
      "--tray T1",
      "--tray '' Good",
      "Good --tray",
      "--policy none.json Good",
      "--policy empty.json Good",
      "REGISTER_URL=x Good",
      "REGISTER_URL= Good",
      "SUPPLIER_URL= Good",
    ] {
      run = run_command(line)
      expect run.exit_code == 2 and run.stdout == "" and run.stderr != ""
    }

    expect since.outgoing_calls("GET").is_empty()
  })
}

test "--help has --tray" {
  in_the_shop(() => {
    expect run_command("--help").stdout.contains("\n  --tray LABEL ")
  })
}

test "today is the day in Britain, where summer time is ahead of UTC" {
  expect day_in_britain(time.parse("2027-06-01T23:30:00Z") else panic("that's a time")).day == 2
  expect day_in_britain(time.parse("2027-01-01T23:30:00Z") else panic("that's a time")).day == 1
}
