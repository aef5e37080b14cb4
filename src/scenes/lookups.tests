// What the servers are asked, and what happens when they fail.
import server/scenarios {
  Behavior, CommandResult, Peers, checkpoint, run_command, set_peer, set_peer_behavior,
}
import /src/records { Code }
import /src/samples { batch }
import ./support/demo { in_the_demo, t1_unverified }
import ./support/printout { question_lines }
import ./support/servers { Servers, serve_batch }
import ./support/shop { looked_up, with_samples }

with scenarios, Peers = Servers {}

// ## What is asked

test "each record is asked for once" {
  with_samples(() => {
    since = checkpoint()
    _ = run_command("Good Gap Good")
    expect since.outgoing_calls("GET /deliveries").size == 2
    expect since.outgoing_calls("GET /batches").size == 7
    expect since.outgoing_calls("GET /sites").size == 4
  })
}

test "a code can't lead to another address" {
  with_samples(() => {
    serve_batch(batch("C", :cutting, 13, [Code(each(".", "..", "../admin"))]))
    since = checkpoint()
    expect run_command("Good").stdout
      .contains("! This batch's code isn't one that can be looked up.")
    expect looked_up(since) == "C Good M S%2F2 cutting-site mixing-site slaughter-site"
  })
}

test "a redirect isn't followed" {
  with_samples(() => {
    moved = Behavior {
      path: "/batches/S1",
      response: :status(302),
      headers: [("location", "/batches/S%2F2")],
    }

    set_peer_behavior("supplier", moved)
    run = run_command("Good")
    expect run.exit_code == 3
    expect run.stdout.contains("Batch S1\n    ! This batch couldn't be looked up (status 302).")
  })
}

// ## Failed lookups

test "a server that fails, hangs or turns us away gives 3, and no questions" {
  with_samples(() => {
    (peer, path) = each(("supplier", "/deliveries"), ("supplier", "/batches/S1"), ("register", "/"))
    set_peer_behavior(
      peer,
      each(
        Behavior { path, response: :status(503) },
        Behavior { path, response: :status(401) },
        Behavior { path, delay: 1m },
      ),
    )
    run = run_command("Good")
    expect run.exit_code == 3
    expect not run.stdout.contains("\nVERIFIED") and not run.stdout.contains("Questions")
    expect not "{run.stdout}{run.stderr}".contains("placeholder-token")
  })
}

test "a busy server is asked again, up to three times in all" {
  with_samples(() => {
    set_peer_behavior("supplier", Behavior { path: "/batches/S1", response: :status(503) })
    since = checkpoint()
    expect run_command("Good").stdout
      .contains("Batch S1\n    ! This batch couldn't be looked up (status 503).")
    expect since.outgoing_calls("GET /batches/S1").size == 3

    set_peer("supplier", :ok)
    Peers.busy_for = 2
    expect run_command("Good").exit_code == 0 and Peers.busy_for == 0
  })
}

test "a register that sends something else gives 3, and no questions" {
  with_samples(() => {
    set_peer_behavior("register", Behavior { body: "<html>" })
    run = run_command("Good")
    expect run.exit_code == 3
    expect not run.stdout.contains("\nVERIFIED") and not run.stdout.contains("Questions")
  })
}

test "a sign-in page in place of the supplier's reply gives 3, and no questions" {
  with_samples(() => {
    path = each("/deliveries", "/batches/S1")
    set_peer_behavior("supplier", Behavior { path, body: "<html>Sign in to use this Wi-Fi</html>" })
    run = run_command("Good")
    expect run.exit_code == 3
    expect not run.stdout.contains("\nVERIFIED") and not run.stdout.contains("Questions")
  })
}

test "if the supplier refuses access, the card says to check the token" {
  in_the_demo(() => {
    set_peer_behavior("supplier", Behavior { path: "/deliveries/D-101", response: :status(401) })
    expected = """
      == Delivery D-101 ==
      UNVERIFIED: some steps couldn't be confirmed. That is not a finding about the meat.
        ! This delivery couldn't be looked up: the supplier's server refused access (status 401). Check SUPPLIER_TOKEN.
      """
    expect run_command("D-101") == CommandResult { exit_code: 3, stdout: "{expected}\n\n" }
  })
}

test "if the register refuses access, the card says so, and doesn't blame the token" {
  in_the_demo(() => {
    set_peer_behavior("register", Behavior { path: "/sites/GB-2041", response: :status(403) })
    run = run_command("D-101")
    expect run.exit_code == 3 and run.stdout.starts_with(t1_unverified)
    expect run.stdout.contains(
      "! Site GB-2041 couldn't be looked up: the register's server refused access (status 403).\n"
    )
    expect not run.stdout.contains("SUPPLIER_TOKEN") and not run.stdout.contains("Try again")
    expect question_lines(run).is_empty()
  })
}

test "whatever fails, no tray gets a better verdict and no false gap is reported" {
  with_samples(() => {
    set_peer("supplier", :flaky(20))
    set_peer("register", :flaky(20))
    good = simulate(() => run_command("Good"))
    expect not good.stdout.contains("Questions") and not good.stdout.contains("OUTSIDE")
    expect good.exit_code != 1

    others = simulate(() => run_command("Gap Bad Loop"))
    expect others.exit_code != 0 and not others.stdout.contains("\nVERIFIED")
  })
}
