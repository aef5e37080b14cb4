// How long the command waits for a server that is slow, or takes one request at a time.
import net
import streams
import tasks
import server/scenarios { Behavior, FakeResponse, Peers, run_command, set_peer_behavior }
import /src/records { Batch, Code }
import /src/samples { approved_site, batch }
import ./support/flaws { Flaw, Part, flawed_replies }
import ./support/servers { Servers, serve_batch, serve_delivery, serve_site }
import ./support/shop { delivery, in_the_shop, in_the_shop_with, with_samples }

with scenarios, Peers = Servers {}

// Delivery D has the parts of the model, and this many more trays that each have an abattoir.
fn serve_many(count: Int) {
  Peers.replies = flawed_replies(Map.of_pairs([(Part.ram, Flaw.record_missing)]))
  var trays = Part.all.map(part => ("Lamb", Text(part.name)))
  for number in 0..count {
    id = "S{number}"
    serve_batch(Batch { ..batch(id, :slaughter, 11), site: Code("of-{id}") })
    serve_site(approved_site("of-{id}", :slaughter))
    trays.push(("Lamb", id))
  }

  serve_delivery(delivery("D", trays.map(((product, id)) => (product, id[..]))))
}

// ## Time limits

test "a connection that's lost after waiting behind our other lookups doesn't use up a try" {
  serve_many(200)
  in_the_shop(() => {
    quick = run_command("D")
    set_peer_behavior("supplier", Behavior { delay: 3s })
    Peers.dropped = List.filled(4, "/batches/ewe")
    expect run_command("D") == quick and Peers.dropped.is_empty()
  })
}

test "a server that hangs costs about 30 seconds for every eight lookups" {
  serve_many(11)
  in_the_shop(() => {
    set_peer_behavior("supplier", Behavior { path: "/batches", delay: 1h })
    start = Clock.now()
    run = run_command("D")
    expect run.exit_code == 3 and run.stdout.count("(no response in time). Try again later.") == 16
    expect 60s <= Clock.now() - start <= 62s
  })
}

test "a server that says when to come back is waited for, but not for long" {
  with_samples(() => {
    (seconds, least, most) = each(("12", 24s, 25s), ("3600", 0s, 1s))
    set_peer_behavior("supplier", Behavior {
      response: :status(429),
      headers: [("retry-after", seconds)],
    })

    start = Clock.now()
    expect run_command("Good").exit_code == 3
    expect least <= Clock.now() - start <= most
  })
}

// ## A server that takes one request at a time

const one_thread_url = "http://127.0.0.1:7000"

type ReplyMs = Int where 0 <= it <= 3000
type TrayCount = Int where 1 <= it <= 30

// It has the supplier's records and the register's. Its replies take each of `delays` in turn, and
// it accepts no caller until the last one's connection is closed.
fn serve_one_at_a_time(delays: [ReplyMs], keeps_open: Bool) {
  listener = net.listen("127.0.0.1", 7000) catch _ { panic("that port is free") }
  var served = 0
  while listener.next_client() is :ok(caller) {
    while next_path(caller) is some(path) {
      _ = tasks.sleep(Duration.from_ms(delays[served % delays.size]))
      served += 1
      caller.add(as_http(Peers.reply_to(path), keeps_open)) catch _ { break }
      if not keeps_open { break }
    }
  }
}

// Returns none once the caller has gone.
fn next_path(caller: net.Conn) -> Text? {
  var lines = streams.LineReader.new(1000), path: Text? = none
  while caller.next_line(edit lines) catch _ { false } {
    if lines.line().is_empty() { return path }
    if path is none {
      path = lines.line().utf8_lossy().words().get(1).map(word => Text(word))
    }
  }

  none
}

fn as_http(response: FakeResponse, keeps_open: Bool) -> Text {
  closing = if keeps_open { "" } else { "connection: close\r\n" }
  "HTTP/1.1 {response.status} \r\n{closing}content-length: {response.body.size}\r\n\r\n{response.body}"
}

fn expect_same_as_quick(count: TrayCount, delays: [ReplyMs], keeps_open: Bool, names: [Str]) {
  serve_many(count)
  in_the_shop_with(
    () => serve_one_at_a_time(delays, keeps_open),
    () => {
      slow = names.map(name => "{name}={one_thread_url}").join(" ")
      expect run_command("{slow} D") == run_command("D")
    },
  )
}

test "a server that takes one request at a time, each in 3 seconds, gives the same cards" {
  expect_same_as_quick(24, [each(50, 1500, 3000)], each(false, true), [
    each("SUPPLIER_URL", "REGISTER_URL"),
  ])
}

test "such a server gives the same cards, however its replies are timed" (
  count: TrayCount,
  first: ReplyMs,
  others: List<ReplyMs>,
  keeps_open: Bool,
) {
  expect_same_as_quick(count, [first] + others, keeps_open, ["SUPPLIER_URL", "REGISTER_URL"])
}
