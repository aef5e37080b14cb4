// These tests run the real main against a fake supplier and a fake register.
import json
import server/scenarios {
  Behavior, FakeResponse, PeerRequest, Peers, checkpoint, peer_address, run_command, set_peer,
  set_peer_behavior, write_file,
}
import ./records { Delivery, Records, Suspension, Tray }
import ./samples { batch, change_site, jan, records_of, shop_policy }

with scenarios

shared type Servers { known: Records, deliveries: List<Delivery> }

Servers is Peers {
  fn respond(edit self, request: PeerRequest) -> FakeResponse {
    token = request.header("authorization")
    if request.peer == "register" {
      expect token is none  // The supplier's token goes nowhere else.
    } else if token != "Bearer placeholder-token" {
      return FakeResponse { status: 401 }
    }

    match request.route {
      ["GET", "deliveries", code] if request.peer == "supplier" => {
        if @deliveries.first_where(delivery => delivery.code == code) is some(delivery) {
          return FakeResponse { body: json.encode(delivery) }
        }
      }
      ["GET", "batches", id] if request.peer == "supplier" => {
        if @known.batch(id) is :found(made) { return FakeResponse { body: json.encode(made) } }
      }
      ["GET", "sites", id] if request.peer == "register" => {
        if @known.site(id) is :found(site) { return FakeResponse { body: json.encode(site) } }
      }
      else => {}
    }

    FakeResponse { status: 404 }
  }
}

fn delivery(code: Str, trays: [(Str, Str)]) -> Delivery {
  Delivery {
    code,
    date: jan(15),
    trays: trays.map(((product, id)) => Tray { label: "{code}-{id}", product, batch: Code(id) }),
  }
}

// "Good" is in order. "Gap" has a source with no record, and "Bad" one from a suspended abattoir.
fn servers() -> Servers {
  var known = records_of([
    batch("M", :mixing, 14, ["C", "S/2"]),
    batch("C", :cutting, 13, ["S1"]),
    batch("S1", :slaughter, 11),
    batch("S/2", :slaughter, 12),
    batch("G", :mixing, 14, ["C", "Lost"]),
    batch("H", :packing, 14, ["G"]),
    batch("B", :cutting, 13, ["S3"]),
    batch("S3", :slaughter, 10),
    batch("L", :mixing, 14, ["C", "L"]),
  ])
  change_site(edit known, "slaughter-site", site => {
    site.suspensions.push(Suspension { activity: none, from: jan(8), until: jan(10) })
  })

  deliveries = [
    delivery("Good", [("Mince", "M"), ("Chops", "C")]),
    delivery("Gap", [("Kofte", "G"), ("Burgers", "H")]),
    delivery("Bad", [("Shanks", "B")]),
    delivery("Loop", [("Mince", "L")]),
    delivery("Empty", []),
  ]
  Servers { known, deliveries }
}

with Peers = servers()

fn in_the_shop(scene: fn()) {
  variables: [Str] = [
    "SUPPLIER_URL={peer_address("supplier")}",
    "SUPPLIER_TOKEN=placeholder-token",
    "REGISTER_URL={peer_address("register")}",
  ]
  accepted = json.encode(shop_policy())
  scenarios.run(
    main,
    autostart: false,
    settings: variables,
    files: [("policy.json", accepted)],
    scene,
  )
}

test "the exit code is 0 only if every delivery is verified" {
  in_the_shop(() => {
    expect run_command("Good").exit_code == 0
    for other in ["Gap", "Bad", "Loop", "Empty", "Unknown"] {
      expect run_command("Good {other}").exit_code == 1
    }
  })
}

test "each record is asked for once" {
  in_the_shop(() => {
    since = checkpoint()
    _ = run_command("Good Gap Good")
    expect since.outgoing_calls("GET /deliveries").size == 2
    expect since.outgoing_calls("GET /batches").size == 7
    expect since.outgoing_calls("GET /sites").size == 4
  })
}

test "a server that fails, hangs or turns us away gives 3" {
  in_the_shop(() => {
    (peer, path) = each(("supplier", "/deliveries"), ("supplier", "/batches/S1"), ("register", "/"))
    set_peer_behavior(
      peer,
      each(
        Behavior { path, response: :status(503) },
        Behavior { path, response: :status(401) },
        Behavior { path, delay: 1m },
      ),
    )
    expect run_command("Good").exit_code == 3
  })
}

test "a register that sends something else gives 3" {
  in_the_shop(() => {
    set_peer_behavior("register", Behavior { body: "<html>" })
    expect run_command("Good").exit_code == 3
  })
}

test "the shop's policy decides" {
  in_the_shop(() => {
    write_file("other.json", `{"certifier": "Pennine Halal Board", "accepted_methods": ["x"]}`)
    expect run_command("--policy other.json Good").exit_code == 1
  })
}

test "a bad command line, policy or setting gives 2, and nothing is asked" {
  in_the_shop(() => {
    since = checkpoint()
    write_file("empty.json", "\{\}")
    for line in [
      "",
      "''",
      "--policy none.json Good",
      "--policy empty.json Good",
      "REGISTER_URL=x Good",
    ] {
      run = run_command(line)
      expect run.exit_code == 2 and run.stdout == "" and run.stderr != ""
    }

    expect since.outgoing_calls("GET").is_empty()
  })
}
