// The shop's machine, on which a scene runs the real main against the fake servers.
import json
import server/scenarios { Checkpoint, Peers, peer_address, read_file, write_file }
import /src/main
import /src/policy
import /src/records { Activity, Code, Delivery, Tray }
import /src/samples { approved_site, batch, jan, shop_policy }
import ./servers { Servers, add_item, serve_batch, serve_delivery, serve_site }

with scenarios, Peers = Servers {}

pub fn in_the_shop(scene: fn()) {
  in_the_shop_with(() => {}, scene)
}

pub fn in_the_shop_with(other_server: concurrent fn(), scene: fn()) {
  variables: [Str] = [
    "SUPPLIER_URL={peer_address("supplier")}",
    "SUPPLIER_TOKEN=placeholder-token",
    "REGISTER_URL={peer_address("register")}",
  ]
  accepted = json.encode(shop_policy())
  scenarios.run(
    main.main,
    autostart: false,
    settings: variables,
    files: [("policy.json", accepted)],
    beside: other_server,
    scene,
  )
}

pub fn set_tolerance(percent: policy.Tolerance?) {
  shop = policy.parse(read_file("policy.json") else panic("the shop has a policy"))
  write_file("policy.json", json.encode(policy.Policy {
    ..shop,
    weight_tolerance_percent: percent,
  }))
}

// The code in each request since then, sorted.
pub fn looked_up(since: Checkpoint) -> Text {
  paths = since.outgoing_calls("GET").map(call => Text(call.text.words().list()[1]))
  paths.map(path => Text(path.cut_last('/').1 else "")).sorted().join(" ")
}

// ## Sample deliveries

pub fn delivery(code: Str, trays: [(Str, Str)]) -> Delivery {
  Delivery {
    code,
    date: jan(15),
    trays: trays.map(((product, id)) => Tray { label: "{code}-{id}", product, batch: Code(id) }),
  }
}

// "Good" is in order. "Gap" has a source with no record, and "Bad" one from a suspended abattoir.
// "Early" came the day before its batch was packed, and "Later" has the same batch on that day.
fn serve_samples() {
  batches = [
    batch("M", :mixing, 14, ["C", "S/2"]),
    batch("C", :cutting, 13, ["S1"]),
    batch("S1", :slaughter, 11),
    batch("S/2", :slaughter, 12),
    batch("G", :mixing, 14, ["C", "Lost"]),
    batch("H", :packing, 14, ["G"]),
    batch("B", :cutting, 13, ["S3"]),
    batch("S3", :slaughter, 10),
    batch("L", :mixing, 14, ["C", "L"]),
    batch("P", :packing, 16, ["C"]),
  ]
  for made in batches { serve_batch(made) }
  for activity in Activity.all { serve_site(approved_site("{activity.name}-site", activity)) }
  add_item("slaughter-site/suspensions", `{"from": "2027-01-08", "until": "2027-01-10"}`)

  deliveries = [
    delivery("Good", [("Mince", "M"), ("Chops", "C")]),
    delivery("Gap", [("Kofte", "G"), ("Burgers", "H")]),
    delivery("Bad", [("Shanks", "B")]),
    delivery("Loop", [("Mince", "L")]),
    delivery("Empty", []),
    delivery("Early", [("Chops", "P")]),
    Delivery { ..delivery("Later", [("Chops", "P")]), date: jan(16) },
    Delivery {
      ..delivery("Unnamed", []),
      trays: [Tray { label: "U", product: "Liver", batch: none }],
    },
  ]
  for sent in deliveries { serve_delivery(sent) }
}

pub fn with_samples(scene: fn()) {
  serve_samples()
  in_the_shop(scene)
}
