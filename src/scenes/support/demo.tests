// The records and the policies in demo/, for tests to start from.
import server/scenarios { FakeResponse, Peers, write_file }
import ./servers { Replies, Servers }
import ./shop { in_the_shop }

with scenarios, Peers = Servers {}

const policy: [u8] = embed "../../../demo/policy.json"
const deliveries = embed "../../../demo/supplier/deliveries/"
const batches = embed "../../../demo/supplier/batches/"
const sites = embed "../../../demo/register/sites/"

pub const weighed_policy: [u8] = embed "../../../demo/weighed/policy.json"
const weighed_deliveries = embed "../../../demo/weighed/supplier/deliveries/"
const weighed_batches = embed "../../../demo/weighed/supplier/batches/"
const weighed_sites = embed "../../../demo/weighed/register/sites/"

// D-101 has one tray, T1, which was cut as C-20 from the slaughter S-10 at GB-2041. In D-102, T2 is
// the mixture M-30, of C-20 and C-21, and T3 was cut as C-22 from the slaughter S-11.
pub fn replies() -> Replies {
  replies_from([("deliveries", deliveries), ("batches", batches), ("sites", sites)])
}

// These are from demo/weighed/, where T2 is in order too, and D-103 has T4, which is from C-20.
pub fn weighed_replies() -> Replies {
  replies_from([
    ("deliveries", weighed_deliveries),
    ("batches", weighed_batches),
    ("sites", weighed_sites),
  ])
}

fn replies_from(folders: [(Str, [(Str, [u8])])]) -> Replies {
  var served: Replies = Map()
  for (folder, files) in folders {
    for (code, file) in files {
      served["/{folder}/{code}"] = FakeResponse { body: file.utf8_lossy() }
    }
  }

  served
}

// ## Scenes that start from them

pub fn in_the_demo(scene: fn()) {
  Peers.replies = replies()
  in_the_shop(() => {
    write_file("policy.json", policy)
    scene()
  })
}

pub fn in_the_weighed_demo(scene: fn()) {
  Peers.replies = weighed_replies()
  in_the_shop(() => {
    write_file("policy.json", weighed_policy)
    scene()
  })
}

// ## Their trays

pub const t1_verified = "== Tray T1: Lamb chops ==\nVERIFIED: "
pub const t1_unverified = "== Tray T1: Lamb chops ==\nUNVERIFIED: "
pub const t1_outside = "== Tray T1: Lamb chops ==\nOUTSIDE SHOP POLICY: "
pub const t2_unverified = "== Tray T2: Lamb mince ==\nUNVERIFIED: "
pub const t3_outside = "== Tray T3: Mutton shoulder ==\nOUTSIDE SHOP POLICY: "
pub const affects_t1 = "   Affects tray T1 of delivery D-101."

// These are fields, for `set_field`.
pub const t1_kg = "D-101/trays/0/kg"
pub const t2_kg = "D-102/trays/0/kg"
