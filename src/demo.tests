// The records and the policies in demo/, for tests to start from.
import server/scenarios { FakeResponse }
import ./scenes/support/servers { Replies }

pub const policy: [u8] = embed "../demo/policy.json"
const deliveries = embed "../demo/supplier/deliveries/"
const batches = embed "../demo/supplier/batches/"
const sites = embed "../demo/register/sites/"

pub const weighed_policy: [u8] = embed "../demo/weighed/policy.json"
const weighed_deliveries = embed "../demo/weighed/supplier/deliveries/"
const weighed_batches = embed "../demo/weighed/supplier/batches/"
const weighed_sites = embed "../demo/weighed/register/sites/"

// D-101 has one tray, T1, which was cut as C-20 from the slaughter S-10 at GB-2041. In D-102, T2 is
// the mixture M-30, of C-20 and C-21, and T3 was cut as C-22 from the slaughter S-11.
pub fn replies() -> Replies {
  replies_from([("deliveries", deliveries), ("batches", batches), ("sites", sites)])
}

// These are from demo/weighed/, where T2 is in order too, and D-103 has T4, which is from C-20.
pub fn weighed_replies() -> Replies {
  replies_from([
    ("deliveries", weighed_deliveries),
    ("batches", weighed_batches),
    ("sites", weighed_sites),
  ])
}

fn replies_from(folders: [(Str, [(Str, [u8])])]) -> Replies {
  var served: Replies = Map()
  for (folder, files) in folders {
    for (code, file) in files {
      served["/{folder}/{code}"] = FakeResponse { body: file.utf8_lossy() }
    }
  }

  served
}
