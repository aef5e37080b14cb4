// The records in demo/, for tests to start from.
import json
import ./records { Batch, Delivery, Records, Site }

pub const policy: [u8] = embed "../demo/policy.json"
const delivery_file: [u8] = embed "../demo/supplier/deliveries/D-101"
const batch_files = embed "../demo/supplier/batches/"
const site_files = embed "../demo/register/sites/"

// It has one tray, T1, which was cut as C-20 from the slaughter S-10 at GB-2041.
pub fn d_101() -> Delivery { json.decode<Delivery>(delivery_file) }

pub fn batches_and_sites() -> Records {
  var known = Records {}
  for (id, file) in batch_files { known.batches[id] = :found(json.decode<Batch>(file)) }
  for (id, file) in site_files { known.sites[id] = :found(json.decode<Site>(file)) }

  known
}
