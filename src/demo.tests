// The records in demo/, for tests to start from.
import json
import ./records { Batch, Delivery, Records, Site }

pub const policy: [u8] = embed "../demo/policy.json"
const d_101_file: [u8] = embed "../demo/supplier/deliveries/D-101"
const d_102_file: [u8] = embed "../demo/supplier/deliveries/D-102"
const batch_files = embed "../demo/supplier/batches/"
const site_files = embed "../demo/register/sites/"

// It has one tray, T1, which was cut as C-20 from the slaughter S-10 at GB-2041.
pub fn d_101() -> Delivery { json.decode<Delivery>(d_101_file) }

// Its T2 is the mixture M-30, of C-20 and C-21. Its T3 was cut as C-22 from the slaughter S-11.
pub fn d_102() -> Delivery { json.decode<Delivery>(d_102_file) }

pub fn batches_and_sites() -> Records {
  var known = Records {}
  for (id, file) in batch_files { known.batches[id] = :found(json.decode<Batch>(file)) }
  for (id, file) in site_files { known.sites[id] = :found(json.decode<Site>(file)) }

  known
}

// ## The records in demo/weighed/

pub const weighed_policy: [u8] = embed "../demo/weighed/policy.json"
const weighed_deliveries = embed "../demo/weighed/supplier/deliveries/"
const weighed_batches = embed "../demo/weighed/supplier/batches/"
const weighed_sites = embed "../demo/weighed/register/sites/"

// Each record by its code. They stay as JSON, so that a test can put any value in them.
pub fn weighed() -> Map<Text, json.Tree> {
  var files = Map<Text, json.Tree>()
  folders: [[(Str, [u8])]] = [weighed_deliveries, weighed_batches, weighed_sites]
  for folder in folders {
    for (code, file) in folder { files[code] = json.parse(file).tree() }
  }

  files
}
