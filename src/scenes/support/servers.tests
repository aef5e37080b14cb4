// A fake supplier and a fake register. Like a file server, they have one reply for each path.
import json { Json }
import server/scenarios { FakeResponse, PeerRequest, Peers }
import /src/records { Batch, Delivery, Site }

// Each path is decoded, as in "/batches/S/2".
pub type Replies = Map<Text, FakeResponse>

// A request for a path in `dropped` uses up that entry, and its connection is lost after 15
// seconds.
pub shared type Servers {
  pub replies: Replies = Map(),
  pub busy_for: Int = 0,  // This many requests get a 503.
  pub dropped: List<Text> = [],
}

pub Servers is Peers {
  fn respond(edit self, request: PeerRequest) -> FakeResponse {
    if @busy_for > 0 {
      @busy_for -= 1
      return FakeResponse { status: 503 }
    }

    token = request.header("authorization")
    if request.peer == "register" {
      expect token is none  // The supplier's token goes nowhere else.
    } else if token != "Bearer placeholder-token" {
      return FakeResponse { status: 401 }
    }

    ["GET", folder, code] = request.route else return FakeResponse { status: 404 }
    keeper = if folder == "sites" { "register" } else { "supplier" }
    if request.peer != keeper { return FakeResponse { status: 404 } }

    path = "/{folder}/{code}"
    if @dropped.find(path) is some(at) {
      _ = @dropped.remove(at)
      return FakeResponse { status: 0, delay_ms: 15_000 }
    }

    @reply_to(path)
  }
}

pub fn Servers.reply_to(self, path: Str) -> FakeResponse {
  @replies.get(path) else FakeResponse { status: 404 }
}

with Peers = Servers {}

// ## Serving a record

pub fn reply_with<T: Json>(record: T) -> FakeResponse { FakeResponse { body: json.encode(record) } }

pub fn serve_delivery(delivery: Delivery) {
  Peers.replies["/deliveries/{delivery.code}"] = reply_with(delivery)
}

pub fn serve_batch(batch: Batch) { Peers.replies["/batches/{batch.id}"] = reply_with(batch) }
pub fn serve_site(site: Site) { Peers.replies["/sites/{site.id}"] = reply_with(site) }

// ## Changing a record that's served
// A `field` starts with its record's code, as in "D-101/trays/0/kg".

// Sets the field to this JSON, or leaves it out.
pub fn set_field(field: Str, value: Str?) {
  change_record(field, (edit record, steps) => match value {
    some(text) => record.put_at(steps, json.parse(text).tree())
    none => record.remove_at(steps) is not none
  })
}

// Adds this JSON at the end of a list.
pub fn add_item(field: Str, item: Str) {
  change_record(field, (edit record, steps) => record.push_at(steps, json.parse(item).tree()))
}

// `change` returns whether it found the field.
fn change_record(field: Str, change: fn(edit json.Tree, [Str]) -> Bool) {
  steps = field.split('/').list()
  paths = Peers.replies.keys().filter(path => path.ends_with("/{steps[0]}"))
  [path] = paths else panic("just one record has that code")
  var record = json.parse(Peers.reply_to(path).body).tree()
  expect change(edit record, steps[1..])
  Peers.replies[path] = FakeResponse { body: record.json() }
}
