// A model of the checks on weights, written from the rules for them. It starts from the batches of
// flaws.tests, with weights that balance exactly, and says which gaps any changes should lead to.
import server/scenarios { FakeResponse }
import ./flaws { Flaws, Part, flawed_replies, sources }
import ./servers { Replies }

pub type Van = early | late

// Weights are in half kilos, so that sums often land exactly on a limit.
type Halves = Int where 1 <= it <= 24

pub data Parcel { van: Van, part: Part, halves: Halves? }
data Entry { user: Part, source: Part, halves: Halves? }

pub type Change = weigh(Part, Halves?) | use(Entry) | forget_uses(Part) | deliver(Parcel)

// A tray's label is its place in `trays`, and its delivery's code is its van's name.
pub data Scales { made: Map<Part, Int?>, entries: List<Entry>, trays: List<Parcel> }

pub fn scales_after(changes: [Change]) -> Scales {
  var scales = Scales {
    made: Map.of_pairs([(:ewe, 40), (:ram, 20), (:leg, 20), (:neck, 20), (:mince, 30)]),
    entries: [],
    trays: [
      Parcel { van: :early, part: :leg, halves: 10 },
      Parcel { van: :late, part: :mince, halves: 20 },
    ],
  }

  for user in Part.all {
    for source in sources(user) {
      scales.entries.push(Entry { user, source, halves: if user is :mince { 10 } else { 20 } })
    }
  }

  for change in changes {
    match change {
      :weigh(part, halves) => scales.made[part] = halves
      :use(entry) => scales.entries.push(entry)
      :forget_uses(part) => scales.entries.retain(entry => entry.user != part)
      :deliver(tray) => scales.trays.push(tray)
    }
  }

  scales
}

// ## What the servers send

fn kg_field(halves: Int?) -> Text {
  known = halves else return `"kg": null`
  "\"kg\": {known / 2}.{known % 2 * 5}"
}

// The replies with these flaws, and the deliveries. Each record that can be read has its weights.
pub fn Scales.replies(self, flaws: Flaws) -> Replies {
  var replies = flawed_replies(flaws)
  for part in Part.all {
    if flaws.get(part) is some(flaw) and flaw.hides_sources { continue }
    used = @entries
      .filter(entry => entry.user == part)
      .map(entry => "\{\"batch\": \"{entry.source.name}\", {kg_field(entry.halves)}\}")
    weights = "{kg_field(@made[part])}, \"used\": [{used.join(", ")}]"
    edit reply = replies["/batches/{part.name}"]
    reply.body = "\{{weights}, {reply.body[1..]}"
  }

  for van in Van.all {
    var trays = List<Text>()
    for label, tray in @trays {
      if tray.van != van { continue }
      fields = "\"label\": \"{label}\", \"batch\": \"{tray.part.name}\", {kg_field(tray.halves)}"
      trays.push("\{\"product\": \"Lamb\", {fields}\}")
    }

    fields = "\"code\": \"{van.name}\", \"trays\": [{trays.join(", ")}]"
    body = "\{\"date\": \"2027-01-15\", {fields}\}"
    replies["/deliveries/{van.name}"] = FakeResponse { body }
  }

  replies
}

// ## What should be found

// `part` and the batches behind it, if their records can be read.
fn readable_behind(part: Part, flaws: Flaws) -> Set<Part> {
  if flaws.get(part) is some(flaw) and flaw.hides_sources { return Set() }

  var parts = Set.of([part])
  for source in sources(part) { parts.add_all(readable_behind(source, flaws)) }

  parts
}

fn is_over(figure: Int, other: Int, percent: Int) -> Bool {
  figure > other and 100 * (figure - other) > percent * min(figure, other)
}

// How each question about an unlisted source that's behind this tray should begin. These are asked
// with weights on or off.
pub fn Scales.unlisted_behind(self, label: Int, flaws: Flaws) -> Set<Text> {
  behind = readable_behind(@trays[label].part, flaws)
  Set.of(
    @entries
      .filter(entry => behind.has(entry.user) and not sources(entry.user).has(entry.source))
      .map(entry => "Did batch {entry.source.name} go into batch {entry.user.name}?")
  )
}

// How each question about a weight that's behind this tray should begin.
pub fn Scales.gaps_behind(self, label: Int, flaws: Flaws, percent: Int) -> List<Text> {
  tray = @trays[label]
  var gaps = List<Text>()
  if tray.halves is none {
    gaps.push("What was the weight of the meat in tray {label} ")
  }

  for part in readable_behind(tray.part, flaws) { gaps.append(@gaps_in(part, flaws, percent)) }

  gaps
}

fn Scales.gaps_in(self, part: Part, flaws: Flaws, percent: Int) -> List<Text> {
  var gaps = List<Text>()
  own = @entries.filter(entry => entry.user == part)
  var is_whole = own.all(entry => entry.halves is not none)
  for other in sources(part) {
    entries = own.filter(entry => entry.source == other)
    if entries.is_empty() or entries.any(entry => entry.halves is none) {
      gaps.push("What weight of batch {other.name} went into batch {part.name}?")
      is_whole = false
    }
  }

  made = @made[part] else return gaps + ["What weight of meat did batch {part.name} yield?"]
  used = own.sum(entry => entry.halves else 0)
  if part.activity is not :slaughter and is_whole and is_over(made, used, percent) {
    gaps.push(
      "What else went into batch {part.name}? It weighed {kilos(made)}, but used only {kilos(used)}."
    )
  }

  in_trays = @trays.filter(tray => tray.part == part).sum(tray => tray.halves else 0)
  in_batches = @entries
    .filter(entry => entry.source == part)
    .filter(entry => @trays.any(tray => readable_behind(tray.part, flaws).has(entry.user)))
    .sum(entry => entry.halves else 0)
  taken = in_trays + in_batches
  if is_over(taken, made, percent) {
    gaps.push(
      "Can you check the weights for batch {part.name}? It weighed {kilos(made)}, but {kilos(taken)} was"
    )
  }

  gaps
}

fn kilos(halves: Int) -> Text {
  if halves % 2 == 0 { "{halves / 2} kg" } else { "{halves / 2}.5 kg" }
}
