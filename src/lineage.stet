// Finds the batches that went into another, by following the sources in the supplier's records.
import ./records { Code, Records }

// ## The terms that the claims use

pub spec fn is_source(source: Text, of: Text, known: Records) -> Bool {
  known.batch(of) is :found(batch) and any listed in batch.sources { listed == source }
}

// `line` starts at the batch `first`, and goes from each batch to one of its sources.
pub spec fn is_lineage(line: [Text], first: Text, known: Records) -> Bool {
  line.size > 0
    and line[0] == first
    and every i in 1..line.size { is_source(line[i], line[i - 1], known) }
}

// `id` is the batch `first`, or can be reached from it by following sources.
pub spec fn went_into(id: Text, first: Text, known: Records) -> Bool {
  opaque
  any line: [Text] { is_lineage(line, first, known) and line[line.size - 1] == id }
}

// Following sources from `first` can lead back to a batch that was passed on the way.
pub spec fn has_loop(first: Text, known: Records) -> Bool {
  opaque
  any line: [Text] {
    is_lineage(line, first, known)
      and any passed in line { is_source(passed, line[line.size - 1], known) }
  }
}

pub spec fn has_no_repeats(ids: [Text]) -> Bool {
  every later in 0..ids.size {
    every earlier in 0..later { ids[earlier] != ids[later] }
  }
}

pub spec fn follows_its_sources(order: [Text], at: Int, known: Records) -> Bool {
  0 <= at < order.size and every source in known.sources(order[at]) {
    any earlier in 0..at { order[earlier] == source }
  }
}

// ## The search

// A batch whose sources are being visited. `unvisited` is in reverse, so that the next is last.
type Visit { batch: Text, unvisited: List<Code> }

// Returns `first` and each batch that went into it, each after its sources, except where the
// records go round in a loop. It keeps its own stack, since the supplier decides how long a chain
// is.
pub fn batches_in(first: Text, known: Records) -> List<Text> {
  claim result.size > 0 and result[result.size - 1] == first
  claim has_no_repeats(result)
  claim every id: Text { result.has(id) == went_into(id, first, known) }
  claim has_loop(first, known)
    or every at in 0..result.size { follows_its_sources(result, at, known) }

  var order = List<Text>(), seen = Set.of([first])
  var path: List<Visit> = [Visit { batch: first, unvisited: known.sources(first).reversed() }]
  spec var line: [Text] = [first]  // The batches on the path.
  while not path.is_empty() {
    invariant line.size == path.size and every at, visit in path { visit.batch == line[at] }
    invariant if path.is_empty() {
      order.size > 0 and order[order.size - 1] == first
    } else {
      is_lineage(line, first, known)
    }

    invariant every id: Text { seen.has(id) == (order.has(id) or line.has(id)) }
    invariant has_no_repeats(order) and has_no_repeats(line)
    invariant every id in line { not order.has(id) }
    invariant every visit in path {
      every source in visit.unvisited { is_source(source, visit.batch, known) }
    }

    invariant every visit in path {
      every source in known.sources(visit.batch) { seen.has(source) or visit.unvisited.has(source) }
    }

    invariant every id in order { went_into(id, first, known) }
    invariant every id in order {
      every source in known.sources(id) { seen.has(source) }
    }

    invariant has_loop(first, known)
      or every at in 0..order.size { follows_its_sources(order, at, known) }

    if path[path.size - 1].unvisited.pop() is some(source) {
      if seen.add(source) {
        spec line = line + [source]
        path.push(Visit { batch: source, unvisited: known.sources(source).reversed() })
      }
    } else {
      proof end_of_lineage(line, first, known)
      order.push(path.remove(path.size - 1).batch)
      spec line = line[..line.size - 1]
    }
  }

  proof nothing_is_left_out(order, first, known)
  order
}

proof fn end_of_lineage(line: [Text], first: Text, known: Records) {
  require is_lineage(line, first, known), line.size <= 1 << 48

  claim went_into(line[line.size - 1], first, known)
  claim has_loop(first, known)
    or every source in known.sources(line[line.size - 1]) { not line.has(source) }
}

// A list that has the sources of each of its batches has all that went into them.
proof fn nothing_is_left_out(ids: [Text], first: Text, known: Records) {
  require ids.has(first)
  require every id in ids {
    every source in known.sources(id) { ids.has(source) }
  }

  claim every id: Text {
    if went_into(id, first, known) { ids.has(id) }
  }
}

// Batches that go round in a loop can't each come after their sources.
pub proof fn order_rules_out_loops(order: [Text], first: Text, known: Records) {
  require order.has(first) and has_no_repeats(order)

  claim if every at in 0..order.size { follows_its_sources(order, at, known) } {
    not has_loop(first, known)
  }

  if every at in 0..order.size { follows_its_sources(order, at, known) } {
    prove every line: [Text] {
      if is_lineage(line, first, known) {
        every passed in line { not is_source(passed, line[line.size - 1], known) }
      }
    } by {
      lineage_goes_earlier(order, line, first, known)
    }
  }
}

spec fn position(id: Text, order: [Text]) -> Int { order.find(id) else -1 }

proof fn lineage_goes_earlier(order: [Text], line: [Text], first: Text, known: Records) {
  require order.has(first) and has_no_repeats(order) and is_lineage(line, first, known)
  require every at in 0..order.size { follows_its_sources(order, at, known) }

  claim every passed in line {
    0 <= position(line[line.size - 1], order) <= position(passed, order)
  }

  if line.size > 1 {
    lineage_goes_earlier(order, line[..line.size - 1], first, known)
  }
}

pub proof fn more_records_keep_lineages(known: Records, more: Records) {
  require every id, lookup in known.batches { identical(more.batch(id), lookup) }

  claim every id: Text, first: Text {
    if went_into(id, first, known) { went_into(id, first, more) }
  }

  prove every line: [Text], first: Text {
    if is_lineage(line, first, known) { is_lineage(line, first, more) }
  }
}
