// Collects all the records behind some deliveries, and asks for each one only once.
import tasks
import ./records { Batch, Delivery, Lookup, Records }
import ./services { Services }

// These are small firms' servers, so we don't send them everything at once.
const max_calls = 8

type Lookups<T> = Map<Text, Lookup<T>>

pub fn records_behind(codes: [Text], servers: Services) -> Records {
  // Every record that a tray depends on is looked up. No other delivery is, to swell the totals.
  claim every code: Text { result.deliveries.has(code) == codes.has(code) }
  claim every _, lookup in result.deliveries {
    if lookup is :found(delivery) {
      every tray in delivery.trays {
        if tray.batch is some(id) { result.batches.has(id) }
      }
    }
  }

  claim every _, lookup in result.batches {
    if lookup is :found(batch) {
      (batch.site is not some(id) or result.sites.has(id))
        and every source in batch.sources { result.batches.has(source) }
    }
  }

  deliveries = look_up(codes, code => servers.delivery(code))
  batches = batches_behind(batches_named(deliveries), servers)
  sites = look_up(sites_named(batches).keys(), id => servers.site(id))
  Records { deliveries, batches, sites }
}

fn look_up<T: Owned>(ids: [Text], ask: concurrent fn(Text) -> Lookup<T>) -> Lookups<T> {
  claim every id: Text { result.has(id) == ids.has(id) }

  answers = tasks.map(ids, max_tasks: max_calls, id => ask(id))
  var lookups = Map<Text, Lookup<T>>()
  for at, answer in take answers { lookups[ids[at]] = answer }

  lookups
}

fn batches_behind(first: Set<Text>, servers: Services) -> Lookups<Batch> {
  claim every id in first { result.has(id) }
  claim every _, lookup in result {
    if lookup is :found(batch) {
      every source in batch.sources { result.has(source) }
    }
  }

  // Each round goes one generation further back.
  var batches = Map<Text, Lookup<Batch>>(), wanted = first
  while not wanted.is_empty() {
    invariant every id in first { batches.has(id) or wanted.has(id) }
    invariant every _, lookup in batches {
      if lookup is :found(batch) {
        every source in batch.sources { batches.has(source) or wanted.has(source) }
      }
    }

    generation = look_up(wanted.keys(), id => servers.batch(id))
    add_all(edit batches, generation)
    wanted = new_sources(generation, batches)
  }

  batches
}

fn add_all(edit batches: Lookups<Batch>, more: Lookups<Batch>) {
  claim every id: Text {
    batches.get(id) == if more.has(id) { more.get(id) } else { (old batches).get(id) }
  }

  for id, lookup in more { batches[id] = lookup }
}

fn batches_named(deliveries: Lookups<Delivery>) -> Set<Text> {
  claim every _, lookup in deliveries {
    if lookup is :found(delivery) {
      every tray in delivery.trays {
        if tray.batch is some(id) { result.has(id) }
      }
    }
  }

  var ids = Set<Text>()
  for _, lookup in deliveries {
    :found(delivery) = lookup else continue
    for tray in delivery.trays {
      if tray.batch is some(id) { ids.add(id) }
    }
  }

  ids
}

fn new_sources(generation: Lookups<Batch>, so_far: Lookups<Batch>) -> Set<Text> {
  claim every _, lookup in generation {
    if lookup is :found(batch) {
      every source in batch.sources { so_far.has(source) or result.has(source) }
    }
  }

  claim every id in result { not so_far.has(id) }

  var ids = Set<Text>()
  for _, lookup in generation {
    :found(batch) = lookup else continue
    for source in batch.sources {
      if not so_far.has(source) { ids.add(source) }
    }
  }

  ids
}

fn sites_named(batches: Lookups<Batch>) -> Set<Text> {
  claim every _, lookup in batches {
    if lookup is :found(batch) and batch.site is some(id) { result.has(id) }
  }

  var ids = Set<Text>()
  for _, lookup in batches {
    if lookup is :found(batch) and batch.site is some(id) { ids.add(id) }
  }

  ids
}
