// Collects the records that the selected trays depend on, and asks for each one only once.
import tasks
import ./lineage { batches_in, more_records_keep_lineages, went_into }
import ./policy { Policy }
import ./records { Batch, Delivery, Lookup, Records, Tray }
import ./selection { Selection }
import ./services { Services }

// These are small firms' servers, so we don't send them everything at once.
const max_calls = 8

type Lookups<T> = Map<Text, Lookup<T>>

// ## The terms that the claims use

// A selected tray names this batch as its own.
spec fn is_named(id: Text, selected: Selection, deliveries: Lookups<Delivery>) -> Bool {
  any _, lookup in deliveries {
    lookup is :found(delivery) and names(delivery.trays, id, selected)
  }
}

spec fn names(trays: [Tray], id: Text, selected: Selection) -> Bool {
  any tray in trays {
    selected.includes(tray) and tray.batch is some(own) and own == id
  }
}

// This batch went into a selected tray.
spec fn is_behind(id: Text, selected: Selection, known: Records) -> Bool {
  any first: Text {
    is_named(first, selected, known.deliveries) and went_into(id, first, known)
  }
}

// The run shows this batch, if it has its record. Only a run that looks for a label can have
// others, which it looked up for the totals.
spec fn is_shown(id: Text, selected: Selection, known: Records) -> Bool {
  selected is :every_tray or is_behind(id, selected, known)
}

// A batch that the run shows was made at this site.
spec fn is_site_behind(site: Text, selected: Selection, known: Records) -> Bool {
  any id: Text {
    is_shown(id, selected, known) and was_made_at(site, id, known)
  }
}

spec fn was_made_at(site: Text, id: Text, known: Records) -> Bool {
  known.batch(id) is :found(batch) and batch.site is some(own) and own == site
}

// ## The lookups

pub fn records_behind(
  codes: [Text],
  selected: Selection,
  shop: Policy,
  servers: Services,
) -> Records {
  // Every record that a selected tray depends on is looked up. No other delivery is, to swell the
  // totals.
  claim every code: Text { result.deliveries.has(code) == codes.has(code) }
  claim every _, lookup in result.deliveries {
    if lookup is :found(delivery) {
      every tray in delivery.trays {
        if selected.includes(tray) and tray.batch is some(id) { result.batches.has(id) }
      }
    }
  }

  claim every _, lookup in result.batches {
    if lookup is :found(batch) {
      every source in batch.sources { result.batches.has(source) }
    }
  }

  // The register is asked about the sites of the batches that are shown, and no others.
  claim every id: Text { result.sites.has(id) == is_site_behind(id, selected, result) }

  // With weights on, showing just one tray leaves no other tray's batches out of the totals.
  claim if shop.checks_weights() and selected.is_found_in(result.deliveries) {
    every id: Text {
      if is_named(id, :every_tray, result.deliveries) { result.batches.has(id) }
    }
  }

  deliveries = look_up(codes, code => servers.delivery(code))

  // Another tray's batch may have taken from one of ours, and only its own record would say so.
  needs_totals = shop.checks_weights() and selected.is_found_in(deliveries)
  followed: Selection = if needs_totals { :every_tray } else { selected }
  batches = batches_behind(batches_named(deliveries, followed), servers)

  var known = Records { deliveries, batches }
  spec without_sites = known
  known.sites = look_up(sites_behind(selected, known).keys(), id => servers.site(id))
  proof more_records_keep_lineages(without_sites, known)
  proof more_records_keep_lineages(known, without_sites)
  known
}

fn look_up<T: Owned>(ids: [Text], ask: concurrent fn(Text) -> Lookup<T>) -> Lookups<T> {
  claim every id: Text { result.has(id) == ids.has(id) }

  answers = tasks.map(ids, max_tasks: max_calls, id => ask(id))
  var lookups = Map<Text, Lookup<T>>()
  for at, answer in take answers { lookups[ids[at]] = answer }

  lookups
}

fn batches_behind(first: Set<Text>, servers: Services) -> Lookups<Batch> {
  claim every id in first { result.has(id) }
  claim every _, lookup in result {
    if lookup is :found(batch) {
      every source in batch.sources { result.has(source) }
    }
  }

  // Each round goes one generation further back.
  var batches = Map<Text, Lookup<Batch>>(), wanted = first
  while not wanted.is_empty() {
    invariant every id in first { batches.has(id) or wanted.has(id) }
    invariant every _, lookup in batches {
      if lookup is :found(batch) {
        every source in batch.sources { batches.has(source) or wanted.has(source) }
      }
    }

    generation = look_up(wanted.keys(), id => servers.batch(id))
    add_all(edit batches, generation)
    wanted = new_sources(generation, batches)
  }

  batches
}

fn add_all(edit batches: Lookups<Batch>, more: Lookups<Batch>) {
  claim every id: Text {
    batches.get(id) == if more.has(id) { more.get(id) } else { (old batches).get(id) }
  }

  for id, lookup in more { batches[id] = lookup }
}

fn batches_named(deliveries: Lookups<Delivery>, selected: Selection) -> Set<Text> {
  claim every id: Text { result.has(id) == is_named(id, selected, deliveries) }

  var ids = Set<Text>()
  for _, lookup in deliveries {
    invariant every id: Text {
      ids.has(id) == any code, earlier in deliveries {
        not _rest.has(code) and earlier is :found(record) and names(record.trays, id, selected)
      }
    }

    :found(delivery) = lookup else continue
    spec had = ids
    for done, tray in delivery.trays {
      invariant every id: Text {
        ids.has(id) == (had.has(id) or names(delivery.trays[..done], id, selected))
      }

      if selected.includes(tray) and tray.batch is some(id) { ids.add(id) }
    }
  }

  ids
}

fn new_sources(generation: Lookups<Batch>, so_far: Lookups<Batch>) -> Set<Text> {
  claim every _, lookup in generation {
    if lookup is :found(batch) {
      every source in batch.sources { so_far.has(source) or result.has(source) }
    }
  }

  claim every id in result { not so_far.has(id) }

  var ids = Set<Text>()
  for _, lookup in generation {
    :found(batch) = lookup else continue
    for source in batch.sources {
      if not so_far.has(source) { ids.add(source) }
    }
  }

  ids
}

fn sites_behind(selected: Selection, known: Records) -> Set<Text> {
  claim every id: Text { result.has(id) == is_site_behind(id, selected, known) }

  shown = batches_shown(selected, known)
  var ids = Set<Text>()
  for done, step in shown {
    invariant every site: Text {
      ids.has(site) == any at in 0..done { was_made_at(site, shown[at], known) }
    }

    if known.batch(step) is :found(batch) and batch.site is some(id) { ids.add(id) }
  }

  ids
}

fn batches_shown(selected: Selection, known: Records) -> List<Text> {
  claim every id: Text {
    if known.batches.has(id) { result.has(id) == is_shown(id, selected, known) }
  }

  // This saves following the sources again from each of what may be thousands of trays.
  if selected is :every_tray { return known.batches.keys() }

  named = batches_named(known.deliveries, selected)
  var behind = Set<Text>()
  for first in named {
    invariant every id: Text {
      behind.has(id) == any done in named { not _rest.has(done) and went_into(id, done, known) }
    }

    behind.extend(batches_in(first, known))
  }

  prove every id: Text { behind.has(id) == is_behind(id, selected, known) }
  behind.keys()
}
