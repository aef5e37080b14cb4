// Collects all the records behind some deliveries, and asks for each one only once.
import tasks
import ./records { Records }
import ./services { Services }

// These are small firms' servers, so we don't send them everything at once.
pub const max_calls = 8

pub fn records_behind(codes: [Text], servers: Services) -> Records {
  var known = Records {}, site_ids = Set<Text>(), wanted = Set<Text>()
  deliveries = tasks.map(codes, max_tasks: max_calls, code => servers.delivery(code))
  for at, code in codes { known.deliveries[code] = deliveries[at] }
  for lookup in deliveries {
    :found(delivery) = lookup else continue
    for tray in delivery.trays {
      if tray.batch is some(id) { wanted.add(id) }
    }
  }

  // Each round goes one generation further back.
  while not wanted.is_empty() {
    ids = wanted.keys()
    lookups = tasks.map(ids, max_tasks: max_calls, id => servers.batch(id))
    for at, id in ids { known.batches[id] = lookups[at] }

    wanted = Set()
    for lookup in lookups {
      :found(batch) = lookup else continue
      if batch.site is some(site) { site_ids.add(site) }
      for source in batch.sources {
        if not known.batches.has(source) { wanted.add(source) }
      }
    }
  }

  sites = site_ids.keys()
  entries = tasks.map(sites, max_tasks: max_calls, id => servers.site(id))
  for at, id in sites { known.sites[id] = entries[at] }

  known
}
