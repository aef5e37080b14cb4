// Asks the supplier and the certifier for one record at a time. No lookup fails: it says why its
// record is absent, so that the other trays can still be traced.
import error
import settings
import web
import ./record_reading { has_distinct_labels, read_batch, read_delivery, read_site }
import ./records { Batch, Delivery, Lookup, Site }
import ./waiting

pub type Services { supplier: web.Client, register: web.Client }

// The register is public. The supplier's token, if there is one, goes only to the supplier.
pub fn from_env() -> Services {
  supplier_url = settings.url("SUPPLIER_URL") else fail error.other("SUPPLIER_URL isn't set")
  register_url = settings.url("REGISTER_URL") else fail error.other("REGISTER_URL isn't set")
  var supplier = client_for(supplier_url)
  if settings.has("SUPPLIER_TOKEN") {
    supplier.auth = web.bearer_from_env("SUPPLIER_TOKEN", supplier_url)
  }

  Services { supplier, register: client_for(register_url) }
}

fn client_for(url: Url) -> web.Client { web.Client { site: web.site(url) } }

// A reply may end by just closing the connection, since a part of a record is never valid JSON.
const record_request = web.Request { allow_close_delimited: true }

pub fn Services.delivery(self, code: Str) -> Lookup<Delivery> {
  claim if result is :found(delivery) { delivery.code == code and has_distinct_labels(delivery) }

  read_delivery(waiting.send(@supplier, "/deliveries/{code}", record_request), code)
}

pub fn Services.batch(self, id: Str) -> Lookup<Batch> {
  claim if result is :found(batch) { batch.id == id }

  read_batch(waiting.send(@supplier, "/batches/{id}", record_request), id)
}

pub fn Services.site(self, id: Str) -> Lookup<Site> {
  claim if result is :found(site) { site.id == id }

  read_site(waiting.send(@register, "/sites/{id}", record_request), id)
}
