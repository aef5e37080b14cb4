import sim
import ./questions
import ./records { Code, Delivery, Records, Tray }
import ./samples { batch, change_site, jan, records_of, shop_policy }

// The ways in which one long record can be referred to many times.
type Shape = split_and_remixed | listed_again_and_again | long_register_entry

// The records behind a batch "Top", which grow in step with `size`.
fn records_shaped(shape: Shape, size: Int) -> Records {
  carcasses = List.filled_by(size, at => batch("S{at}", :slaughter, 11))
  pool = batch("Pool", :mixing, 12, carcasses.map(carcass => carcass.id))
  cuts = List.filled_by(size, at => batch("C{at}", :cutting, 13, ["Pool"]))
  sources: List<Code> = match shape {
    :split_and_remixed => cuts.map(cut => cut.id)
    :listed_again_and_again => List.filled(size, pool.id)
    :long_register_entry => pool.sources
  }

  var known = records_of(carcasses + cuts + [pool, batch("Top", :mixing, 14, sources)])
  if shape is :long_register_entry {
    change_site(edit known, "slaughter-site", site => {
      site.approvals = List.filled(size, site.approvals[0])
    })
  }

  tray = Tray { label: "T", product: "Mince", batch: "Top" }
  known.deliveries["D"] = :found(Delivery { code: "D", date: jan(15), trays: [tray] })
  known
}

fn bytes_to_report_on(known: Records) -> Int {
  sim.bytes_allocated(() => {
    found = Report(["D"], :every_tray, known, shop_policy(), jan(25))
    expect render(found.entries[0], found).contains("\nVERIFIED: ")
    expect questions.render(found).is_empty()
  })
}

test "four times the records take about four times the copying, and not sixteen" {
  shape = each(Shape.all)
  expect bytes_to_report_on(records_shaped(shape, 800))
    <= 6 * bytes_to_report_on(records_shaped(shape, 200))
}
