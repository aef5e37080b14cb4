import sim
import ./policy { Policy }
import ./records { Batch, Delivery, Tray }
import ./samples { batch, every_finding, jan, passes_judgement, records_of, shop_policy }

test "a question names its batch, or else the site or the delivery that it's about" (
  finding: Finding,
) {
  text = question("batch B-17", finding) else return
  match finding {
    :no_entry(site, _) | :other_certifier(site, _) => expect text.contains("site {site}")
    :delivery_in_future(code, _) => expect text.contains("delivery {code}")
    else => expect text.contains("batch B-17")
  }

  expect text.contains("?")
}

test "a question never passes judgement on the meat" (finding: Finding) {
  text = question("batch B", finding) else return
  expect not passes_judgement(text, "{finding}")
}

// As with the statements, a change to these has to be read against rule 4.
test "each finding is asked about in these words" {
  expected = """
    On what day did delivery D come? Its date, 30 Jan 2027, is in the future.
    Which batch did tray T come from?
    Batch B is dated 16 Jan 2027, but tray T came on 15 Jan 2027. Which date is right?
    Can you send the record for batch B? Your server doesn't have it.
    Is there another code for batch B? That one can't go in a web address.
    Can you correct the record for batch B? We couldn't read it (not JSON).
    At which site was batch B produced?
    On what day was batch B produced?
    Which batches went into batch B?
    Is batch B a slaughter, or made from other batches? Its record says both.
    How were the animals in batch B slaughtered? Its record says gas, which we don't accept.
    On what day was batch B produced? Its date, 30 Jan 2027, is in the future.
    Batch S is dated 12 Jan 2027, but went into batch B on 11 Jan 2027. Which date is right?
    Did batch S really go into batch B? That would make it its own source.
    Is site A in our certifier's register under another code? We found no entry for it.
    Is there another code for site A? That one can't go in a web address.
    Is site A approved by our certifier too? The entry that we found is from Other.
    Which approval covered the slaughter of batch B at site A on 12 Jan 2027? The register shows none.
    Was batch B really produced at site A on 12 Jan 2027? The register shows a suspension: 10 Jan 2027 onward.
    Can you confirm the method for batch B, slaughtered at site A on 12 Jan 2027? We don't accept gas or bolt.
    Can you confirm the method for batch B, slaughtered at site A on 12 Jan 2027? Its record says unstunned, but the register has only gas or bolt, which we don't accept.
    Which method was used for batch B, slaughtered at site A on 12 Jan 2027: unstunned or bolt?
    Can the certifier confirm the method unstunned for batch B, slaughtered at site A on 12 Jan 2027? The register doesn't record it.
    Which method was used for batch B, slaughtered at site A on 12 Jan 2027, and can the certifier confirm it?
    What was the weight of the meat in tray T?
    What weight of meat did batch B yield?
    What weight of batch S went into batch B?
    Did batch S go into batch B? Its record says that it was used, but doesn't list it as a source.
    What else went into batch B? It weighed 10.5 kg, but used only 6 kg.
    Can you check the weights for batch B? It weighed 16 kg, but 16.321 kg was taken from it.
    """
  asked = every_finding().filter_map(finding => {
    question(
      if finding is :no_batch | :after_delivery(_, _, _) | :no_tray_weight {
        "tray T"
      } else {
        "batch B"
      },
      finding,
    )
  })

  expect asked.join("\n") == expected
}

// One lamb vouches for this many trays.
fn bytes_to_ask_about(tray_count: Int) -> Int {
  var known = records_of([Batch { ..batch("Lamb", :slaughter, 11), kg: 20 }])
  trays = List.filled_by(tray_count, at => Tray {
    label: "T{at}",
    product: "Chops",
    batch: "Lamb",
    kg: 10,
  })

  known.deliveries["D"] = :found(Delivery { code: "D", date: jan(15), trays })
  sim.bytes_allocated(() => {
    found = Report(
      ["D"],
      :every_tray,
      known,
      Policy { ..shop_policy(), weight_tolerance_percent: 2 },
      jan(25),
    )
    expect found.entries.all(entry => entry.verdict() is :unverified)
    expect lines_for(found) is [_, asked, _] and asked.count(" took 10 kg") == tray_count
  })
}

test "the list of who took how much isn't made again for each tray that's in it" {
  expect bytes_to_ask_about(800) <= 6 * bytes_to_ask_about(200)
}
