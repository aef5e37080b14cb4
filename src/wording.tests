import ./samples { every_finding, jan, passes_judgement }

test "a period is a day, a range or open" {
  expect period_text(jan(5), jan(5)) == "5 Jan 2027"
  expect period_text(jan(5), jan(12)) == "5 Jan 2027 to 12 Jan 2027"
  expect period_text(jan(5), none) == "5 Jan 2027 onward"
}

test "a weight has no trailing zeros" {
  expect weight_text(100) == "100 kg" and weight_text(10.32) == "10.32 kg"
  expect weight_text(0.001) == "0.001 kg" and weight_text(2_000_000) == "2000000 kg"
}

test "a line is printed as one line, whatever is in it" (lines: List<Text>) {
  printed = printable(lines)
  expect printed.count("\n") == lines.size
  expect printed.chars.all(c => c == '\n' or not c.is_unsafe_to_print())
}

test "our own words never pass judgement on the meat" (finding: Finding) {
  expect not passes_judgement(statement(finding), "{finding}")
}

// No list of words could rule out every way of passing judgement, so a change to these has to be
// read by a person, against rule 4.
test "each finding is stated in these words" {
  expected = """
    The delivery's date is in the future.
    The delivery record doesn't name this tray's batch.
    Batch B is dated 16 Jan 2027, after the delivery.
    The supplier's server has no record of this batch.
    This batch's code isn't one that can be looked up.
    The supplier's record of this batch couldn't be read (not JSON).
    This batch couldn't be looked up: the supplier's server refused access (status 401). Check SUPPLIER_TOKEN.
    This batch couldn't be looked up (status 503). Try again later.
    The record doesn't name the site.
    The record has no date.
    The record doesn't say which batches this came from.
    The record is of a slaughter, but also lists source batches.
    The record gives the slaughter method as gas, which the shop doesn't accept.
    The record's date is in the future.
    Its source S has a later date, 12 Jan 2027.
    The records go round in a loop, through its source S.
    The register has no entry for site A.
    The site's code, A, isn't one that can be looked up.
    The register's entry for site A couldn't be read (not JSON).
    Site A couldn't be looked up: the register's server refused access (status 403).
    Site A couldn't be looked up (status 503). Try again later.
    The entry for site A is from Other, who isn't the shop's certifier.
    The register shows no approval for slaughter at this site on that day.
    The register shows a suspension: 10 Jan 2027 onward.
    The shop's policy doesn't accept the method: gas or bolt.
    The register records only gas or bolt at this site on that day, which the shop doesn't accept.
    The record doesn't say which method was used, and the shop accepts only some.
    The register doesn't record the method unstunned at this site on that day.
    The register records no method at this site on that day.
    The delivery record has no usable weight for this tray.
    The record has no usable weight for this batch.
    The record has no usable weight for what it used of S.
    The record says that it used batch S, but doesn't list that as a source.
    The record shows 10.5 kg made from only 6 kg.
    The records show that 16.321 kg was taken from this batch's 16 kg.
    The totals are incomplete, as a delivery or a batch in this run couldn't be looked up.
    """
  expect every_finding().map(finding => statement(finding)).join("\n") == expected
}
