// What a card shows.
import server/scenarios { Peers, run_command, write_file }
import /src/records { Approval, Batch, Suspension }
import /src/samples { approved_site, batch, jan }
import ./support/servers { Servers, serve_batch, serve_delivery, serve_site }
import ./support/shop { delivery, with_samples }

with scenarios, Peers = Servers {}

test "a verified tray's card shows every step" {
  with_samples(() => {
    expected = """
      == Tray Good-M: Mince ==
      VERIFIED: every step back to slaughter was approved, and meets the shop's policy.
      Slaughtered: 11 Jan 2027 to 12 Jan 2027
      Delivered:   15 Jan 2027, in delivery Good
      Checked:     1 Mar 2027, against the register of Pennine Halal Board

        Batch S1: slaughter on 11 Jan 2027 at site slaughter-site, slaughter-site Ltd
          Approval: P-slaughter-site, 10 Jan 2027 to 20 Jan 2027
          Method in the register: unstunned
        Batch C: cutting on 13 Jan 2027 at site cutting-site, cutting-site Ltd
          From: S1
          Approval: P-cutting-site, 10 Jan 2027 to 20 Jan 2027
        Batch S/2: slaughter on 12 Jan 2027 at site slaughter-site, slaughter-site Ltd
          Approval: P-slaughter-site, 10 Jan 2027 to 20 Jan 2027
          Method in the register: unstunned
        Batch M: mixing on 14 Jan 2027 at site mixing-site, mixing-site Ltd
          From: C, S/2
          Approval: P-mixing-site, 10 Jan 2027 to 20 Jan 2027

      == Tray Good-C: Chops ==
      """
    expect run_command("Good").stdout.starts_with(expected)
  })
}

test "a missing record is called unverified, and the slaughter date partial" {
  with_samples(() => {
    cards = run_command("Gap").stdout
    expect cards.count("\nUNVERIFIED: ") == 2 and not cards.contains("OUTSIDE")
    expect cards.contains("Slaughtered: 11 Jan 2027, for the part that could be traced\n")
    expect cards.contains("Batch Lost\n    ! The supplier's server has no record of this batch.\n")
  })
}

test "a card gives the reason when the fault is in the tray's own record" {
  with_samples(() => {
    expected = """
      == Tray U: Liver ==
      UNVERIFIED: some steps couldn't be confirmed. That is not a finding about the meat.
      Slaughtered: not known
      Delivered:   15 Jan 2027, in delivery Unnamed
      Checked:     1 Mar 2027, against the register of Pennine Halal Board

        ! The delivery record doesn't name this tray's batch.
      """
    expect run_command("Unnamed").stdout.starts_with(expected)
    expect run_command("Early").stdout
      .contains("\n  ! Batch P is dated 16 Jan 2027, after the delivery.\n")
  })
}

test "the supplier's method is shown apart from the register's" {
  with_samples(() => {
    serve_batch(Batch { ..batch("S1", :slaughter, 11), method: "stunned" })
    expected = """
          Method in the register: unstunned
          Method stated by the supplier: stunned
          ! The register doesn't record the method stunned at this site on that day.
        Batch C
      """
    expect run_command("Good").stdout.contains(expected)
  })
}

test "a suspension is shown with its dates" {
  with_samples(() => {
    cards = run_command("Bad").stdout
    expect cards.starts_with("== Tray Bad-B: Shanks ==\nOUTSIDE SHOP POLICY: ")
    expect cards.contains("! The register shows a suspension: 8 Jan 2027 to 10 Jan 2027.\n")
  })
}

test "a card quotes the approval and the suspension that cover the work, among others" {
  var site = approved_site("slaughter-site", :slaughter)
  cutting = Approval { reference: "Cutting", activity: :cutting, from: jan(1), until: jan(31) }
  site.approvals.insert(0, cutting)
  site.suspensions = [
    Suspension { activity: none, from: jan(1), until: jan(2) },
    Suspension { activity: none, from: jan(8), until: jan(10) },
  ]
  with_samples(() => {
    serve_site(site)
    expected = """
      slaughter-site Ltd
          Approval: P-slaughter-site, 10 Jan 2027 to 20 Jan 2027
          Method in the register: unstunned
          ! The register shows a suspension: 8 Jan 2027 to 10 Jan 2027.
      """
    expect run_command("Bad").stdout.contains(expected)
  })
}

test "a delivery that's unknown or empty gets a card too" {
  with_samples(() => {
    (code, reason) = each(
      ("Unknown", "The supplier's server has no record of this delivery."),
      ("Empty", "The supplier's record of this delivery lists no trays."),
    )
    expected = """
      == Delivery {code} ==
      UNVERIFIED: some steps couldn't be confirmed. That is not a finding about the meat.
        ! {reason}

      == Questions
      """
    expect run_command(code).stdout.starts_with(expected)
  })
}

test "another certifier's approvals aren't shown" {
  with_samples(() => {
    write_file("policy.json", `{"certifier": "Other", "accepted_methods": ["unstunned"]}`)
    cards = run_command("Good").stdout
    expect cards.count("\nUNVERIFIED: ") == 2 and not cards.contains("Approval:")
  })
}

test "a supplier's text can't forge a verdict" {
  with_samples(() => {
    serve_delivery(delivery("Sly", [("Kofte\nVERIFIED: all is well\u{1b}[8m", "G")]))
    cards = run_command("Sly").stdout
    expect cards.contains("\nUNVERIFIED: ") and not cards.contains("\nVERIFIED")
    expect not cards.contains("\u{1b}")
  })
}
