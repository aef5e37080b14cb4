// How the questions for the supplier are listed.
import server/scenarios { Peers, run_command }
import /src/records { Batch, Code }
import /src/samples { batch }
import ./support/servers { Servers, serve_batch }
import ./support/shop { with_samples }

with scenarios, Peers = Servers {}

test "each gap is asked about once, with the trays that it affects" {
  with_samples(() => {
    expected = """
      == Questions for the supplier ==
      1. Can you send the record for batch Lost? Your server doesn't have it.
         Affects tray Gap-G of delivery Gap, tray Gap-H of delivery Gap.
      2. Did batch L really go into batch L? That would make it its own source.
         Affects tray Loop-L of delivery Loop.
      3. Which trays were in delivery Empty? Its record lists none.
      4. Can you send the record for delivery Unknown? Your server doesn't have it.
      """
    expect run_command("Good Gap Loop Empty Unknown").stdout.trim_end().ends_with(expected)
    expect not run_command("Good").stdout.contains("Questions")
  })
}

test "a gap in the tray's own record is asked about" {
  with_samples(() => {
    expected = """
      == Questions for the supplier ==
      1. Which batch did tray U of delivery Unnamed come from?
         Affects tray U of delivery Unnamed.
      2. Batch P is dated 16 Jan 2027, but tray Early-P of delivery Early came on 15 Jan 2027. Which date is right?
         Affects tray Early-P of delivery Early.
      """
    expect run_command("Unnamed Early Later").stdout.trim_end().ends_with(expected)
  })
}

test "a site code that can't be looked up is the supplier's to correct" {
  with_samples(() => {
    code = each(".", "..", "a/../b")
    serve_batch(Batch { ..batch("S1", :slaughter, 11), site: Code(code) })
    run = run_command("Good")
    expect run.exit_code == 1
    expect run.stdout.contains("\n1. Is there another code for site {code}? ")
  })
}
