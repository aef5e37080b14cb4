// provenance [--policy FILE] [--tray LABEL] CODE...
//
// SUPPLIER_URL and REGISTER_URL say where the two servers are. README.md has their formats.
import cli
import io
import time { Date }
import tzdata
import ./card
import ./gather
import ./policy
import ./questions
import ./records { Code }
import ./report { Report, depends_on_failed_lookup, is_delivery_in_order, misses_the_tray }
import ./selection { Selection }
import ./services
import ./warnings

// Traces each tray of these deliveries back to slaughter, and checks every step against the
// certifier's register.
data Options {
  codes: Codes,       // the codes on the delivery notes
  policy: cli.File?,  // the shop's acceptance policy, if it isn't policy.json
  tray: Code?,        // show only the tray that has exactly this label
}

type Codes = List<Code> where it.size > 0

Options is cli.Cli {
  codes as "CODE", policy as "--policy FILE", tray as "--tray LABEL"
}

// The records' dates are British, whatever this machine is set to.
fn day_in_britain(now: Moment) -> Date {
  britain = tzdata.load("Europe/London") else panic("tzdata has Europe/London")
  britain.to_local(now).date
}

// Prints each entry's card in turn, and then the questions, if there are any.
fn print_report(found: Report) {
  claim Console.print.calls.size
    == found.entries.size + if questions.render(found).is_empty() { 0 } else { 1 }
  claim before Console.print(text) {
    if Console.print.calls.size < found.entries.size {
      text == card.render(found.entries[Console.print.calls.size], found)
    } else {
      text == questions.render(found)
    }
  }

  for entry in found.entries { Console.print(card.render(entry, found)) }
  for_supplier = questions.render(found)
  if not for_supplier.is_empty() { Console.print(for_supplier) }
}

fn main() -> u8 {
  // The report is on the codes and the label that were given, the records that were fetched for
  // them, the shop's policy and today's date.
  claim before Report.new(codes, _, _, _, _) {
    any cli.read<Options>(_, _, _, _, _) returned options {
      every code: Text {
        codes.has(code) == any given in options.codes { given == code }
      }
    }
  }

  claim before Report.new(_, selected, _, _, _) {
    any cli.read<Options>(_, _, _, _, _) returned options {
      match selected {
        :labelled(label) => options.tray == label
        :every_tray => options.tray is none
      }
    }
  }

  claim before Report.new(codes, selected, known, shop, today) {
    (any gather.records_behind(asked, trays, rules, _) returned fetched {
      asked == codes and trays == selected and rules == shop and identical(fetched, known)
    })
      and (any policy.parse(_) returned parsed { parsed == shop })
      and (any Clock.now() returned now { day_in_britain(now) == today })
  }

  // It prints that report, and nothing else but its help.
  claim never uses Console except [print_report, cli.read, cli.report]
  claim before print_report(printed) {
    any Report.new returned found { identical(printed, found) }
  }

  claim after Report.new returned found {
    any print_report(printed) returned _ { identical(printed, found) }
  }

  // Apart from --help, it exits with 0 exactly when it finds what was asked for, all in order.
  claim if cli.read<Options> returned _ {
    (result == 0)
      == any Report.new(codes, selected, known, shop, today) returned _ {
        not misses_the_tray(codes, selected, known)
          and every code in codes { is_delivery_in_order(code, selected, known, shop, today) }
      }
  }

  // It exits with 3 exactly when a lookup that one of the cards depends on failed.
  claim if cli.read<Options> returned _ {
    (result == 3)
      == any Report.new(codes, selected, known, shop, _) returned _ {
        any code in codes { depends_on_failed_lookup(code, selected, known, shop) }
      }
  }

  options = cli.read<Options>("provenance") catch e { return cli.report(e) }
  shop = policy.parse(io.read(options.policy?.path() else "policy.json")) catch e {
    return io.report(2, "provenance: can't use the policy: {e}")
  }

  servers = services.from_env() catch e { return io.report(2, "provenance: {e}") }

  codes = Set.of(options.codes.map(code => Text(code))).keys()
  selected: Selection = if options.tray is some(label) { :labelled(label) } else { :every_tray }
  today = day_in_britain(Clock.now())
  found =
    Report(codes, selected, gather.records_behind(codes, selected, shop, servers), shop, today)
  warnings.print(found)
  print_report(found)
  found.exit_code()
}
