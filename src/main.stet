import cli
import io
import system
import ./lopsided
import ./lots { Shares, Weight }
import ./refusals
import ./remarks
import ./schedule { Development }
import ./sheet { Weights }
import ./tables

// Divides a development into whole-number ownership shares that total exactly.
//
// FILE is CSV, with a row for each unit. It needs the columns phase, unit and area, and may have
// kind (apartment or shop), balcony, status (new, planned, registered or unbuilt), shares and
// promised.
//
// If no rounding hits the total and nothing is unbuilt, a balancing unit can take the odd shares.
// It has to be new or planned, with no promise and no identical new or planned unit, and can't pass
// a larger unit of its phase.
data Options {
  file: cli.FileOrDash,
  total: Shares,                // the number of shares in the whole development
  balcony_weight: Weight?,      // what balcony area counts for, such as 0.5
  shop_weight: Weight?,         // what a shop's floor area counts for, such as 1.2
  balance_phase: cli.AnyText?,  // the phase of the balancing unit
  balance_unit: cli.AnyText?,   // the unit that takes the shares that no rounding places
  csv: Bool,                    // print the schedule as CSV, for a spreadsheet
  next: Bool,                   // print the file for the next phase's run, in place of the schedule
}
  where not (csv and next), "give --csv or --next, but not both",
    (balance_phase is none) == (balance_unit is none),
    "give both --balance-phase and --balance-unit, or neither"

Options is cli.Cli {
  file as "FILE", balance_phase as "--balance-phase NAME", balance_unit as "--balance-unit NAME"
}

const no_schedule: u8 = 1
const bad_input: u8 = 2
const output_lost: u8 = 3

fn main() -> u8 {
  // Apart from --help, all that's printed is one schedule of the file's lots, for the stated
  // weights and total, or the next file that's made from it.
  claim before io.write_stdout(printed) {
    last cli.read<Options>(_, _, _, _, _) returned stated
      and last io.Reader.read_all returned input
      and last sheet.read_lots(read, used, _) returned listed
      and last Development.divide returned made
      and read.bytes == input
      and used == Weights { balcony: stated.balcony_weight, shop: stated.shop_weight }
      and made.lots == listed
      and made.total == stated.total
      and printed
        == (if stated.next {
          sheet.next_file(read, made)
        } else if stated.csv {
          tables.as_csv(made)
        } else {
          tables.as_table(made)
        }).bytes
  }

  // Nobody gets a schedule without its warnings and its note.
  claim before io.write_stdout(_) {
    last Development.divide returned made
      and last remarks.on_schedule(checked) returned lines
      and identical(checked, made)
      and every remark in lines { io.print_error(remark) called }
  }

  // Only the unit that was named can balance the total.
  claim before io.write_stdout(_) {
    last cli.read<Options>(_, _, _, _, _) returned stated
      and last Development.divide returned made
      and if made.balanced_by is some(unit) {
        stated.balance_phase is some(phase)
          and stated.balance_unit is some(name)
          and last lots.find_unit(searched, in_phase, named) returned some(found)
          and searched == made.lots
          and in_phase == phase.text()
          and named == name.text()
          and found == unit
      }
  }

  claim never uses Stdout except [io.write_stdout, cli.read, cli.report]
  claim io.write_stdout.calls.size <= 1

  // Apart from --help, it exits with 0 only if that was printed in full.
  claim result != 0 or io.write_stdout returned _ or cli.read<Options> failed _

  options = cli.read<Options>("shares") catch e { return cli.report(e) }
  bytes = io.reader_or_stdin(options.file.path()).read_all() catch e {
    return stop(bad_input, "{e}")
  }

  text = bytes.utf8() else return stop(bad_input, "the file isn't UTF-8: save it as CSV UTF-8")
  weights = Weights { balcony: options.balcony_weight, shop: options.shop_weight }
  all = sheet.read_lots(text, weights) catch e {
    return stop(bad_input, "line {e.line}: {e.reason}")
  }

  var balancing: Size? = none
  if options.balance_phase?.text() is some(phase) and options.balance_unit?.text() is some(name) {
    balancing = lots.find_unit(all, phase, name)
    if balancing is none {
      return stop(bad_input, "no such unit: '{name}' of phase '{phase}'")
    }
  }

  for inversion in lopsided.registered_inversions(all) {
    io.print_error(remarks.inversion_warning(inversion))
  }

  development = Development(all) catch e { return stop(no_schedule, refusals.of_conflict(e)) }
  divided = development.divide(options.total, balancing) catch refusal {
    io.print_error(refusals.of_total(development, options.total))
    if refusal is :cannot_balance(unit, rule) { io.print_error(refusals.of_balancing(unit, rule)) }

    return no_schedule
  }

  // These come before the schedule, so that they're given even if its reader stops early.
  for remark in remarks.on_schedule(divided) { io.print_error(remark) }

  output = if options.next {
    sheet.next_file(text, divided)
  } else if options.csv {
    tables.as_csv(divided)
  } else {
    tables.as_table(divided)
  }

  io.write_stdout(output) catch e { return stop(output_lost, "the schedule is incomplete: {e}") }
  0
}

fn stop(exit_code: u8, message: Str) -> u8 {
  io.report(exit_code, "shares: {system.unquoted_line(message)}")
}
