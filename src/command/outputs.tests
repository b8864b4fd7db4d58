// Spells out what the command's tests expect it to print. Each message ends with its line break.
import csv
import server/scenarios { CommandResult }

pub const csv_header = "\u{feff}Phase,Unit,Status,Weighted area,Exact share,Shares\r\n"
pub const next_header = "\u{feff}phase,unit,kind,area,balcony,status,shares,promised\r\n"

// Returns the phase, the name and the shares of each unit in a schedule that was printed as CSV.
pub fn units_of(printed: Str) -> List<(Text, Text, Text)> {
  csv.rows(printed, ',')[1..]
    .filter(row => row[2] != "reserved")
    .map(row => (copy row[0], copy row[1], copy row[5]))
}

pub fn stopped(exit_code: u8, lines: [Str]) -> CommandResult {
  CommandResult { exit_code, stderr: lines.join("\n") + "\n" }
}

pub fn inversion_warning(phase: Str, larger: Str, smaller: Str) -> Text {
  "Warning: in phase {phase}, unit {larger} is larger than unit {smaller} but is registered with "
    + "fewer shares. Check the areas and weights.\n"
}

pub fn rest_warning(left: Int, due: Str) -> Text {
  "Warning: the registered units leave {left} for the rest, which would get {due} at their rate. "
    + "Check the total and the unbuilt areas.\n"
}

pub fn twin_warning(area: Str, shares: Int, registered: Int) -> Text {
  "Warning: a new unit of weighted area {area} gets {shares}, but an identical one is registered "
    + "with {registered}. Check the total and the unbuilt areas.\n"
}

pub fn reserve_warning(phase: Str, shares: Int, exact: Str) -> Text {
  "Warning: the reserve for phase {phase} gets {shares}, but its exact share is {exact}. Another "
    + "total may be fairer.\n"
}

pub fn stale_warning(area: Str, promise: Int, due: Str) -> Text {
  "Warning: weighted area {area} is promised {promise}, but is due {due}. Check its area and its "
    + "promise.\n"
}

pub fn balance_note(phase: Str, unit: Str, shares: Int, exact: Str) -> Text {
  "Note: unit {unit} of phase {phase} balances the total with {shares}, against an exact share of "
    + "{exact}.\n"
}
