// Writes the file for the next run, which keeps the shares of this one.
part of sheet

const next_columns: List<Column> = [
  :phase,
  :unit,
  :kind,
  :area,
  :balcony,
  :status,
  :shares,
  :promised,
]

// The schedule has to be of the lots in `text`. Its rows are read again here, so that no run has to
// hold them while it divides.
pub fn next_file(text: Str, schedule: Schedule) -> Text {
  rows = read_rows(text) catch _ { panic("the file has been read before") }

  var file = "\u{feff}" + csv_line(next_columns.map(column => column.name))

  // The schedule's lots begin with the units, in the order of their rows.
  var unit = 0
  for row in take rows {
    var status = row.status() catch _ { panic("the row has been read before") }
    if status is not :unbuilt(_) {
      status = status.carried_forward(schedule.shares[unit])
      unit += 1
    }

    next = row.with_status(status)
    file += csv_line(next_columns.map(column => next.cell(column)))
  }

  file
}

const needs_quotes = ascii_set(",\"\r\n")

// A csv.Writer would also quote a name that begins with a byte-order mark, as pasted ones may.
fn csv_line(cells: [Str]) -> Text {
  written = cells.map(cell => {
    if cell.find_in(needs_quotes) is none {
      copy cell
    } else {
      "\"" + cell.replace("\"", "\"\"") + "\""
    }
  })

  written.join(",") + "\r\n"
}

fn Row.with_status(take self, status: Status) -> Row {
  // It reads back with that status, and is otherwise as it was typed.
  claim status is :unbuilt(_) or result.has_status(status)
  claim every column: Column {
    column is :status | :shares | :promised or result.cell(column) == (old self).cell(column)
  }

  (word, shares, promise): (Str, Shares?, Shares?) = match status {
    :new(promise) => ("new", none, promise)
    :planned(promise) => ("planned", none, promise)
    :registered(held) => ("registered", held, none)
    :unbuilt(_) => ("unbuilt", none, none)
  }

  var cells = @cells
  cells[Int(Column.status)] = word
  cells[Int(Column.shares)] = number_cell(shares)
  cells[Int(Column.promised)] = number_cell(promise)
  Row { line: @line, cells }
}

fn number_cell(number: Shares?) -> Text {
  if number is some(shares) { "{shares}" } else { "" }
}
