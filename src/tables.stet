// Puts a schedule into tables, for a terminal or for a spreadsheet.
part specs/tables

import csv
import ./layout { lay_out }
import ./lots { Lot, Shares }
import ./quotas { Quota }
import ./schedule { Schedule }
import ./wording { area_text, fraction_text }

const header: List<Text> = ["Phase", "Unit", "Status", "Weighted area", "Exact share", "Shares"]
const summary_header: List<Text> = ["Phase", "Registered", "New", "Reserved", "Shares"]

pub fn as_table(schedule: Schedule) -> Text {
  lay_out([header] + lot_rows(schedule), [:left, :left, :left, :right, :right, :right])
    + "\n"
    + lay_out([summary_header] + summary_rows(schedule), [:left, :right, :right, :right, :right])
}

// The byte-order mark lets a spreadsheet show Arabic names.
pub fn as_csv(schedule: Schedule) -> Text {
  var writer = csv.Writer.for_people(',', [:words, :words])
  writer.write_row(header)
  for row in lot_rows(schedule) { writer.write_row(row) }
  "\u{feff}" + writer.take_text()
}

fn lot_rows(schedule: Schedule) -> List<List<Text>> {
  // Each lot has one row, which shows its own name, area and shares.
  claim result.size == schedule.lots.size
  claim every i, row in result { shows_lot(row, schedule.lots[i], schedule.shares[i]) }

  List.filled_by(schedule.lots.size, i => {
    lot_row(schedule.lots[i], schedule.quotas[i], schedule.shares[i])
  })
}

fn lot_row(lot: Lot, quota: Quota?, shares: Shares) -> List<Text> {
  claim shows_lot(result, lot, shares)

  status = match lot.status {
    :new(_) => "new"
    :planned(_) => "planned"
    :registered(_) => "registered"
    :unbuilt(_) => "reserved"
  }

  exact: Text = if quota is some(due) { fraction_text(due.fraction()) } else { "" }
  [lot.phase, lot.name, status, area_text(lot.area), exact, "{shares}"]
}

data Subtotal { registered: Int = 0, new: Int = 0, reserved: Int = 0 }

fn Subtotal.add(edit self, lot: Lot, shares: Shares) {
  match lot.status {
    :registered(_) => @registered += shares
    :new(_) => @new += shares
    :planned(_) | :unbuilt(_) => @reserved += shares
  }
}

fn Subtotal.row(self, title: Str) -> List<Text> {
  claim result.size == 5 and result[0] == title
  claim parsed_int(result[1]) == @registered and parsed_int(result[2]) == @new
  claim parsed_int(result[3]) == @reserved
    and parsed_int(result[4]) == @registered + @new + @reserved

  [title, "{@registered}", "{@new}", "{@reserved}", "{@registered + @new + @reserved}"]
}

fn summary_rows(schedule: Schedule) -> List<List<Text>> {
  // Each phase has one row, which adds up its own lots' shares.
  claim result.size > 0
  claim every row in result[..result.size - 1] {
    row.size > 0 and shows_sums(row, schedule, row[0])
  }

  claim every lot in schedule.lots {
    any row in result[..result.size - 1] { row[0] == lot.phase }
  }

  claim every j in 0..result.size - 1 {
    every i in 0..j { result[i][0] != result[j][0] }
  }

  // The last row adds up all of them, and ends with the stated total.
  claim shows_sums(result[result.size - 1], schedule, none)
  claim parsed_int(result[result.size - 1][4]) == schedule.total

  var phases = Map<Text, Subtotal>(), overall = Subtotal {}
  for i, lot in schedule.lots {
    invariant every phase: Text {
      is_subtotal(phases.get(phase) else Subtotal {}, schedule, phase, i)
    }

    invariant is_subtotal(overall, schedule, none, i)
    invariant overall.registered + overall.new + overall.reserved == schedule.shares[..i].sum()
    invariant every done in schedule.lots[..i] { phases.has(done.phase) }

    phases.get_or_insert(lot.phase, Subtotal {}).add(lot, schedule.shares[i])
    overall.add(lot, schedule.shares[i])
  }

  rows = phases.entry_list().map(entry => entry.value.row(entry.key))
  rows + [overall.row("Total")]
}
