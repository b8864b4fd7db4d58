// Puts schedules, and the reasons that there isn't one, into words and tables.
import csv
import unicode
import ./groups { Conflict }
import ./lots { Inversion, Lot, Shares }
import ./quotas { Quota }
import ./schedule { Development, Schedule }

const header: List<Text> = ["Phase", "Unit", "Status", "Weighted area", "Exact share", "Shares"]

pub fn as_table(schedule: Schedule) -> Text {
  alignments: List<unicode.Align> = [:left, :left, :left, :right, :right, :right]
  unicode.format_table([header] + lot_rows(schedule), alignments) + "\n" + summary(schedule)
}

// The byte-order mark lets a spreadsheet show Arabic names.
pub fn as_csv(schedule: Schedule) -> Text {
  var writer = csv.Writer.for_people(',', [:words, :words])
  writer.write_row(header)
  for row in lot_rows(schedule) { writer.write_row(row) }
  "\u{feff}" + writer.take_text()
}

fn lot_rows(schedule: Schedule) -> List<List<Text>> {
  List.filled_by(schedule.lots.size, i => {
    lot_row(schedule.lots[i], schedule.quotas[i], schedule.shares[i])
  })
}

fn lot_row(lot: Lot, quota: Quota?, shares: Shares) -> List<Text> {
  status = match lot.status {
    :new => "new"
    :registered(_) => "registered"
    :unbuilt(_) => "reserved"
  }

  area = lot.area.text().without_trailing_zeros()
  exact: Text = if quota is some(due) { to_two_places(due) } else { "" }
  [lot.phase, lot.name, status, area, exact, "{shares}"]
}

type Hundredths = Decimal(2)

fn to_two_places(quota: Quota) -> Text {
  fraction = (quota.remainder * 100).div_round(quota.denominator, :half_up)
    else panic("the denominator is positive")
  Hundredths.units(quota.whole * 100 + Int(fraction)).text()
}

data Subtotal { registered: Int = 0, new: Int = 0, reserved: Int = 0 }

fn Subtotal.add(edit self, lot: Lot, shares: Shares) {
  match lot.status {
    :registered(_) => @registered += shares
    :new => @new += shares
    :unbuilt(_) => @reserved += shares
  }
}

fn Subtotal.row(self, title: Str) -> List<Text> {
  [title, "{@registered}", "{@new}", "{@reserved}", "{@registered + @new + @reserved}"]
}

fn summary(schedule: Schedule) -> Text {
  var phases = Map<Text, Subtotal>(), overall = Subtotal {}
  for i, lot in schedule.lots {
    phases.get_or_insert(lot.phase, Subtotal {}).add(lot, schedule.shares[i])
    overall.add(lot, schedule.shares[i])
  }

  var rows: List<List<Text>> = [["Phase", "Registered", "New", "Reserved", "Shares"]]
  for phase, subtotal in phases { rows.push(subtotal.row(phase)) }
  rows.push(overall.row("Total"))
  unicode.format_table(rows, [:left, :right, :right, :right, :right])
}

// Says why the total can't be divided, and which totals can.
pub fn refusal(development: Development, total: Shares) -> Text {
  reason: Text = if total < development.least_total() {
    "the units need at least {development.least_total()} shares"
  } else if total > development.most_total() {
    "the registered shares allow at most {development.most_total()}"
  } else {
    "no rounding keeps identical units equal and each phase in order"
  }

  headline = "No schedule totals {total}: {reason}."
  nearby = development.nearby_totals(total).map(other => "{other}").join(", ")
  if nearby.is_empty() { return "{headline}\nNo nearby total works either." }

  advice = "{headline}\nNearby totals that work: {nearby}"
  if development.registered == 0 { return advice }
  "{advice}\nRegistered units would keep their shares, but as a part of a different total."
}

pub fn conflict(found: Conflict) -> Text {
  "no total works: unit {found.lot.name} of phase {found.lot.phase} would need at least "
    + "{found.least} and at most {found.most} shares to stay in order with the registered units"
}

pub fn warning(inversion: Inversion) -> Text {
  Inversion { smaller, larger } = inversion
  "Warning: in phase {larger.phase}, unit {larger.name} is larger than unit {smaller.name} but is "
    + "registered with fewer shares. Check the areas and weights."
}
