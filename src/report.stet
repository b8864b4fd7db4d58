// Puts schedules, and the reasons that there isn't one, into words and tables.
part specs/report

import csv
import unicode
import ./groups { Conflict, Promise }
import ./lopsided { Rest, Stale, Twins }
import ./lots { Inversion, Lot, Shares, WeightedArea }
import ./quotas { Quota }
import ./schedule { Development, Schedule }

const header: List<Text> = ["Phase", "Unit", "Status", "Weighted area", "Exact share", "Shares"]
const summary_header: List<Text> = ["Phase", "Registered", "New", "Reserved", "Shares"]

pub fn as_table(schedule: Schedule) -> Text {
  lay_out([header] + lot_rows(schedule), [:left, :left, :left, :right, :right, :right])
    + "\n"
    + lay_out([summary_header] + summary_rows(schedule), [:left, :right, :right, :right, :right])
}

const left_to_right_mark = "\u{200e}"

// A right-to-left name stands between marks, or it would reverse the columns beside it. They go in
// last, since `format_table` leaves them out.
fn lay_out(rows: [List<Text>], alignments: [unicode.Align]) -> Text {
  plain = unicode.format_table(rows, alignments)
  if not has_right_to_left(plain) { return plain }

  var marked = ""
  for at, line in plain.lines() {
    var rest = line
    for cell in rows[at] {
      if not has_right_to_left(cell) { continue }
      name = as_shown(cell)
      (before, some(after)) = rest.cut_text(name) else panic("a line shows its cells in order")
      marked += "{before}{left_to_right_mark}{name}{left_to_right_mark}"
      rest = after
    }

    marked += "{rest}\n"
  }

  marked
}

// A table leaves out direction marks, and replaces line breaks.
fn as_shown(cell: Text) -> Text { unicode.format_table([[cell]], []).trim_suffix("\n") }

fn has_right_to_left(text: Str) -> Bool {
  not text.is_ascii() and text.chars.any(c => is_right_to_left(c))
}

// These are the blocks that Unicode keeps for right-to-left scripts, without the two invisible
// marks in them.
table is_right_to_left(c: Char) -> Bool {
  '\u{61c}' or '\u{feff}'   => false
  '\u{590}'..='\u{8ff}'     => true
  '\u{fb1d}'..='\u{fdff}'   => true
  '\u{fe70}'..='\u{feff}'   => true
  '\u{10800}'..='\u{10fff}' => true
  '\u{1e800}'..='\u{1efff}' => true
  else                      => false
}

// The byte-order mark lets a spreadsheet show Arabic names.
pub fn as_csv(schedule: Schedule) -> Text {
  var writer = csv.Writer.for_people(',', [:words, :words])
  writer.write_row(header)
  for row in lot_rows(schedule) { writer.write_row(row) }
  "\u{feff}" + writer.take_text()
}

fn lot_rows(schedule: Schedule) -> List<List<Text>> {
  // Each lot has one row, which shows its own name, area and shares.
  claim result.size == schedule.lots.size
  claim every i, row in result { shows_lot(row, schedule.lots[i], schedule.shares[i]) }

  List.filled_by(schedule.lots.size, i => {
    lot_row(schedule.lots[i], schedule.quotas[i], schedule.shares[i])
  })
}

fn lot_row(lot: Lot, quota: Quota?, shares: Shares) -> List<Text> {
  claim shows_lot(result, lot, shares)

  status = match lot.status {
    :new(_) => "new"
    :planned(_) => "planned"
    :registered(_) => "registered"
    :unbuilt(_) => "reserved"
  }

  exact: Text = if quota is some(due) { quota_text(due) } else { "" }
  [lot.phase, lot.name, status, area_text(lot.area), exact, "{shares}"]
}

fn area_text(area: WeightedArea) -> Text { area.text().without_trailing_zeros() }

fn quota_text(quota: Quota) -> Text {
  to_two_places(quota.denominator * quota.whole + quota.remainder, quota.denominator)
}

// The figure may be too large for a Decimal, or to multiply by 100.
fn to_two_places(numerator: i128, denominator: i128) -> Text {
  hundredths = (numerator % denominator * 100).div_round(denominator, :half_up)
    else panic("the denominator is positive")
  "{numerator / denominator + hundredths / 100}.{Int(hundredths % 100).zero_pad(2)}"
}

data Subtotal { registered: Int = 0, new: Int = 0, reserved: Int = 0 }

fn Subtotal.add(edit self, lot: Lot, shares: Shares) {
  match lot.status {
    :registered(_) => @registered += shares
    :new(_) => @new += shares
    :planned(_) | :unbuilt(_) => @reserved += shares
  }
}

fn Subtotal.row(self, title: Str) -> List<Text> {
  claim result.size == 5 and result[0] == title
  claim parsed_int(result[1]) == @registered and parsed_int(result[2]) == @new
  claim parsed_int(result[3]) == @reserved
    and parsed_int(result[4]) == @registered + @new + @reserved

  [title, "{@registered}", "{@new}", "{@reserved}", "{@registered + @new + @reserved}"]
}

fn summary_rows(schedule: Schedule) -> List<List<Text>> {
  // Each phase has one row, which adds up its own lots' shares.
  claim result.size > 0
  claim every row in result[..result.size - 1] {
    row.size > 0 and shows_sums(row, schedule, row[0])
  }

  claim every lot in schedule.lots {
    any row in result[..result.size - 1] { row[0] == lot.phase }
  }

  claim every j in 0..result.size - 1 {
    every i in 0..j { result[i][0] != result[j][0] }
  }

  // The last row adds up all of them, and ends with the stated total.
  claim shows_sums(result[result.size - 1], schedule, none)
  claim parsed_int(result[result.size - 1][4]) == schedule.total

  var phases = Map<Text, Subtotal>(), overall = Subtotal {}
  for i, lot in schedule.lots {
    invariant every phase: Text {
      is_subtotal(phases.get(phase) else Subtotal {}, schedule, phase, i)
    }

    invariant is_subtotal(overall, schedule, none, i)
    invariant overall.registered + overall.new + overall.reserved == schedule.shares[..i].sum()
    invariant every done in schedule.lots[..i] { phases.has(done.phase) }

    phases.get_or_insert(lot.phase, Subtotal {}).add(lot, schedule.shares[i])
    overall.add(lot, schedule.shares[i])
  }

  rows = phases.entry_list().map(entry => entry.value.row(entry.key))
  rows + [overall.row("Total")]
}

// Says why the total can't be divided, and which totals can.
pub fn refusal(development: Development, total: Shares) -> Text {
  headline = why_refused(development, total)
  nearby = development.nearby_totals(total).map(other => "{other}").join(", ")
  if nearby.is_empty() { return "{headline}\nNo nearby total works either." }

  advice = "{headline}\nNearby totals that work: {nearby}"
  if development.registered == 0 { return advice }
  "{advice}\nRegistered units would keep their shares, but as a part of a different total."
}

fn why_refused(development: Development, total: Shares) -> Text {
  if development.skips_roundings(total) {
    return "No schedule was found for {total}, though there may be one: phases that share floor "
      + "plans have too many similar areas to try every rounding."
  }

  reason: Text = if total < development.least_total() {
    "the units need at least {development.least_total()} shares"
  } else if total > development.most_total() {
    "the {fixed_shares(development)} shares allow at most {development.most_total()}"
  } else {
    "no rounding keeps identical units equal and each phase in order"
  }

  "No schedule totals {total}: {reason}."
}

fn fixed_shares(development: Development) -> Str {
  if development.lots.all(lot => lot.promise() is none) { return "registered" }
  if development.registered == 0 { "promised" } else { "registered and promised" }
}

// Says which rule kept the unit from taking what the closest rounding left.
pub fn why_unbalanced(all: [Lot], unit: Size) -> Text {
  lot = all[unit]
  reason = if lot.status is :registered(_) {
    "its shares are registered"
  } else if lot.promise() is not none {
    "its shares are promised"
  } else if all.count(other => other.is_new() and other.area == lot.area) > 1 {
    "it has to stay equal to an identical unit"
  } else {
    "it would pass a larger unit of its phase"
  }

  "Unit {name_text(lot.name)} of phase {name_text(lot.phase)} can't balance the total: {reason}."
}

pub fn conflict(found: Conflict) -> Text {
  reason: Text = match found {
    :unequal_promises(a, b) => "{promise_text(a)}, but the identical {promise_text(b)}"
    :promise_out_of_order(promise, neighbor, limit) => {
      side = if limit > promise.shares { "at least" } else { "at most" }
      "{promise_text(promise)}, but its area has to get {side} {limit} shares to stay in order "
        + "with {unit_text(neighbor)}"
    }
    :no_room(lot, least, most) => {
      "{unit_text(lot)} would need at least {least} and at most {most} shares to stay in order "
        + "with the registered units"
    }
  }

  "no total works: {reason}"
}

fn unit_text(lot: Lot) -> Text { "unit {lot.name} of phase {lot.phase}" }

fn promise_text(promise: Promise) -> Text {
  "{unit_text(promise.lot)} is promised {promise.shares}"
}

pub fn inversion_warning(inversion: Inversion) -> Text {
  Inversion { smaller, larger } = inversion
  "Warning: in phase {larger.phase}, unit {larger.name} is larger than unit {smaller.name} but is "
    + "registered with fewer shares. Check the areas and weights."
}

// Returns the lines for standard error that go with the schedule.
pub fn remarks(schedule: Schedule) -> List<Text> {
  claim every warning in lopsided_warnings(schedule) { result.has(warning) }
  claim if schedule.balanced_by is some(unit) { result.last() == balance_note(schedule, unit) }

  var lines = lopsided_warnings(schedule)
  if schedule.balanced_by is some(unit) { lines.push(balance_note(schedule, unit)) }
  lines
}

// Returns a line for each warning about the schedule's shares.
fn lopsided_warnings(schedule: Schedule) -> List<Text> {
  var lines = List<Text>()
  if lopsided.far_rest(schedule) is some(rest) { lines.push(rest_warning(rest)) }
  lines
    + lopsided.far_twins(schedule).map(twins => twin_warning(twins))
    + lopsided.high_reserves(schedule).map(i => reserve_warning(schedule, i))
    + lopsided.stale_promises(schedule).map(stale => stale_warning(stale))
}

fn rest_warning(rest: Rest) -> Text {
  "Warning: the registered units leave {rest.left} for the rest, which would get "
    + "{to_two_places(rest.due, rest.denominator)} at their rate. Check the total and the unbuilt "
    + "areas."
}

fn twin_warning(twins: Twins) -> Text {
  "Warning: a new unit of weighted area {area_text(twins.area)} gets {twins.new}, but an identical "
    + "one is registered with {twins.registered}. Check the total and the unbuilt areas."
}

// A name may have a line break, which would split a message.
fn name_text(name: Text) -> Text { as_shown(name).trim_end() }

fn reserve_warning(schedule: Schedule, i: Size) -> Text {
  phase = name_text(schedule.lots[i].phase)
  exact = schedule.quotas[i] else panic("a reserve has an exact share")
  "Warning: the reserve for phase {phase} gets {schedule.shares[i]}, but its exact "
    + "share is {quota_text(exact)}. Another total may be fairer."
}

fn stale_warning(stale: Stale) -> Text {
  "Warning: weighted area {area_text(stale.area)} is promised {stale.promise}, but is due "
    + "{to_two_places(stale.due, stale.denominator)}. Check its area and its promise."
}

fn balance_note(schedule: Schedule, unit: Size) -> Text {
  lot = schedule.lots[unit]
  exact = schedule.quotas[unit] else panic("a registered unit never balances")
  "Note: unit {name_text(lot.name)} of phase {name_text(lot.phase)} balances the total with "
    + "{schedule.shares[unit]}, against an exact share of {quota_text(exact)}."
}
