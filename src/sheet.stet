// Reads a development's lots from CSV, and writes the file for its next phase.
part next, specs/sheet, proofs/sheet

import csv
import unicode
import ./lots {
  Area, Lot, Measure, RowCount, Shares, Status, Weight, WeightedArea, max_shares, name_key,
}
import ./schedule { Schedule }

// There are no defaults, since a weight that nobody chose would change everyone's shares.
pub data Weights { balcony: Weight?, shop: Weight? }

pub data Invalid { line: Size, reason: Text }

table Column | is_required: Bool {
  phase      | true
  unit       | true
  area       | true
  kind       | false
  balcony    | false
  status     | false
  shares     | false
  promised   | false
}

// Returns the units in the order of their rows, and then a lot for each unbuilt phase.
pub fn read_lots(text: Str, weights: Weights, max_rows: RowCount = lots.max_lots) -> List<Lot> {
  claim if succeeds { result.size <= max_rows }

  // Each row of the file is counted once, with its own area. The three steps' claims say how.
  claim if succeeds {
    read_rows(text) returns rows
      and lot_for_each(rows, weights) returns each
      and is_pooled(each, result)
  }

  rows = read_rows(text) catch csv.ParseError(e) {
    fail Invalid { line: e.line, reason: "{e.kind.message()}" }
  }

  if rows.is_empty() {
    fail Invalid { line: 1, reason: "there are no units below the header" }
  }

  if rows.get(max_rows) is some(extra) { fail extra.invalid("there are more than {max_rows} rows") }
  pool_unbuilt(rows, lot_for_each(rows, weights))
}

fn lot_for_each(rows: [Row], weights: Weights) -> List<Lot> {
  // Each row gives one lot, with its own name, area, status and phase.
  claim if succeeds {
    result.size == rows.size and every i, lot in result { rows[i].describes(lot, weights) }
  }

  claim if succeeds {
    every i, lot in result { name_key(lot.phase) == rows[i].key(:phase) }
  }

  // Two lots are in the same phase just if their rows name the same one.
  claim if succeeds {
    every i in 0..rows.size {
      every j in 0..rows.size {
        (result[i].phase == result[j].phase) == (rows[i].key(:phase) == rows[j].key(:phase))
      }
    }
  }

  // No unit gets shares twice, whatever the status of its rows.
  claim if succeeds {
    every j in 0..rows.size {
      every i in 0..j { not rows[i].names_same_unit(rows[j]) }
    }
  }

  var each = List<Lot>()
  var spellings = Map<Text, Text>(), first_lines = Map<(Text, Text), Size>()
  for at, row in rows {
    invariant each.size == at and every i, lot in each { rows[i].describes(lot, weights) }
    invariant every key, spelling in spellings { name_key(spelling) == key }
    invariant every i, lot in each { spellings.get(rows[i].key(:phase)) == lot.phase }

    invariant every done in rows[..at] {
      done.key(:unit).is_empty() or first_lines.has((done.key(:phase), done.key(:unit)))
    }

    (phase_key, unit_key) = (row.key(:phase), row.key(:unit))
    if phase_key.is_empty() { fail row.blank(:phase) }
    phase: Text = spellings.get_or_insert(phase_key, row.cell(:phase))
    lot = Lot { phase, name: row.cell(:unit), area: row.area(weights), status: row.status() }
    if unit_key.is_empty() {
      if lot.is_unit() { fail row.blank(:unit) }
    } else if first_lines.get((phase_key, unit_key)) is some(first) {
      fail row.invalid("unit {lot.name} is already on line {first}")
    } else {
      first_lines[(phase_key, unit_key)] = row.line
    }

    each.push(lot)
  }

  each
}

// `each[i]` is the lot of `rows[i]`.
fn pool_unbuilt(rows: [Row], take each: List<Lot>) -> List<Lot> {
  require each.size == rows.size
  proved require every lot in each { lot.is_unit() or lot.status == :unbuilt(1) }
  claim if succeeds { is_pooled(old each, result) and result.size <= rows.size }

  var unbuilt = Map<Text, Lot>()
  for at, lot in each {
    invariant every phase, reserve in unbuilt { is_unbuilt_in(reserve, phase) }
    invariant unbuilt.size + each[..at].count(done => done.is_unit()) <= at
    invariant every phase: Text {
      unbuilt_area(unbuilt.values(), phase) == unbuilt_area(each[..at], phase)
    }

    invariant every phase: Text {
      unbuilt_rows(unbuilt.values(), phase) == unbuilt_rows(each[..at], phase)
    }

    invariant every phase: Text {
      unbuilt.values().count(reserve => is_unbuilt_in(reserve, phase)) == Int(unbuilt.has(phase))
    }

    if not lot.is_unit() { unbuilt[lot.phase] = rows[at].add_unbuilt(lot, unbuilt) }
  }

  units = each.into_filtered(lot => lot.is_unit())
  reserves = unbuilt.values()
  prove units.filter(lot => lot.is_unit()) == units
  prove reserves.filter(lot => lot.is_unit()) == []
  prove (units + reserves).filter(lot => lot.is_unit()) == units
  prove every phase: Text { unbuilt_area(units, phase) == 0 }
  prove every phase: Text { unbuilt_rows(units, phase) == 0 }
  prove every phase: Text { units.count(lot => is_unbuilt_in(lot, phase)) == 0 }
  units + reserves
}

// There's a cell for each Column, which is empty if the file doesn't have that column.
type Row { line: Size, cells: List<Text> } where cells.size == Column.all.size

fn read_rows(text: Str) -> List<Row> {
  spec table = filled(table_of(text))
  claim if succeeds { are_rows_of(table, result) }

  var reader = csv.reader(text, ','), rows = List<Row>()
  has_header = next_filled(edit reader)
  header: List<Text> = if has_header { reader.row } else { [] }
  names = header.map(name => unicode.name_key(name))
  check_header(names, reader.line)

  while next_filled(edit reader) {
    invariant unread(reader) == table[rows.size + 1..]

    spec record = table[rows.size + 1]
    row = Row.of(reader.line, names, reader.row)
    prove row.is_from(table[0], record) by { row_is_from(row, names, reader.row, table[0], record) }
    rows.push(row)
  }

  rows
}

// Reads the next record that isn't blank. Returns false if there's none.
fn next_filled(edit reader: csv.Reader) -> Bool {
  proved require is_plain(reader)
  claim is_plain(reader)
  claim if succeeds { result == (unread(old reader).size > 0) }
  claim if succeeds and unread(old reader).size > 0 {
    are_cells(reader.row, unread(old reader)[0]) and unread(reader) == unread(old reader)[1..]
  }

  while reader.next() {
    invariant is_plain(reader) and unread(reader) == unread(old reader)

    if not reader.row.all(cell => cell.is_blank()) { return true }
  }

  false
}

fn Row.of(line: Size, names: [Text], typed: [Text]) -> Row {
  proved require csv.are_nonempty_names_unique(names)
  claim if succeeds {
    typed.size == names.size
      and every column: Column { is_cell(result.cell(column), column, names, typed) }
  }

  if typed.size != names.size { fail csv.ParseError { line, kind: :wrong_cell_count } }
  for at, name in names {
    if name.is_empty() and not typed[at].is_blank() {
      fail Invalid { line, reason: "column {at + 1} has a value but no heading" }
    }
  }

  cells = Column.all.map(column => {
    copy if names.find_where(name => name == column.name) is some(at) {
      unicode.trim(typed[at])
    } else {
      ""
    }
  })

  Row { line, cells }
}

// Unknown columns are refused, or a misspelled one would drop balconies or registered shares.
fn check_header(names: [Text], line: Size) {
  claim if succeeds { names.size > 0 and csv.are_nonempty_names_unique(names) }

  for at, name in names {
    if name.is_empty() { continue }
    if names[..at].has(name) { fail csv.ParseError { line, kind: :duplicate_column } }
    if Column.from_name(name) is none {
      known = Column.all.map(column => column.name).join(", ")
      fail Invalid { line, reason: "the column '{name}' isn't one of {known}" }
    }
  }

  for column in Column.all {
    if column.is_required and not names.has(column.name) {
      fail Invalid { line, reason: "the column '{column.name}' is missing" }
    }
  }
}

fn Row.invalid(self, reason: Str) -> Invalid { Invalid { line: @line, reason } }
fn Row.blank(self, column: Column) -> Invalid { @invalid("{column.name} is blank") }
fn Row.cell(self, column: Column) -> Str { @cells[Int(column)] }
fn Row.key(self, column: Column) -> Text { name_key(@cell(column)) }

fn Row.required(self, column: Column) -> Str {
  if @cell(column).is_empty() { fail @blank(column) }
  @cell(column)
}

fn Row.measure(self, column: Column) -> Area {
  text = @required(column)
  if Measure.read(text) is some(number) and Area.of(number) is some(area) { return area }
  fail @invalid("{column.name} '{text}' isn't a number from 0 to 100000000 with up to 3 decimals")
}

fn Row.area(self, weights: Weights) -> WeightedArea {
  claim if succeeds { result.units == @weighted_units(weights) }

  floor = @measure(:area)
  if floor == 0 { fail @invalid("area has to be above 0") }
  floor_weight: Weight = match @cell(:kind).lower_ascii() {
    "" | "apartment" => 1
    "shop" => weights.shop else fail @invalid("a shop needs --shop-weight")
    else => fail @invalid("kind '{@cell(:kind)}' isn't apartment or shop")
  }

  if floor_weight == 0 { fail @invalid("a shop needs a --shop-weight above 0") }
  balcony: Area = if @cell(:balcony).is_empty() { 0 } else { @measure(:balcony) }
  if balcony == 0 { return lots.weighted_area(floor, floor_weight, 0, 0) }
  balcony_weight = weights.balcony else fail @invalid("a balcony needs --balcony-weight")
  lots.weighted_area(floor, floor_weight, balcony, balcony_weight)
}

fn Row.status(self) -> Status {
  // Shares that the file gives are never dropped.
  claim if succeeds and not @cell(:shares).is_empty() {
    result is :registered(held) and @cell(:shares).to_int() == held
  }

  claim if succeeds { @has_status(result) }

  has_shares = not @cell(:shares).is_empty()
  status: Status = match @cell(:status).lower_ascii() {
    "registered" => :registered(@shares(:shares))
    "" if has_shares => :registered(@shares(:shares))
    "new" | "planned" | "unbuilt" if has_shares =>
      fail @invalid("only a registered unit can have shares")
    "" | "new" => :new(@promise())
    "planned" => :planned(@promise())
    "unbuilt" => :unbuilt(1)
    else => fail @invalid("status '{@cell(:status)}' isn't new, planned, registered or unbuilt")
  }

  if status is :registered(_) | :unbuilt(_) and not @cell(:promised).is_empty() {
    fail @invalid("only a new or planned unit can have a promise")
  }

  status
}

fn Row.promise(self) -> Shares? {
  if @cell(:promised).is_empty() { none } else { @shares(:promised) }
}

fn Row.shares(self, column: Column) -> Shares {
  text = @required(column)
  if text.to_int() is some(number) and Shares.of(number) is some(shares) { return shares }
  fail @invalid("{column.name} '{text}' isn't a whole number from 1 to {max_shares}")
}

// Returns the phase's unbuilt lot, with this row's lot added to it.
fn Row.add_unbuilt(self, lot: Lot, unbuilt: Map<Text, Lot>) -> Lot {
  earlier = unbuilt.get(lot.phase) else return Lot { ..lot, name: "" }
  :unbuilt(count) = earlier.status else panic("these lots are all unbuilt")
  area = earlier.area.checked_add(lot.area)
    else fail @invalid("the unbuilt area of phase {lot.phase} is too large")
  Lot { ..earlier, area, status: :unbuilt(count + 1) }
}
