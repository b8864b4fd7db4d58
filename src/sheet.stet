// Reads a development's lots from CSV.
import csv
import unicode
import ./lots { Area, Lot, Measure, Shares, Status, Weight, WeightedArea, max_shares }

// There are no defaults, since a weight that nobody chose would change everyone's shares.
pub data Weights { balcony: Weight?, shop: Weight? }

pub data Invalid { line: Size, reason: Text }

table Column | is_required: Bool {
  phase      | true
  unit       | true
  area       | true
  kind       | false
  balcony    | false
  status     | false
  shares     | false
}

// Returns the built units in the order of their rows, and then a lot for each unbuilt phase.
pub fn read_lots(text: Str, weights: Weights) -> List<Lot> {
  var built = List<Lot>(), unbuilt = Map<Text, Lot>()
  var spellings = Map<Text, Text>(), first_lines = Map<(Text, Text), Size>()
  rows = read_rows(text) catch csv.ParseError(e) {
    fail Invalid { line: e.line, reason: "{e.kind.message()}" }
  }

  if rows.is_empty() {
    fail Invalid { line: 1, reason: "there are no units below the header" }
  }

  for row in rows {
    typed_phase = row.required(:phase)
    phase: Text = spellings.get_or_insert(unicode.name_key(typed_phase), typed_phase)
    lot = Lot { phase, name: row.cell(:unit), area: row.area(weights), status: row.status() }
    if not lot.is_built() {
      unbuilt[phase] = row.add_plan(lot, unbuilt)
      continue
    }

    first = first_lines.get_or_insert((phase, unicode.name_key(row.required(:unit))), row.line)
    if first != row.line {
      fail row.invalid("unit {lot.name} is already on line {first}")
    }

    built.push(lot)
  }

  built + unbuilt.values()
}

// There's a cell for each Column, which is empty if the file doesn't have that column.
type Row { line: Size, cells: List<Text> }

fn read_rows(text: Str) -> List<Row> {
  var reader = csv.named_reader(text, ','), rows = List<Row>()
  reader.rename_columns(name => unicode.name_key(name))
  check_header(reader.names, reader.line)
  while reader.next() {
    if reader.row.all(cell => cell.is_blank()) { continue }
    for at, name in reader.names {
      if name.is_empty() and not reader.row[at].is_blank() {
        fail Invalid { line: reader.line, reason: "column {at + 1} has a value but no heading" }
      }
    }

    cells = Column.all.map(column => copy unicode.trim(reader.get(column.name) else ""))
    rows.push(Row { line: reader.line, cells })
  }

  rows
}

// Unknown columns are refused, or a misspelled one would drop balconies or registered shares.
fn check_header(names: [Text], line: Size) {
  for name in names {
    if not name.is_empty() and Column.from_name(name) is none {
      known = Column.all.map(column => column.name).join(", ")
      fail Invalid { line, reason: "the column '{name}' isn't one of {known}" }
    }
  }

  for column in Column.all {
    if column.is_required and not names.has(column.name) {
      fail Invalid { line, reason: "the column '{column.name}' is missing" }
    }
  }
}

fn Row.invalid(self, reason: Str) -> Invalid { Invalid { line: @line, reason } }
fn Row.cell(self, column: Column) -> Str { @cells[Int(column)] }

fn Row.required(self, column: Column) -> Str {
  if @cell(column).is_empty() { fail @invalid("{column.name} is blank") }
  @cell(column)
}

fn Row.measure(self, column: Column) -> Area {
  text = @required(column)
  if Measure.read(text) is some(number) and Area.of(number) is some(area) { return area }
  fail @invalid("{column.name} '{text}' isn't a number from 0 to 100000000 with up to 3 decimals")
}

fn Row.area(self, weights: Weights) -> WeightedArea {
  floor = @measure(:area)
  if floor == 0 { fail @invalid("area has to be above 0") }
  floor_weight: Weight = match @cell(:kind).lower_ascii() {
    "" | "apartment" => 1
    "shop" => weights.shop else fail @invalid("a shop needs --shop-weight")
    else => fail @invalid("kind '{@cell(:kind)}' isn't apartment or shop")
  }

  if floor_weight == 0 { fail @invalid("a shop needs a --shop-weight above 0") }
  balcony: Area = if @cell(:balcony).is_empty() { 0 } else { @measure(:balcony) }
  if balcony == 0 { return lots.weighted_area(floor, floor_weight, 0, 0) }
  balcony_weight = weights.balcony else fail @invalid("a balcony needs --balcony-weight")
  lots.weighted_area(floor, floor_weight, balcony, balcony_weight)
}

fn Row.status(self) -> Status {
  // Shares that the file gives are never dropped.
  claim if succeeds and not @cell(:shares).is_empty() {
    result is :registered(held) and @cell(:shares).to_int() == held
  }

  has_shares = not @cell(:shares).is_empty()
  match @cell(:status).lower_ascii() {
    "registered" => :registered(@shares())
    "" if has_shares => :registered(@shares())
    "new" | "unbuilt" if has_shares => fail @invalid("only a registered unit can have shares")
    "" | "new" => :new
    "unbuilt" => :unbuilt(1)
    else => fail @invalid("status '{@cell(:status)}' isn't new, registered or unbuilt")
  }
}

fn Row.shares(self) -> Shares {
  text = @required(:shares)
  if text.to_int() is some(number) and Shares.of(number) is some(shares) { return shares }
  fail @invalid("shares '{text}' isn't a whole number from 1 to {max_shares}")
}

// Returns the phase's unbuilt lot, with this row's planned unit added to it.
fn Row.add_plan(self, planned: Lot, unbuilt: Map<Text, Lot>) -> Lot {
  earlier = unbuilt.get(planned.phase) else return Lot { ..planned, name: "" }
  :unbuilt(count) = earlier.status else panic("these lots are all unbuilt")
  area = earlier.area.checked_add(planned.area)
    else fail @invalid("the unbuilt area of phase {planned.phase} is too large")
  Lot { ..earlier, area, status: :unbuilt(count + 1) }
}
