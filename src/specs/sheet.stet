// What it means to read a file faithfully, for the claims in sheet.stet.
part of sheet

spec fn Row.describes(self, lot: Lot, weights: Weights) -> Bool {
  lot.name == @cell(:unit)
    and lot.area.units == @weighted_units(weights)
    and @has_status(lot.status)
}

spec fn Row.names_same_unit(self, other: Row) -> Bool {
  not @key(:unit).is_empty()
    and @key(:unit) == other.key(:unit)
    and @key(:phase) == other.key(:phase)
}

// The weighted area, in units of a WeightedArea's last place.
spec fn Row.weighted_units(self, weights: Weights) -> Int {
  floor_weight = if @says(:kind, "shop") { weights.shop?.units else 0 } else { 10_000 }
  @thousandths(:area) * floor_weight + @thousandths(:balcony) * (weights.balcony?.units else 0)
}

spec fn Row.thousandths(self, column: Column) -> Int {
  if @cell(column).is_empty() { 0 } else { Measure.read(@cell(column))?.units else 0 }
}

spec fn Row.has_status(self, status: Status) -> Bool {
  match status {
    :new(promise) => @has_numbers(none, promise) and (@says(:status, "") or @says(:status, "new"))
    :planned(promise) => @has_numbers(none, promise) and @says(:status, "planned")
    :registered(held) => @has_numbers(held, none)
    :unbuilt(count) => @has_numbers(none, none) and @says(:status, "unbuilt") and count == 1
  }
}

spec fn Row.has_numbers(self, shares: Shares?, promise: Shares?) -> Bool {
  @holds(:shares, shares) and @holds(:promised, promise)
}

spec fn Row.holds(self, column: Column, number: Shares?) -> Bool {
  if number is some(typed) { @cell(column).to_int() == typed } else { @cell(column).is_empty() }
}

spec fn Row.says(self, column: Column, word: Str) -> Bool { @cell(column).lower_ascii() == word }

// The units are kept as they are. Each phase with unbuilt lots gets just one, which has all of
// their area and their rows.
spec fn is_pooled(each: [Lot], pooled: [Lot]) -> Bool {
  pooled.filter(lot => lot.is_unit()) == each.filter(lot => lot.is_unit()) and every phase: Text {
    unbuilt_area(pooled, phase) == unbuilt_area(each, phase)
      and unbuilt_rows(pooled, phase) == unbuilt_rows(each, phase)
      and pooled.count(lot => is_unbuilt_in(lot, phase)) <= 1
  }
}

spec fn is_unbuilt_in(lot: Lot, phase: Text) -> Bool { not lot.is_unit() and lot.phase == phase }

spec fn unbuilt_area(all: [Lot], phase: Text) -> Int {
  all.sum(lot => if is_unbuilt_in(lot, phase) { lot.area.units } else { 0 })
}

spec fn unbuilt_rows(all: [Lot], phase: Text) -> Int {
  all.sum(lot => if lot.phase == phase and lot.status is :unbuilt(count) { count } else { 0 })
}

spec fn table_of(text: Str) -> List<List<List<u8>>> {
  csv.table_of(csv.without_bom(text, true), ',')
}

spec fn filled(records: [List<List<u8>>]) -> List<List<List<u8>>> {
  records.filter(record => not is_blank_record(record))
}

spec fn is_blank_record(record: [List<u8>]) -> Bool {
  every cell in record {
    every code in utf8_chars(cell) { is_blank_char(code) }
  }
}

spec fn is_plain(reader: csv.Reader) -> Bool {
  reader.separator_byte() == ',' and not reader.is_exact()
}

spec fn unread(reader: csv.Reader) -> List<List<List<u8>>> {
  filled(csv.table_of(reader.remaining(), ','))
}

spec fn are_cells(cells: [Text], record: [List<u8>]) -> Bool {
  cells.size == record.size and every at, cell in cells { cell.bytes == record[at] }
}

// There's a row for each record below the header.
spec fn are_rows_of(table: [List<List<u8>>], rows: [Row]) -> Bool {
  rows.size == table.size - 1 and every i, row in rows { row.is_from(table[0], table[i + 1]) }
}

// Each of the row's cells is the one below its heading, without outer spaces. If there's no such
// heading, it's empty.
spec fn Row.is_from(self, header: [List<u8>], record: [List<u8>]) -> Bool {
  opaque
  record.size == header.size and every column: Column {
    (@cell(column).is_empty() or any heading in header { is_heading(heading, column) })
      and every at, heading in header {
        if is_heading(heading, column) { is_trimmed(@cell(column), record[at]) }
      }
  }
}

spec fn is_heading(typed: [u8], column: Column) -> Bool {
  any text: Text {
    text.bytes == typed and unicode.name_key(text) == column.name
  }
}

spec fn is_trimmed(cell: [u8], typed: [u8]) -> Bool {
  any text: Text { text.bytes == typed and cell == unicode.trim(text).bytes }
}

spec fn is_cell(cell: [u8], column: Column, names: [Text], cells: [Text]) -> Bool {
  names.size == cells.size
    and (cell.size == 0 or names.has(column.name))
    and every at, name in names {
      if name == column.name { cell == unicode.trim(cells[at]).bytes }
    }
}
