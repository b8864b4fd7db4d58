part of sheet

proof fn row_is_from(
  row: Row,
  names: [Text],
  cells: [Text],
  header: [List<u8>],
  record: [List<u8>],
) {
  require header.size == names.size, record.size == names.size, cells.size == names.size
  require every at, cell in cells { cell.bytes == record[at] }
  require every at, name in names {
    every column: Column { is_heading(header[at], column) == (name == column.name) }
  }

  require every column: Column { is_cell(row.cell(column), column, names, cells) }
  claim row.is_from(header, record)

  prove every column: Column {
    row.cell(column).is_empty() or any heading in header { is_heading(heading, column) }
  } by {
    if names.find_where(name => name == column.name) is some(at) {
      prove is_heading(header[at], column)
    }
  }
}
