// Lays cells out in columns, which keep their order even beside a right-to-left name.
import unicode

const left_to_right_mark = "\u{200e}"

// A right-to-left name stands between marks, or it would reverse the columns beside it. They go in
// last, since `format_table` leaves them out.
pub fn lay_out(rows: [List<Text>], alignments: [unicode.Align]) -> Text {
  plain = unicode.format_table(rows, alignments)
  if not has_right_to_left(plain) { return plain }

  var marked = ""
  for at, line in plain.lines() {
    var rest = line
    for cell in rows[at] {
      if not has_right_to_left(cell) { continue }
      name = as_shown(cell)
      (before, some(after)) = rest.cut_text(name) else panic("a line shows its cells in order")
      marked += "{before}{left_to_right_mark}{name}{left_to_right_mark}"
      rest = after
    }

    marked += "{rest}\n"
  }

  marked
}

// A table leaves out direction marks, and replaces line breaks.
pub fn as_shown(cell: Text) -> Text { unicode.format_table([[cell]], []).trim_suffix("\n") }

fn has_right_to_left(text: Str) -> Bool {
  not text.is_ascii() and text.chars.any(c => is_right_to_left(c))
}

// These are the blocks that Unicode keeps for right-to-left scripts, without the two invisible
// marks in them.
table is_right_to_left(c: Char) -> Bool {
  '\u{61c}' or '\u{feff}'   => false
  '\u{590}'..='\u{8ff}'     => true
  '\u{fb1d}'..='\u{fdff}'   => true
  '\u{fe70}'..='\u{feff}'   => true
  '\u{10800}'..='\u{10fff}' => true
  '\u{1e800}'..='\u{1efff}' => true
  else                      => false
}
