const usual = Weights { balcony: 0.5, shop: 1.2 }
const header = "phase,unit,kind,area,balcony,status,shares\n"

fn problem(text: Str, weights: Weights = usual) -> Text {
  _ = read_lots(text, weights) catch e { return "{e.line}: {e.reason}" }
  "no problem"
}

const sample = header + """
  Later,,,1000,100,unbuilt,
  Marina,101,apartment,80,10,,7
  ,,,,,,
   marina , S1 ,Shop,100.25,8,NEW,
  later,mall,shop,500,,unbuilt,
  Other,101,,80,0,registered,9
  """

test "areas are weighted, and each phase's unbuilt rows are pooled" {
  expect read_lots(sample, usual) == [
    Lot { phase: "Marina", name: "101", area: 85, status: :registered(7) },
    Lot { phase: "Marina", name: "S1", area: 124.3, status: :new(none) },
    Lot { phase: "Other", name: "101", area: 80, status: :registered(9) },
    Lot { phase: "Later", name: "", area: 1650, status: :unbuilt(2) },
  ]
}

test "three columns are enough, as a spreadsheet saves them" {
  expect read_lots("\u{feff}Area,Unit,Phase,\r\n50,شقة,1,\r\n", Weights {
    balcony: none,
    shop: none,
  }) == [Lot { phase: "1", name: "شقة", area: 50, status: :new(none) }]
}

test "an empty row above the header, or a line of spaces, is skipped" {
  expect problem(",,\nphase,unit,area\nA,1,50\n") == "no problem"
  expect problem("phase,unit,area\nA,1,50\n \n") == "no problem"
}

test "empty rows change nothing, whatever their place and width" (drawn: List<(u8, u8, Bool)>) {
  var lines = sample.lines().map(line => copy line)
  for (place, width, has_spaces) in drawn {
    cell: Text = if has_spaces { " \t" } else { "" }
    lines.insert(Int(place) % (lines.size + 1), List.filled(Int(width) % 10, cell).join(","))
  }

  expect read_lots(lines.join("\n"), usual) == read_lots(sample, usual)
}

test "a wrong header is refused" {
  expect problem("") == "1: the column 'phase' is missing"
  expect problem(header) == "1: there are no units below the header"
  expect problem("phase,unit,area,\nA,1,50,7") == "2: column 4 has a value but no heading"
  expect problem("phase,unit,area,Area") == "1: two columns have the same name"
  expect problem("phase,unit,area,share")
    == "1: the column 'share' isn't one of phase, unit, area, kind, balcony, status, shares, "
      + "promised"
}

test "a wrong row is refused" {
  expect problem(header + ",1,,50,,,") == "2: phase is blank"
  expect problem(header + "A,,,50,,{each("", "planned")},") == "2: unit is blank"
  expect problem(header + "A,1,,0,5,,") == "2: area has to be above 0"
  expect problem(header + "A,1,villa,50,,,") == "2: kind 'villa' isn't apartment or shop"
  expect problem(header + "A,1,,50,,sold,")
    == "2: status 'sold' isn't new, planned, registered or unbuilt"
  expect problem(header + "A,1,,50,,registered,") == "2: shares is blank"
  expect problem(header + "A,1,,50,,new,4") == "2: only a registered unit can have shares"
  expect problem(header + "A,1,,50,,planned,4") == "2: only a registered unit can have shares"
  expect problem(header + "A,1,,50,,unbuilt,4") == "2: only a registered unit can have shares"
  expect problem(header + "A,x,,50,,,\na,X,,60,,,") == "3: unit X is already on line 2"
  expect problem(header + "A,\"1,,50,,,") == "2: a quote isn't closed"
  expect problem(header + each("A,1,,50,,", "A,1,,1,200,,,"))
    == "2: a row has a different number of cells than the header"
}

test "only a new or planned unit has a promise, which is a number of shares" {
  top = "phase,unit,area,status,shares,Promised\n"
  expect read_lots(top + "A,1,50,,,7\nA,2,50,Planned,, 8 \nA,3,50,new,,", usual)
      .map(lot => lot.status)
    == [:new(7), :planned(8), :new(none)]
  expect problem(top + "A,1,50,{each("registered,9", ",9", "unbuilt,")},9")
    == "2: only a new or planned unit can have a promise"

  bad = each("0", "1.5", "1000000000001", "many")
  expect problem(top + "A,1,50,planned,,{bad}")
    == "2: promised '{bad}' isn't a whole number from 1 to 1000000000000"
}

test "a unit can't be named twice, even if it's unbuilt" {
  expect problem(header + "A,7,,50,,unbuilt,\nA,7,,50,,new,") == "3: unit 7 is already on line 2"
  expect problem(header + "A,7,,50,,unbuilt,\n".repeat(2)) == "3: unit 7 is already on line 2"
  expect problem(header + "A,7,,50,,unbuilt,\nB,7,,50,,unbuilt,") == "no problem"
  expect problem(header + "A,,,50,,unbuilt,\n".repeat(2)) == "no problem"
}

table Invisible | text: Str {
  nothing       | ""
  left_to_right | "\u{200e}"
  right_to_left | "\u{200f}"
  arabic_mark   | "\u{61c}"
  embedding     | "\u{202b}"
  isolate       | "\u{2067}"
  zero_width    | "\u{200b}"
  soft_hyphen   | "\u{ad}"
  byte_order    | "\u{feff}"
}

table Gap  | text: Str {
  space    | " "
  doubled  | "  "
  no_break | "\u{a0}"
  marked   | " \u{200f} "
}

data Spelling { marks: [Invisible; 3], gap: Gap, is_padded: Bool }

fn Spelling.of(self, word: Str, number: Int) -> Text {
  padding = if @is_padded { @gap.text } else { "" }
  "{@marks[0].text}{padding}{word}{@marks[1].text}{@gap.text}{number}{padding}{@marks[2].text}"
}

test "names match just if they read alike" (a: Spelling, b: Spelling) {
  word = each("Tower", "برج")
  first = header + "{a.of(word, 1)},{a.of("G", 1)},,50,,,\n"
  expect problem(first + "{b.of(word, 1)},{b.of("G", 1)},,50,,,").ends_with("already on line 2")

  neighbors = read_lots(first + "{b.of(word, 1)},{b.of("G", 2)},,50,,,", usual)
  expect neighbors[0].phase == neighbors[1].phase
  expect lots.find_unit(neighbors, b.of(word, 1), a.of("g", 2)) == 1
  expect lots.find_unit(neighbors, b.of(word, 2), a.of("g", 2)) is none
  strangers = read_lots(first + "{b.of(word, 2)},{b.of("G", 1)},,50,,,", usual)
  expect strangers[0].phase != strangers[1].phase
}

test "a name that shows nothing is blank" {
  name = each(Invisible.all).text
  expect problem(header + "{name},1,,50,,,") == "2: phase is blank"
  expect problem(header + "A,{name},,50,,,") == "2: unit is blank"
  expect problem(header + "A,{name},,50,,unbuilt,\n".repeat(2)) == "no problem"
}

test "a number out of range is refused" {
  bad = each("-1", "1.0001", "1000000000001", "many")
  expect problem(header + "A,1,,{bad},,,")
    == "2: area '{bad}' isn't a number from 0 to 100000000 with up to 3 decimals"
  expect problem(header + "A,1,,50,,,{bad}")
    == "2: shares '{bad}' isn't a whole number from 1 to 1000000000000"
}

test "a phase's unbuilt area can't overflow" {
  expect problem(header + "A,,shop,1e8,,unbuilt,\n".repeat(99), Weights { ..usual, shop: 100 })
    == "94: the unbuilt area of phase A is too large"
}

test "there's a limit on the number of rows" {
  expect read_lots(sample, usual, max_rows: 5).size == 4
  expect read_lots(sample, usual, max_rows: 4) fails Invalid {
    line: 7,
    reason: "there are more than 4 rows",
  }
}

test "a weight that's needed has to be given" {
  expect problem(sample, Weights { ..usual, balcony: none })
    == "2: a balcony needs --balcony-weight"
  expect problem(sample, Weights { ..usual, shop: none }) == "5: a shop needs --shop-weight"
  expect problem(sample, Weights { ..usual, shop: 0 }) == "5: a shop needs a --shop-weight above 0"
}

test "a damaged file causes no panic" (position: u16, byte: u8) {
  var bytes = copy sample.bytes
  bytes[Int(position) % bytes.size] = byte
  _ = problem(bytes.utf8_lossy())
}
