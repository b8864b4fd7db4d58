import unicode
import ./samples
import ./schedule { Development }

const mark = "\u{200e}"

// Returns the tables' lines for one new unit with these names, which has one share.
fn lines_for(phase: Text, name: Text) -> List<Text> {
  lot = Lot { ..samples.new(phase, 1)[0], name }
  divided = Development([lot]).divide(1)
  as_table(divided).lines().map(line => copy line)
}

data Piece { typed: Text, shown: Text, is_right_to_left: Bool = false }

const pieces: List<Piece> = [
  Piece { typed: "a", shown: "a" },
  Piece { typed: "1", shown: "1" },
  Piece { typed: " ", shown: " " },
  Piece { typed: "塔", shown: "塔" },
  Piece { typed: "\u{feff}", shown: "\u{feff}" },
  Piece { typed: "\n", shown: "\u{fffd}" },
  Piece { typed: "\u{202e}", shown: "\u{fffd}" },
  Piece { typed: "\u{200e}", shown: "" },
  Piece { typed: "\u{200f}", shown: "" },
  Piece { typed: "\u{61c}", shown: "" },
  Piece { typed: "بَ", shown: "بَ", is_right_to_left: true },
  Piece { typed: "א", shown: "א", is_right_to_left: true },
  Piece { typed: "١", shown: "١", is_right_to_left: true },

  // The tatweel and this question mark run right to left, though no one script has them.
  Piece { typed: "\u{640}", shown: "\u{640}", is_right_to_left: true },
  Piece { typed: "\u{61f}", shown: "\u{61f}", is_right_to_left: true },
]

type DrawnName = List<u8> where it.size <= 6

fn pieces_of(name: DrawnName) -> List<Piece> { name.map(n => copy pieces[Int(n) % pieces.size]) }
fn typed(name: DrawnName) -> Text { pieces_of(name).map(piece => piece.typed[..]).join("") }

// Returns the name as a column under this heading should show it, up to the next column.
fn column(name: DrawnName, heading: Str) -> Text {
  shown = pieces_of(name).map(piece => piece.shown[..]).join("")
  padding = " ".repeat(max(heading.size - unicode.display_width(shown), 0) + 2)
  edge = if pieces_of(name).any(piece => piece.is_right_to_left) { mark } else { "" }
  "{edge}{shown}{edge}{padding}"
}

test "just the right-to-left names are marked, and no column moves" (
  phase: DrawnName,
  name: DrawnName,
) {
  lines = lines_for(typed(phase), typed(name))
  expect lines[1]
    == column(phase, "Phase") + column(name, "Unit") + "new                 1         1.00       1"
  expect lines[4] == column(phase, "Phase") + "         0    1         0       1"
  expect [0, 2, 3, 5].all(at => not lines[at].contains(mark))
}

const right_to_left_scripts = """
  Adlm Arab Armi Avst Chrs Cprt Elym Gara Hatr Hebr Hung Khar Lydi Mand Mani Mend Merc Mero Narb
  Nbat Nkoo Orkh Ougr Palm Phli Phlp Phnx Prti Rohg Samr Sarb Sidt Sogd Sogo Syrc Thaa Yezi
  """

// Han is left out only for its size.
test "a character is marked just if its script runs right to left" {
  var met = 0
  for code in 0..0x20000 {
    c = Char.of(u32(code)) else continue
    script = unicode.script(c)
    if script is :common | :inherited | :unknown | :han or c.is_unsafe_to_print() { continue }
    is_right_to_left = right_to_left_scripts.contains(script.label)
    expect lines_for("A", "{c}")[1].contains("{mark}{c}{mark}") == is_right_to_left
    met += Int(is_right_to_left)
  }

  expect met > 3000
}
