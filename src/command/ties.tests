// Tests how the command settles ties between roundings, and between reserves.
import csv
import random
import server/scenarios { CommandResult, run_command }
import /src/main { with_tool }
import ./inputs { flats, header, numbered, promise_header, status_header }
import ./outputs { csv_header, reserve_warning }

// Each phase has several spellings, and they don't all sort as the first ones do.
const spellings: List<List<Text>> = [
  ["al noor", "AL NOOR", "al  noor", "al\u{a0}noor", "\u{200f}al noor"],
  ["al waha", "Al Waha", "al   waha", "a\u{200b}l waha"],
  ["east", "East", "\u{feff}east"],
  ["north", "NORTH", "\u{200e} North"],
  ["\u{e9}toile", "\u{c9}toile", "E\u{301}toile"],
]

// `phase` is a position among the spellings.
data TiedRow { phase: Size, name: Text, area: Int, status: Text }

// There are few areas, so that ties are common.
fn tied_rows(edit rng: random.Rng) -> List<TiedRow> {
  List.filled_by(2 + rng.below(14), i => {
    status = ["new", "planned", "unbuilt", "unbuilt"][rng.below(4)]
    area = if status == "unbuilt" { 30 } else { 30 + 60 * rng.below(2) }
    TiedRow { phase: rng.below(spellings.size), name: "{i}", area, status }
  })
}

// Returns the phase, the name and the shares of every unit and reserve, sorted.
fn shares_by_name(
  rows: [TiedRow],
  total: Int,
  spell: fn([Text]) -> Text,
) -> List<(Int, Text, Text)> {
  var input = "phase,unit,area,status\n"
  for row in rows {
    input += "{spell(spellings[row.phase])},{row.name},{row.area},{row.status}\n"
  }

  printed = csv.rows(run_command("- --total {total} --csv", input: input).stdout, ',')
  printed
    .filter(row => row[5] != "Shares")
    .map(row => {
      phase = spellings.find_where(all => all.has(row[0])) else panic("no such phase")
      (phase, copy row[1], copy row[5])
    })
    .sorted()
}

test "of two equally fair roundings, the one that rounds up more area is taken" with scenarios {
  input = header + "A,1,121,\nA,2,121,\nA,3,105,\nA,4,105,\nA,5,105,\nA,6,85,\nA,7,85,\nA,8,73,"
  stdout = """
    Phase  Unit  Status  Weighted area  Exact share  Shares
    A      1     new               121      1512.50    1513
    A      2     new               121      1512.50    1513
    A      3     new               105      1312.50    1312
    A      4     new               105      1312.50    1312
    A      5     new               105      1312.50    1312
    A      6     new                85      1062.50    1063
    A      7     new                85      1062.50    1063
    A      8     new                73       912.50     912

    Phase  Registered    New  Reserved  Shares
    A               0  10000         0   10000
    Total           0  10000         0   10000

    """
  with_tool(() => {
    expect run_command("- --total 10000", input: input) == CommandResult { stdout }
  })
}

test "a tie between reserves doesn't go by which spelling comes first" with scenarios {
  (first, second) = each(("East", "east"), ("east", "East"))
  input = promise_header
    + "A,1,100,new,,\n{first},,50,unbuilt,,\n{second},,50,unbuilt,,\nNorth,,100,unbuilt,,"
  stdout = """
    Phase  Unit  Status    Weighted area  Exact share  Shares
    A      1     new                 100       333.67     334
    {first}         reserved            100       333.67     334
    North        reserved            100       333.67     333

    Phase  Registered  New  Reserved  Shares
    A               0  334         0     334
    {first}            0    0       334     334
    North           0    0       333     333
    Total           0  334       667    1001

    """
  with_tool(() => {
    expect run_command("- --total 1001", input: input) == CommandResult { stdout }
  })
}

test "a tie for an unplaced share goes by name, whatever its case" with scenarios {
  stdout = csv_header
    + numbered(9, "A,#,new,50,10.50,10\r\n")
    + "North,,reserved,25,5.25,7\r\neast,,reserved,25,5.25,8\r\n"
  stderr = reserve_warning("North", 7, "5.25") + reserve_warning("east", 8, "5.25")
  input = flats(status_header, 9) + "North,,25,unbuilt,\neast,,25,unbuilt,"
  with_tool(() => {
    expect run_command("- --total 105 --csv", input: input) == CommandResult { stdout, stderr }
  })
}

test "no order of the rows, and no spelling of their phases, changes anyone's shares"
    with scenarios {
  var rng = random.new(15), schedules = 0
  with_tool(
    () => for _ in 0..500 {
      var rows = tied_rows(edit rng)
      total = 20 + rng.below(200)
      usual = shares_by_name(rows, total, all => copy all[0])
      rng.shuffle(edit rows)
      expect shares_by_name(rows, total, all => copy all[rng.below(all.size)]) == usual
      schedules += Int(not usual.is_empty())
    }
  )

  expect schedules > 400
}
