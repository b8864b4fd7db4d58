// Tests what the command prints of a schedule, as tables and as CSV.
import csv
import server/scenarios { CommandResult, run_command }
import /src/main { with_tool }
import ./inputs { header, shop_header }

test "planned units are listed with the others, and counted as reserved" with scenarios {
  input = """
    phase,unit,area,status
    A,1,50,new
    A,2,50,new
    B,1,50,planned
    B,2,80,planned
    B,,120,unbuilt
    A,3,70,new
    """
  stdout = """
    Phase  Unit  Status    Weighted area  Exact share  Shares
    A      1     new                  50       119.05     119
    A      2     new                  50       119.05     119
    B      1     planned              50       119.05     119
    B      2     planned              80       190.48     190
    A      3     new                  70       166.67     167
    B            reserved            120       285.71     286

    Phase  Registered  New  Reserved  Shares
    A               0  405         0     405
    B               0    0       595     595
    Total           0  405       595    1000

    """
  with_tool(() => {
    expect run_command("- --total 1000", input: input) == CommandResult { stdout }
  })
}

test "promises are kept, and are the units' exact shares" with scenarios {
  input = """
    \u{feff}phase,unit,kind,area,balcony,status,shares,promised
    A,1,,70,,registered,91,
    A,2,,105,,registered,135,
    A,3,,95,,registered,122,
    A,4,,95,,registered,122,
    A,5,,95,,registered,122,
    B,1,,70,,new,,91
    B,2,,70,,new,,91
    B,3,,70,,new,,91
    B,4,,105,,new,,135
    """.replace("\n", "\r\n")
  stdout = """
    Phase  Unit  Status      Weighted area  Exact share  Shares
    A      1     registered             70                   91
    A      2     registered            105                  135
    A      3     registered             95                  122
    A      4     registered             95                  122
    A      5     registered             95                  122
    B      1     new                    70        91.00      91
    B      2     new                    70        91.00      91
    B      3     new                    70        91.00      91
    B      4     new                   105       135.00     135

    Phase  Registered  New  Reserved  Shares
    A             592    0         0     592
    B               0  408         0     408
    Total         592  408         0    1000

    """
  with_tool(() => {
    expect run_command("- --total 1000", input: input) == CommandResult { stdout }
  })
}

test "a registered unit's limit is the exact share of a twin in another phase" with scenarios {
  input = shop_header + "A,1,,100,,,200\nA,2,,99,,,\nB,1,,99,,,\nB,2,,150,,,\n"
  stdout = """
    Phase  Unit  Status      Weighted area  Exact share  Shares
    A      1     registered            100                  200
    A      2     new                    99       200.00     200
    B      1     new                    99       200.00     200
    B      2     new                   150       330.00     330

    Phase  Registered  New  Reserved  Shares
    A             200  200         0     400
    B               0  530         0     530
    Total         200  730         0     930

    """
  with_tool(() => {
    expect run_command("- --total 930", input: input) == CommandResult { stdout }
  })
}

test "an exact share is shown to the nearest hundredth" with scenarios {
  with_tool(() => {
    printed = run_command("- --total 10 --csv", input: header + "A,1,2.996,\nA,2,7.004,").stdout
    expect csv.rows(printed, ',').map(row => row[4]) == ["Exact share", "3.00", "7.00"]
  })
}

type Tower = north | south | east
type DrawnArea = Int where 1 <= it <= 9
data DrawnRow { tower: Tower, area: DrawnArea, is_shop: Bool, has_balcony: Bool, is_built: Bool }
type DrawnRows = List<DrawnRow> where it.size <= 12

fn DrawnRow.weighted_area(self) -> Int { @area * (1 + Int(@is_shop)) + 3 * Int(@has_balcony) }

fn squeezed(line: Str) -> Text { line.words().list().join(" ") }

// Each unit of area is due exactly 5 shares, so there's nothing to round.
test "every row reaches both formats, and the subtotals" (drawn: DrawnRows) with scenarios {
  var input = "status,area,balcony,unit,kind,phase,shares\n,1,,old,,west,7\n"
  var expected: List<List<Text>> = [["west", "old", "registered", "1", "", "7"]]
  var new = Map<Text, Int>(), reserved = Map<Text, Int>()
  for at, row in drawn {
    (phase, area) = (row.tower.name, row.weighted_area())
    input += (if row.is_built { "new" } else { "unbuilt" })
      + ",{row.area},{6 * Int(row.has_balcony)},unit{at},"
      + (if row.is_shop { "shop" } else { "" })
      + ",{phase},\n"
    new.get_or_insert(phase, 0) += if row.is_built { 5 * area } else { 0 }
    if row.is_built {
      expected.push([phase, "unit{at}", "new", "{area}", "{5 * area}.00", "{5 * area}"])
    } else {
      reserved.get_or_insert(phase, 0) += 5 * area
    }
  }

  for phase, shares in reserved {
    expected.push([phase, "", "reserved", "{shares / 5}", "{shares}.00", "{shares}"])
  }

  total = 7 + 5 * drawn.sum(row => row.weighted_area())
  var sums: List<Text> = [
    "west 7 0 0 7",
    "Total 7 {new.values().sum()} {reserved.values().sum()} {total}",
  ]
  for phase, shares in new {
    kept = reserved.get(phase) else 0
    sums.push("{phase} 0 {shares} {kept} {shares + kept}")
  }

  options = "- --total {total} --shop-weight 2 --balcony-weight 0.5"
  with_tool(() => {
    expect csv.rows(run_command("{options} --csv", input: input).stdout, ',')[1..] == expected
    lines = run_command(options, input: input).stdout.lines().map(line => squeezed(line))
    expect lines[1..=expected.size] == expected.map(row => squeezed(row.join(" ")))
    expect lines[expected.size + 3..].sorted() == sums.sorted()
  })
}
