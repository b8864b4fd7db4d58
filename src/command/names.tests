// Tests how the command matches names, and how its tables and messages show them.
import csv
import server/scenarios { CommandResult, run_command }
import /src/main { with_tool }
import ./inputs { balancing, flats, flats_and_shop, header, numbered, status_header }
import ./outputs { balance_note, csv_header, inversion_warning, reserve_warning, stopped }

test "a direction mark doesn't put a unit in another phase" with scenarios {
  input = header + "المرسى,1,50,40\nالمرسى\u{200f},2,60,\nB,1,120,"
  with_tool(() => {
    printed = run_command("- --total 100 --csv", input: input).stdout
    expect csv.rows(printed, ',').map(row => row[5]) == ["Shares", "40", "40", "20"]
  })
}

test "a unit can't be named twice by spacing its name differently" with scenarios {
  with_tool(() => {
    expect run_command("- --total 100", input: "phase,unit,area\nAl Noor,G 1,50\nal  noor,g  1,60")
      == stopped(2, ["shares: line 3: unit g  1 is already on line 2"])
  })
}

test "Arabic and Western digits make different names" with scenarios {
  with_tool(() => {
    expect run_command("- --total 10 --csv", input: header + "A,101,50,\nA,١٠١,50,").exit_code == 0
  })
}

test "a name in Arabic stands between left-to-right marks in both tables" with scenarios {
  input =
    "phase,unit,area,status\nA,1,100,new\nA,١٠٢,150,new\nالخور,3,250,new\nالكثبان,,500,unbuilt"
  stdout = """
    Phase    Unit  Status    Weighted area  Exact share  Shares
    A        1     new                 100       100.00     100
    A        |١٠٢|   new                 150       150.00     150
    |الخور|    3     new                 250       250.00     250
    |الكثبان|        reserved            500       500.00     500

    Phase    Registered  New  Reserved  Shares
    A                 0  250         0     250
    |الخور|             0  250         0     250
    |الكثبان|           0    0       500     500
    Total             0  500       500    1000

    """.replace("|", "\u{200e}")
  with_tool(() => {
    expect run_command("- --total 1000", input: input) == CommandResult { stdout }
  })
}

test "a phase and its unit are marked separately, and not in a message" with scenarios {
  (phase, shop) = ("الخور", "محل")
  input = header + numbered(4, "{phase},#,50,\n") + "{phase},{shop},120,"
  stdout = """
    Phase  Unit  Status  Weighted area  Exact share  Shares
    |{phase}|  1     new                50      1562.50    1562
    |{phase}|  2     new                50      1562.50    1562
    |{phase}|  3     new                50      1562.50    1562
    |{phase}|  4     new                50      1562.50    1562
    |{phase}|  |{shop}|   new               120      3750.00    3752

    Phase  Registered    New  Reserved  Shares
    |{phase}|           0  10000         0   10000
    Total           0  10000         0   10000

    """.replace("|", "\u{200e}")
  with_tool(() => {
    expect run_command(balancing(10_000, phase, shop), input: input)
      == CommandResult { stdout, stderr: balance_note(phase, shop, 3752, "3750.00") }
  })
}

test "CSV keeps a spreadsheet from running or converting a name" with scenarios {
  stdout = csv_header
    + `"A","'3-4","new","50.5","3.33","3"`
    + "\r\n"
    + `"A","'=B1","new","101","6.67","7"`
    + "\r\n"
  with_tool(() => {
    expect run_command("- --total 10 --csv", input: header + "A,3-4,50.5,\nA,=B1,101,")
      == CommandResult { stdout }
  })
}

test "a reserve's warning is one line, and names its phase as the table does" with scenarios {
  input = flats(status_header, 9) + "\"B\u{200f}\nwest\",,50,unbuilt,"
  with_tool(() => {
    result = run_command("- --total 105", input: input)
    expect result.stderr == reserve_warning("B\u{fffd}west", 15, "10.50")
    expect result.stdout.contains("\nB\u{fffd}west  ")
  })
}

test "the note is one line, and names its unit as the table does" with scenarios {
  input = flats_and_shop.replace("A,", "\"A\u{200f}\nwest\",").replace("S1", "S\t1")
  with_tool(() => {
    result = run_command(balancing(1000, "a west", " s 1 "), input: input)
    expect result.stderr == balance_note("A\u{fffd}west", "S\u{fffd}1", 217, "210.53")
    expect result.stdout.contains("\nA\u{fffd}west  S\u{fffd}1  ")
  })
}

test "the reason that a unit can't balance names it as the table does" with scenarios {
  input = flats(header, 9) + "\"B\u{200f}\nwest\",S\t1,120,210"
  with_tool(() => {
    expect run_command(balancing(1000, "b west", "s 1"), input: input).stderr.lines().last()
      == "Unit S\u{fffd}1 of phase B\u{fffd}west can't balance the total: its shares are registered."
  })
}

test "units that are out of order, or in a conflict, are named as they were typed" with scenarios {
  input = header + "A,1,40,20\nA,x\t2,50,\nA,y\t3,60,10".replace("A,", "\"A\nwest\",")
  conflict = "shares: no total works: unit x\t2 of phase A\\x0awest would need at least 20 and at "
    + "most 10 shares to stay in order with the registered units"
  with_tool(() => {
    expect run_command("- --total 45", input: input)
      == stopped(1, [inversion_warning("A\nwest", "y\t3", "1") + conflict])
  })
}
