// Tests each of the command's warnings in the order that they're given, and then all of them
// together.
import csv
import random
import server/scenarios { CommandResult, run_command, start_command }
import /src/draws { partly_registered, with_plans, with_promises }
import /src/main { with_tool }
import /src/model
import /src/samples { area_of }
import ./inputs { as_file, flats, header, numbered, promise_header, shop_header, status_header }
import ./outputs {
  csv_header, inversion_warning, reserve_warning, rest_warning, stale_warning, twin_warning,
}

// Returns standard error for a row of this area and status, beside a registered unit of 100.
fn beside_registered(held: Int, area: Str, status: Str, left: Int) -> Text {
  input = promise_header + "A,1,100,,{held},\nB,1,{area},{status},,"
  result = run_command("- --total {held + left}", input: input)
  expect result.exit_code == 0
  result.stderr
}

// Returns standard error for one new unit that gets `shares`, beside twins that are registered.
fn beside_twins(shares: Int, registered: [Int]) -> Text {
  var input = header + "B,1,76.50,\n"
  for at, held in registered { input += "A,{at},76.5,{held}\n" }
  result = run_command("- --csv --total {shares + registered.sum()}", input: input)
  expect result.exit_code == 0 and csv.rows(result.stdout, ',')[1][5] == "{shares}"
  result.stderr
}

// Returns standard error for a reserve of this area, beside flats of 50.
fn beside_flats(count: Size, area: Str, total: Int) -> Text {
  run_command("- --total {total}", input: flats(status_header, count) + "B,,{area},unbuilt,").stderr
}

// Returns standard error for a unit of 76.5, beside a reserve of this area and 7 registered shares.
fn beside_reserve(promise: Int, area: Str, left: Int) -> Text {
  input = promise_header + "A,1,76.50,planned,,{promise}\nB,,{area},unbuilt,,\nC,1,9,,7,"
  run_command("- --total {left + 7}", input: input).stderr
}

test "registered units that are out of order are kept, with one warning a phase" with scenarios {
  input = header + "A,1,40,30\nA,2,50,20\nA,3,60,10\nB,1,70,3\nB,2,70,2\nB,3,80,"
  with_tool(() => {
    result = run_command("- --total 100", input: input)
    expect result.exit_code == 0
    expect result.stderr == inversion_warning("A", "2", "1") + rest_warning(35, "17.93")
    expect result.stdout.ends_with("Total          65   35         0     100\n")
  })
}

test "registered units are out of order even if they're only slightly so" with scenarios {
  input = shop_header + "A,1,,50,,,102\nA,2,,51,,,100\nB,1,,60,,,\nB,2,,90,,,\n"
  stdout = """
    Phase  Unit  Status      Weighted area  Exact share  Shares
    A      1     registered             50                  102
    A      2     registered             51                  100
    B      1     new                    60       120.00     120
    B      2     new                    90       180.00     180

    Phase  Registered  New  Reserved  Shares
    A             202    0         0     202
    B               0  300         0     300
    Total         202  300         0     502

    """
  with_tool(() => {
    expect run_command("- --total 502", input: input)
      == CommandResult { stdout, stderr: inversion_warning("A", "2", "1") }
  })
}

test "a total that leaves the later phases almost nothing is kept, with a warning" with scenarios {
  input = """
    phase,unit,kind,area,balcony,status,shares
    Creek,101,apartment,80,10,registered,4250
    Creek,102,apartment,120,15,registered,6375
    Marina,G1,shop,150,,new,
    Marina,101,apartment,72.5,8,new,
    Marina,201,apartment,72.5,8,new,
    Marina,301,apartment,72.5,8,new,
    Marina,102,apartment,110,14.5,new,
    Marina,202,apartment,110,14.5,new,
    Dunes,,apartment,900,120,unbuilt,
    Dunes,,shop,160,,unbuilt,
    """
  stdout = """
    Phase   Unit  Status      Weighted area  Exact share  Shares
    Creek   101   registered             85                 4250
    Creek   102   registered          127.5                 6375
    Marina  G1    new                   180         1.00       1
    Marina  101   new                  76.5         1.00       1
    Marina  201   new                  76.5         1.00       1
    Marina  301   new                  76.5         1.00       1
    Marina  102   new                117.25         1.00       1
    Marina  202   new                117.25         1.00       1
    Dunes         reserved             1152         2.00       2

    Phase   Registered  New  Reserved  Shares
    Creek        10625    0         0   10625
    Marina           0    6         0       6
    Dunes            0    0         2       2
    Total        10625    6         2   10633

    """
  options = "- --total 10633 --balcony-weight 0.5 --shop-weight 1.2"
  stderr = rest_warning(8, "89800.00")
  with_tool(() => {
    expect run_command(options, input: input) == CommandResult { stdout, stderr }
    expect run_command("{options} {each("--csv", "--next")}", input: input).stderr == stderr
  })
}

test "the rest are far if they're off by more than a share and 10%, unrounded" with scenarios {
  status = each("new", "planned", "unbuilt")
  with_tool(() => {
    for (left, due) in [(550, 500), (450, 500), (6, 5), (4, 5)] {
      expect beside_registered(due / 5, "500", status, left) == ""

      // What they would get moves a little further away.
      area = if left > due { "499.999" } else { "500.001" }
      expect beside_registered(due / 5, area, status, left) == rest_warning(left, "{due}.00")
    }

    expect beside_registered(1, "0.5", status, 2) == rest_warning(2, "0.01")
  })
}

test "what the rest would get is written in full, however large" with scenarios {
  input = "phase,unit,kind,area,balcony,shares\nA,1,shop,0.001,,999999999999\nB,1,,1e8,1e8,"
  options = "- --total 1000000000000 --shop-weight 0.0001 --balcony-weight 100"
  with_tool(() => {
    expect run_command(options, input: input).stderr
      == rest_warning(1, "100999999999899000000000000000.00")
  })
}

test "planned and unbuilt rows count together as the rest" with scenarios {
  input = promise_header + "A,1,100,,1000,\nB,1,30,planned,,\nC,,20,unbuilt,,"
  with_tool(() => {
    result = run_command("- --total 1550", input: input)
    expect result.exit_code == 0 and result.stderr == ""
    expect run_command("- --total 1551", input: input).stderr == rest_warning(551, "500.00")
  })
}

test "any total that's out of line with the registered shares gets a warning" with scenarios {
  var rng = random.new(14), too_few = 0, too_many = 0, quiet = 0
  with_tool(
    () => for _ in 0..600 {
      rate = 1 + rng.below(40)
      all = with_plans(partly_registered(rate, edit rng), edit rng)
      fitting = rate * all.sum(lot => area_of(lot))
      total = 1 + fitting * (70 + rng.below(60)) / 100
      result = run_command("- --total {total}", input: as_file(all))
      found = result.stderr.lines().filter(line => line.contains("at their rate"))
      if result.exit_code == 0 and model.far_rest(all, total) is some((left, due)) {
        expect found == rest_warning(left, due).lines()
        if total < fitting { too_few += 1 } else { too_many += 1 }
      } else {
        expect found.is_empty()
        quiet += Int(result.exit_code == 0)
      }
    }
  )

  expect too_few > 50 and too_many > 50 and quiet > 50
}

test "new units that are far from their registered twins get one warning" with scenarios {
  input = header + "A,1,50,4900\nA,2,50,4900\nB,1,50,\nB,2,50,"
  stdout = """
    Phase  Unit  Status      Weighted area  Exact share  Shares
    A      1     registered             50                 4900
    A      2     registered             50                 4900
    B      1     new                    50       100.00     100
    B      2     new                    50       100.00     100

    Phase  Registered  New  Reserved  Shares
    A            9800    0         0    9800
    B               0  200         0     200
    Total        9800  200         0   10000

    """
  stderr = rest_warning(200, "9800.00") + twin_warning("50", 100, 4900)
  with_tool(() => {
    expect run_command("- --total 10000", input: input) == CommandResult { stdout, stderr }
  })
}

test "a twin is far if it's off by more than a share, and 1% of what's registered" with scenarios {
  with_tool(() => {
    for (shares, held) in [(202, 200), (198, 200), (6, 5), (4, 5), (5, 5)] {
      expect beside_twins(shares, [held]) == ""
    }

    for (shares, held) in [(203, 200), (197, 200), (200, 198)] {
      expect beside_twins(shares, [held]) == twin_warning("76.5", shares, held)
    }

    for (shares, held) in [(7, 5), (1, 999_999_999_999)] {
      expect beside_twins(shares, [held])
        == rest_warning(shares, "{held}.00") + twin_warning("76.5", shares, held)
    }
  })
}

test "the furthest of the far twins is named, or the smaller of two" with scenarios {
  with_tool(() => {
    expect beside_twins(100, [110, 90, 95]) == twin_warning("76.5", 100, 90)
    expect beside_twins(100, [95, 90, 110]) == twin_warning("76.5", 100, 90)
    expect beside_twins(100, [90, 111, 100]) == twin_warning("76.5", 100, 111)

    // 10,101 is further, but it's within its own 1%.
    expect beside_twins(10_000, [10_101, 9900]) == twin_warning("76.5", 10_000, 9900)
  })
}

test "a reserve that's far above its exact share gets a warning" with scenarios {
  input = flats(status_header, 9) + "B,,50,unbuilt,\n"
  stdout = """
    Phase  Unit  Status    Weighted area  Exact share  Shares
    A      1     new                  50        10.50      10
    A      2     new                  50        10.50      10
    A      3     new                  50        10.50      10
    A      4     new                  50        10.50      10
    A      5     new                  50        10.50      10
    A      6     new                  50        10.50      10
    A      7     new                  50        10.50      10
    A      8     new                  50        10.50      10
    A      9     new                  50        10.50      10
    B            reserved             50        10.50      15

    Phase  Registered  New  Reserved  Shares
    A               0   90         0      90
    B               0    0        15      15
    Total           0   90        15     105

    """
  rounded_up = csv_header + numbered(9, "A,#,new,50,10.10,10\r\n") + "B,,reserved,50,10.10,11\r\n"
  with_tool(() => {
    expect run_command("- --total 105", input: input)
      == CommandResult { stdout, stderr: reserve_warning("B", 15, "10.50") }
    expect run_command("- --total 101 --csv", input: input) == CommandResult { stdout: rounded_up }
  })
}

test "a reserve is far if it's over by more than a share and 1%, unrounded" with scenarios {
  with_tool(() => {
    // It gets 11, where it's due exactly 10 and then a little less.
    expect beside_flats(9, "450", 20) == ""
    expect beside_flats(9, "449.9", 20) == reserve_warning("B", 11, "10.00")

    // It gets 202, where it's due exactly 200 and then a little less.
    expect beside_flats(6, "7500", 208) == ""
    expect beside_flats(6, "7499.9", 208) == reserve_warning("B", 202, "200.00")
  })
}

test "a promise that's far from its due is kept, with a warning" with scenarios {
  input = """
    phase,unit,area,status,promised
    A,1,60,planned,130
    B,1,60,new,
    B,2,62,new,
    C,1,100,planned,190
    C,2,218,planned,
    """
  stdout = csv_header
    + """
      A,1,planned,60,130.00,130
      B,1,new,60,130.00,130
      B,2,new,62,130.00,130
      C,1,planned,100,190.00,190
      C,2,planned,218,420.00,420

      """.replace("\n", "\r\n")
  stderr = stale_warning("60", 130, "120.00") + stale_warning("100", 190, "200.00")
  with_tool(() => {
    expect run_command("- --total 1000 --csv", input: input) == CommandResult { stdout, stderr }
  })
}

test "a promise is far if it's off by more than a share and 1%, unrounded" with scenarios {
  with_tool(() => {
    for (promise, due) in [(202, 200), (198, 200), (6, 5), (4, 5)] {
      rest = rest_warning(2 * due, "119.00")
      expect beside_reserve(promise, "76.5", 2 * due) == rest

      // The due moves a little further away.
      area = if promise > due { "76.501" } else { "76.499" }
      expect beside_reserve(promise, area, 2 * due)
        == rest + stale_warning("76.5", promise, "{due}.00")
    }

    expect beside_reserve(2, "100000000", 10)
      == rest_warning(10, "77777837.28") + stale_warning("76.5", 2, "0.00")
    expect beside_reserve(1, "76.5", 999_999_999_993)
      == rest_warning(999_999_999_993, "119.00") + stale_warning("76.5", 1, "499999999996.50")
  })
}

test "the warning about the rest comes before those about twins" with scenarios {
  input = header + "A,1,50,500\nA,2,70,701\nB,1,50,\nB,2,100,"
  stdout = csv_header
    + "A,1,registered,50,,500\r\nA,2,registered,70,,701\r\n"
    + "B,1,new,50,550.67,551\r\nB,2,new,100,1101.33,1101\r\n"
  stderr = rest_warning(1652, "1501.25") + twin_warning("50", 551, 500)
  with_tool(() => {
    expect run_command("- --total 2853 --csv", input: input) == CommandResult { stdout, stderr }
  })
}

test "warnings come in order, even if the schedule's reader has gone" with scenarios {
  input = flats(status_header, 9) + "Z,,25,unbuilt,\nB,,25,unbuilt,\nA,x,50,,30\nA,y,60,,20"
  with_tool(() => {
    tool = start_command("- --total 155")
    tool.close_output()
    tool.type_text(input)
    tool.close_input()
    expect tool.wait_for_exit(1s) == 3
    expect tool.stderr()
      == [
        inversion_warning("A", "y", "x"),
        rest_warning(105, "227.27"),
        twin_warning("50", 10, 30),
        reserve_warning("Z", 7, "5.25"),
        reserve_warning("B", 8, "5.25"),
        "shares: the schedule is incomplete: \"standard output\": it's closed\n",
      ].join("")
  })
}

test "a schedule gets just the model's warnings, and a refusal gets none" with scenarios {
  var rng = random.new(7), quiet = 0, refused = 0, several_twins = 0, several_reserves = 0, both = 0
  var several_stale = 0, all_three = 0
  with_tool(
    () => for round in 0..2000 {
      rate = 1 + rng.below(40)
      var all = partly_registered(rate, edit rng)
      if round % 2 == 1 { all = with_promises(all, 8 * rate + rng.below(3), edit rng) }

      all = with_plans(all, edit rng)
      total = rate * all.sum(lot => area_of(lot)) + rng.below(20)
      result = run_command("- --total {total} --csv", input: as_file(all))
      if result.exit_code == 1 {
        expect result.stderr.count("Warning:") == result.stderr.count("Warning: in phase")
        refused += 1
        continue
      }

      shares =
        csv.rows(result.stdout, ',')[1..].map(row => row[5].to_int() else panic("not shares"))
      (twins, reserves) = (model.far_twins(all, shares), model.high_reserves(all, shares))
      var expected = ""
      for line in result.stderr.lines() {
        if line.starts_with("Warning: in phase") { expected += "{line}\n" }
      }

      if model.far_rest(all, total) is some((left, due)) { expected += rest_warning(left, due) }
      for (area, given, held) in twins { expected += twin_warning("{area}", given, held) }
      for (phase, given, exact) in reserves { expected += reserve_warning(phase, given, exact) }
      stale = model.stale_promises(all, total)
      for (area, promise, due) in stale { expected += stale_warning("{area}", promise, due) }
      expect result.exit_code == 0 and result.stderr == expected
      quiet += Int(expected.is_empty())
      several_twins += Int(twins.size > 1)
      several_reserves += Int(reserves.size > 1)
      both += Int(twins.size > 0 and reserves.size > 0)
      several_stale += Int(stale.size > 1)
      all_three += Int(twins.size > 0 and reserves.size > 0 and stale.size > 0)
    }
  )

  expect quiet > 200
    and refused > 40
    and several_twins > 200
    and several_reserves > 10
    and both > 40
  expect several_stale > 10 and all_three > 0
}
