// Tests the command with a balancing unit.
import csv
import random
import server/scenarios { CommandResult, run_command }
import /src/draws { partly_registered, with_plans, with_promises }
import /src/main { with_tool }
import /src/samples { area_of }
import ./inputs { as_file, balancing, flats, flats_and_shop, numbered, promise_header, shop_header }
import ./outputs {
  balance_note, csv_header, next_header, rest_warning, stale_warning, stopped, twin_warning,
  units_of,
}

test "a balancing unit takes the shares that no rounding places, with a note" with scenarios {
  stdout = """
    Phase  Unit  Status  Weighted area  Exact share  Shares
    A      1     new                50        87.72      87
    A      2     new                50        87.72      87
    A      3     new                50        87.72      87
    A      4     new                50        87.72      87
    A      5     new                50        87.72      87
    A      6     new                50        87.72      87
    A      7     new                50        87.72      87
    A      8     new                50        87.72      87
    A      9     new                50        87.72      87
    A      S1    new               120       210.53     217

    Phase  Registered   New  Reserved  Shares
    A               0  1000         0    1000
    Total           0  1000         0    1000

    """
  with_tool(() => {
    expect run_command(balancing(1000), input: flats_and_shop)
      == CommandResult { stdout, stderr: balance_note("A", "S1", 217, "210.53") }
  })
}

test "a total that a rounding hits isn't balanced" with scenarios {
  stdout = "Phase  Unit  Status  Weighted area  Exact share  Shares\n"
    + numbered(9, "A      #     new                50        87.89      88\n")
    + """
      A      S1    new               120       210.95     210

      Phase  Registered   New  Reserved  Shares
      A               0  1002         0    1002
      Total           0  1002         0    1002

      """
  with_tool(() => {
    expect run_command(balancing(1002), input: flats_and_shop) == CommandResult { stdout }
  })
}

test "an unbuilt phase takes the odd shares before a balancing unit does" with scenarios {
  stdout = csv_header
    + numbered(9, "A,#,new,50,39.37,39\r\n")
    + "A,S1,new,120,94.49,95\r\nB,,reserved,700,551.18,554\r\n"
  with_tool(() => {
    expect run_command("{balancing(1000)} --csv", input: flats_and_shop + "B,,,700,,unbuilt,\n")
      == CommandResult { stdout }
  })
}

test "the next file keeps a balancing unit's full shares" with scenarios {
  input = shop_header
    + numbered(4, "North,#,,60,,,\n")
    + "North,G1,shop,90,,,\n"
    + numbered(3, "South Bay,#,,60,,planned,\n")
    + "South Bay,G1,shop,30,,planned,\n"
  stdout = next_header
    + numbered(4, "North,#,,60,,registered,106,\r\n")
    + "North,G1,shop,90,,registered,192,\r\n"
    + numbered(3, "South Bay,#,,60,,planned,,106\r\n")
    + "South Bay,G1,shop,30,,planned,,66\r\n"
  options = balancing(1000, "south bay", "g1") + " --next"
  with_tool(() => {
    expect run_command(options, input: input)
      == CommandResult { stdout, stderr: balance_note("South Bay", "G1", 66, "63.83") }

    // They're now a promise, so there's nothing left to balance.
    for again in [options, "- --total 1000 --shop-weight 1.2 --next"] {
      expect run_command(again, input: stdout)
        == CommandResult { stdout, stderr: stale_warning("36", 66, "64.00") }
    }
  })
}

test "the note comes after the warnings" with scenarios {
  input = shop_header
    + "A,1,,50,,,100\n"
    + numbered(4, "B,#,,50,,,\n")
    + numbered(7, "B,#,,80,,,\n", first: 5)
    + "B,PH,,150,,,\n"
  stdout = csv_header
    + "A,1,registered,50,,100\r\n"
    + numbered(4, "B,#,new,50,50.60,50\r\n")
    + numbered(7, "B,#,new,80,80.97,81\r\n", first: 5)
    + "B,PH,new,150,151.81,154\r\n"
  stderr = rest_warning(921, "1820.00")
    + twin_warning("50", 50, 100)
    + balance_note("B", "PH", 154, "151.81")
  with_tool(() => {
    expect run_command(balancing(1021, "B", "PH") + " --csv", input: input)
      == CommandResult { stdout, stderr }
  })
}

test "balancing can put a unit far from its registered twin" with scenarios {
  with_tool(() => {
    expect run_command(balancing(1210), input: flats_and_shop + "B,S1,shop,100,,,210").stderr
      == twin_warning("120", 217, 210) + balance_note("A", "S1", 217, "210.53")
  })
}

test "a total that's too small is refused, even with a balancing unit" with scenarios {
  with_tool(() => {
    expect run_command(balancing(9), input: flats_and_shop) == stopped(1, [
      "No schedule totals 9: the units need at least 10 shares.",
      "Nearby totals that work: 10, 11",
    ])
  })
}

test "a unit that can't balance gets the usual refusal, and then the reason" with scenarios {
  cases: List<(Text, Text)> = [
    ("A,S1,120,,210,", "its shares are registered"),
    ("A,S1,120,planned,,210", "its shares are promised"),
    ("A,S1,60,,,\nB,S1,60,planned,,", "it has to stay equal to an identical unit"),
    ("A,S1,60,,,\nB,S1,60,planned,,105", "it has to stay equal to an identical unit"),
    ("A,S1,59,,,\nA,PH,61,,,", "it would pass a larger unit of its phase"),
    ("A,S1,59,,,\nA,PH,61,,107,", "it would pass a larger unit of its phase"),
  ]
  with_tool(() => {
    for (rows, reason) in cases {
      input = flats(promise_header, 9) + rows
      usual = run_command("- --total 1000", input: input).stderr
      expect usual.contains("Nearby totals that work: ")
      expect run_command(balancing(1000), input: input)
        == stopped(1, [usual + "Unit S1 of phase A can't balance the total: {reason}."])
    }
  })
}

test "the totals that are suggested beside that reason need no balancing unit" with scenarios {
  (rows, nearby, reason) = each(
    (
      "A,S1,,60,,,\nB,S1,,60,,planned,",
      "991, 993, 1002, 1004",
      "it has to stay equal to an identical unit",
    ),
    (
      "A,S1,,59,,,\nA,PH,,61,,,",
      "992, 993, 1002, 1003",
      "it would pass a larger unit of its phase",
    ),
  )
  with_tool(() => {
    expect run_command(balancing(1000), input: flats(shop_header, 9) + rows) == stopped(1, [
      "No schedule totals 1000: no rounding keeps identical units equal and each phase in order.",
      "Nearby totals that work: {nearby}",
      "Unit S1 of phase A can't balance the total: {reason}.",
    ])
  })
}

test "a balancing unit's name may begin with a dash" with scenarios {
  with_tool(() => {
    expect run_command(
      balancing(1000, "A", "-b1"),
      input: flats_and_shop.replace("S1", "-B1"),
    ).stderr == balance_note("A", "-B1", 217, "210.53")
  })
}

test "a balancing unit has to be a unit of the file, whatever the total" with scenarios {
  input = shop_header + "A,8,,50,,,\nA,9,,50,,,\nA,S1,shop,100,,,\nB,S1,shop,100,,unbuilt,\n"
  hopeless = input + "A,x,,40,,,20\nA,y,,60,,,10\n"
  with_tool(() => {
    for (phase, unit) in [("B", "S1"), ("B", ""), ("A", "S2"), ("C", "S1")] {
      for (total, file) in [(1000, input), (1, input), (1000, hopeless)] {
        expect run_command(balancing(total, phase, unit), input: file)
          == stopped(2, ["shares: no such unit: '{unit}' of phase '{phase}'"])
      }
    }
  })
}

test "a balancing unit needs both of its options" with scenarios {
  input = shop_header + "A,8,,50,,,\nA,9,,50,,,\nA,S1,shop,100,,,\n"
  with_tool(() => {
    for option in ["--balance-unit S1", "--balance-phase A"] {
      result = run_command("- --total 1000 --shop-weight 1.2 {option}", input: input)
      expect result.exit_code == 2 and result.stdout == ""
      expect result.stderr.contains("give both --balance-phase and --balance-unit, or neither")
    }
  })
}

test "balancing only changes a refusal, and the next file keeps what it gave" with scenarios {
  var rng = random.new(13), unchanged = 0, refused = 0, balanced = 0
  with_tool(
    () => for _ in 0..600 {
      rate = 1 + rng.below(40)
      units = partly_registered(rate, edit rng).filter(lot => lot.is_unit())
      var all = samples.new("0", 1 + rng.below(20)) + units
      all = with_plans(with_promises(all, 8 * rate, edit rng), edit rng)
      (input, total) = (as_file(all), rate * all.sum(lot => area_of(lot)) + rng.below(20))
      (plain, options) = ("- --total {total} --csv", balancing(total, "0", "0"))
      usual = run_command(plain, input: input)
      result = run_command("{options} --csv", input: input)
      if usual.exit_code == 0 {
        expect result == usual
        unchanged += 1
      } else if result.exit_code != 0 {
        expect result.exit_code == 1 and result.stdout == ""
        expect result.stderr.starts_with(usual.stderr) and not result.stderr.contains("Note:")
        refused += 1
      } else {
        rows = csv.rows(result.stdout, ',')
        shares = rows[1..].map(row => row[5].to_int() else panic("not shares"))
        expect shares.sum() == total
        expect result.stderr.ends_with(balance_note("0", "0", shares[0], rows[1][4]))
        later = run_command(plain, input: run_command("{options} --next", input: input).stdout)
        expect later.exit_code == 0 and units_of(later.stdout) == units_of(result.stdout)
        balanced += 1
      }
    }
  )

  expect unchanged > 100 and refused > 50 and balanced > 100
}
