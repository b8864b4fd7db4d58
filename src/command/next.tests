// Tests the file that --next writes, and the runs that read it.
import random
import server/scenarios { CommandResult, run_command }
import /src/draws { partly_registered, with_plans, with_promises }
import /src/main { with_tool }
import /src/samples { area_of }
import ./inputs { as_file, shop_header }
import ./outputs { next_header, units_of }

test "the next file has each row as it was typed, with its shares carried forward" with scenarios {
  input = """
    unit,phase,area,kind,balcony,status,shares
    1,Creek,80,,10,,1700
    -101,Marina,60,shop,,new,
     101 ,Marina,72.50,apartment,8,,
    ,Dunes,90,,,unbuilt,
    201,Marina,72.50,apartment,8,,
    ,,,,,,
    101,Palm,72.5,,8,planned,
    102,Palm,45,,,planned,
    ,Dunes,20,shop,,unbuilt,
    """
  stdout = next_header
    + """
      Creek,1,,80,10,registered,1700,
      Marina,-101,shop,60,,registered,1442,
      Marina,101,apartment,72.50,8,registered,1532,
      Dunes,,,90,,unbuilt,,
      Marina,201,apartment,72.50,8,registered,1532,
      Palm,101,,72.5,8,planned,,1532
      Palm,102,,45,,planned,,902
      Dunes,,shop,20,,unbuilt,,

      """.replace("\n", "\r\n")
  with_tool(() => {
    expect run_command(
      "- --total 10923 --balcony-weight 0.5 --shop-weight 1.2 --next",
      input: input,
    ) == CommandResult { stdout }
  })
}

test "an unbuilt row stays unbuilt, however its status is spelled" with scenarios {
  input = shop_header + "A,1,,60,,,\nB,,,100,, UNBUILT ,\nA,2,,40,,Planned,\nB,,,50,,unbuilt,\n"
  stdout = next_header
    + "A,1,,60,,registered,240,\r\nB,,,100,,unbuilt,,\r\n"
    + "A,2,,40,,planned,,160\r\nB,,,50,,unbuilt,,\r\n"
  with_tool(() => {
    expect run_command("- --total 1000 --next", input: input) == CommandResult { stdout }
  })
}

test "names read back unchanged from the next file, and are quoted only if they have to be"
    with scenarios {
  names: List<Text> = [
    "=B1",
    "'3-4",
    "007",
    "a;b@c",
    "#1",
    "a\tb",
    "\u{feff}x",
    "شقة\u{200f}",
    `"a,b"`,
    `"5"" pipe"`,
    "\"c\nd\"",
    "\"e\r\nf\"",
    "\"g\rh\"",
  ]
  var input = "phase,unit,area,status\nMARINA,later,1e1,UNBUILT\n"
  var stdout = next_header + "MARINA,later,,1e1,,unbuilt,,\r\n"
  for name in names {
    input += "{name},{name},10,\nmarina,{name},10,Planned\n"
    stdout += "{name},{name},,10,,registered,3,\r\nmarina,{name},,10,,planned,,3\r\n"
  }

  with_tool(() => {
    options = "- --next --total {3 + 6 * names.size}"
    expect run_command(options, input: input) == CommandResult { stdout }
    expect run_command(options, input: stdout) == CommandResult { stdout }
  })
}

test "the next file is never refused, and keeps every unit's shares, phase after phase"
    with scenarios {
  var rng = random.new(11), refused = 0, with_reserve = 0, without_reserve = 0
  with_tool(
    () => for _ in 0..600 {
      rate = 1 + rng.below(40)
      var all = with_promises(partly_registered(rate, edit rng), 8 * rate, edit rng)
      all = with_plans(all, edit rng)
      rng.shuffle(edit all)
      options = "- --total {rate * all.sum(lot => area_of(lot)) + rng.below(20)}"
      var input = as_file(all)
      first = run_command("{options} --csv", input: input)
      var next = run_command("{options} --next", input: input)
      expect next.exit_code == first.exit_code and next.stderr == first.stderr
      if first.exit_code != 0 {
        expect next.stdout == ""
        refused += 1
        continue
      }

      for _ in 0..3 {
        input = next.stdout.lines()
          .map(line => if rng.below(2) == 0 {
            line.replace(",planned,", ",new,")
          } else {
            copy line
          })
          .join("\n")
        later = run_command("{options} --csv", input: input)
        expect later.exit_code == 0 and units_of(later.stdout) == units_of(first.stdout)
        next = run_command("{options} --next", input: input)
      }

      if all.all(lot => lot.is_unit()) { without_reserve += 1 } else { with_reserve += 1 }
    }
  )

  expect refused > 20 and with_reserve > 100 and without_reserve > 10
}
