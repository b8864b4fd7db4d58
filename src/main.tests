// These tests run the real main on a simulated machine, for its input, output and exit codes. Those
// in command/ run it too, and have a file for each topic.
import server/scenarios { CommandResult, run_command, start_command }
import ./command/inputs { header, promise_header }
import ./command/outputs { rest_warning, stopped, twin_warning }

const estate = """
  phase,unit,kind,area,balcony,status,shares
  A,1,,50,,registered,20
  B,1,,45,10,,
  B,2,,45,10,,
  B,S,shop,50,,,
  C,,,140,,unbuilt,
  """

const estate_options = "estate.csv --total 100 --balcony-weight 0.5 --shop-weight 1.2"

pub fn with_tool(scene: fn()) {
  scenarios.run(main, autostart: false, files: [("estate.csv", estate)], scene)
}

test "prints the schedule, and each phase's subtotals" with scenarios {
  stdout = """
    Phase  Unit  Status      Weighted area  Exact share  Shares
    A      1     registered             50                   20
    B      1     new                    50        13.33      13
    B      2     new                    50        13.33      13
    B      S     new                    60        16.00      16
    C            reserved              140        37.33      38

    Phase  Registered  New  Reserved  Shares
    A              20    0         0      20
    B               0   42         0      42
    C               0    0        38      38
    Total          20   42        38     100

    """
  with_tool(() => {
    expect run_command(estate_options)
      == CommandResult { stdout, stderr: rest_warning(80, "120.00") + twin_warning("50", 13, 20) }
  })
}

test "wrong input exits with 2" with scenarios {
  with_tool(() => {
    expect run_command("x --total 9") == stopped(2, ["shares: \"x\": no such file or folder"])
    expect run_command("estate.csv --total 9")
      == stopped(2, ["shares: line 3: a balcony needs --balcony-weight"])
    expect run_command(
      "- --total 200",
      input: promise_header + "A,1,50,new,,100\nA,2,50,registered,100,100",
    ) == stopped(2, ["shares: line 3: only a new or planned unit can have a promise"])
    for options in [
      "",
      "--total 0",
      "--total 1000000000001",
      "--total 9 --shop-weight -1",
      "--total 9 --next --csv",
    ] {
      expect run_command("- {options}", input: header + "A,1,50,").exit_code == 2
    }
  })
}

test "a file that isn't UTF-8 is refused" with scenarios {
  windows_arabic = concat([header, "A,", [0xd4, 0xde, 0xc9], ",50,"])
  utf16 = concat([[0xff, 0xfe], "{header}A,1,50,".bytes.flat_map(byte => [byte, 0])])
  with_tool(() => {
    for input in [windows_arabic, utf16] {
      expect run_command("- --total 9", input: input)
        == stopped(2, ["shares: the file isn't UTF-8: save it as CSV UTF-8"])
    }
  })
}

test "lost output exits with 3" with scenarios {
  with_tool(() => {
    for format in ["", " --csv", " --next"] {
      tool = start_command("- --total 9{format}")
      tool.close_output()
      tool.type_text(header + "A,1,50,")
      tool.close_input()
      expect tool.wait_for_exit(1s) == 3
      expect tool.stderr()
        == "shares: the schedule is incomplete: \"standard output\": it's closed\n"
    }
  })
}
