// Tests what the command says when there's no schedule.
import server/scenarios { run_command }
import /src/main { with_tool }
import ./inputs { flats, header, promise_header, status_header }
import ./outputs { inversion_warning, stopped }

test "suggests totals if no rounding works" with scenarios {
  with_tool(() => {
    expect run_command("- --total 100", input: flats(header, 3)) == stopped(1, [
      "No schedule totals 100: no rounding keeps identical units equal and each phase in order.",
      "Nearby totals that work: 96, 99, 102, 105",
    ])
  })
}

test "planned units don't take the shares that no rounding places" with scenarios {
  input = flats(status_header, 2) + "B,1,50,planned,\nB,2,50,planned,\nB,3,50,planned,"
  with_tool(() => {
    expect run_command("- --total 103{each("", " --next")}", input: input) == stopped(1, [
      "No schedule totals 103: no rounding keeps identical units equal and each phase in order.",
      "Nearby totals that work: 95, 100, 105, 110",
    ])
  })
}

test "flats beside a mall get suggestions as far as 5% from the total" with scenarios {
  cases = [
    (144_000, 100_000, "Nearby totals that work: 98743, 98744, 101356, 101357"),
    (749_000, 99_287, "Nearby totals that work: 104251"),
    (749_000, 99_286, "No nearby total works either."),
  ]
  reason = "no rounding keeps identical units equal and each phase in order"
  with_tool(() => {
    for (mall, total, advice) in cases {
      expect run_command("- --total {total}", input: flats(status_header, 20) + "A,Mall,{mall},,")
        == stopped(1, ["No schedule totals {total}: {reason}.", advice])
    }
  })
}

// There are 17 areas, all due just over 100. In its own phase, unit x could take the spare share.
test "says that no rounding works only if it has tried them all" with scenarios {
  var input = header + "A,y,1000001,\nA,z,1000001,\nX,x,1000000,\n"
  for area in 999_985..1_000_000 { input += "A,a{area},{area},\nX,x{area},{area},\n" }
  nearby = "Nearby totals that work: 3298, 3300, 3302, 3303"
  with_tool(() => {
    expect run_command("- --total 3301", input: input) == stopped(1, [
      "No schedule was found for 3301, though there may be one: phases that share floor plans "
        + "have too many similar areas to try every rounding.",
      nearby,
    ])
    expect run_command("- --total 3301", input: input.replace("X,", "A,")) == stopped(1, [
      "No schedule totals 3301: no rounding keeps identical units equal and each phase in order.",
      nearby,
    ])
  })
}

test "says when the registered shares rule a total out" with scenarios {
  caution = "Registered units would keep their shares, but as a part of a different total."
  input = header + "A,1,60,30\nA,2,50,"
  with_tool(() => {
    expect run_command("- --total 30", input: input) == stopped(1, [
      "No schedule totals 30: the units need at least 31 shares.",
      "Nearby totals that work: 31, 32",
      caution,
    ])
    expect run_command("- --total 61", input: input) == stopped(1, [
      "No schedule totals 61: the registered shares allow at most 60.",
      "Nearby totals that work: 59, 60",
      caution,
    ])
    expect run_command("- --total 9", input: header + "A,1,60,1000000000000\nB,1,50,")
      == stopped(1, [
        "No schedule totals 9: the units need at least 1000000000001 shares.",
        "No nearby total works either.",
      ])
  })
}

test "says when promises rule a total out, and suggests totals that keep them" with scenarios {
  with_tool(() => {
    twins = promise_header + "A,1,50,registered,100,\nB,1,50,new,,100\nC,1,50,planned,,"
    expect run_command("- --total 310", input: twins) == stopped(1, [
      "No schedule totals 310: the registered and promised shares allow at most 300.",
      "Nearby totals that work: 300",
      "Registered units would keep their shares, but as a part of a different total.",
    ])

    pair = promise_header + "A,1,60,planned,,30\nA,2,50,new,,"
    expect run_command("- --total 61", input: pair) == stopped(1, [
      "No schedule totals 61: the promised shares allow at most 60.",
      "Nearby totals that work: 59, 60",
    ])
    expect run_command("- --total 30", input: pair) == stopped(1, [
      "No schedule totals 30: the units need at least 31 shares.",
      "Nearby totals that work: 31, 32",
    ])
  })
}

test "names a unit that no share fits" with scenarios {
  message = "shares: no total works: unit 2 of phase A would need at least 20 and at most 10 "
    + "shares to stay in order with the registered units"
  with_tool(() => {
    expect run_command("- --total 45", input: header + "A,1,40,20\nA,2,50,\nA,3,60,10")
      == stopped(1, [inversion_warning("A", "3", "1") + message])

    // The upper limit comes from its twin's phase.
    expect run_command("- --total 60", input: header + "A,1,40,20\nA,2,50,\nB,1,50,\nB,2,60,10")
      == stopped(1, [message])
  })
}

test "names the units whose promises no total can keep" with scenarios {
  in_order = "shares to stay in order with"
  cases: List<(Text, Text)> = [
    (
      "C,1,50,new,,\nA,1,50,new,,100\nB,1,50,planned,,101\nB,2,60,planned,,99",
      "unit 1 of phase A is promised 100, but the identical unit 1 of phase B is promised 101",
    ),
    (
      "A,1,50,new,,100\nB,1,50,planned,,\nB,2,60,planned,,99\nC,,100,unbuilt,,",
      "unit 2 of phase B is promised 99, but its area has to get at least 100 {in_order} "
        + "unit 1 of phase B",
    ),
    // Unit 2 has no room either, but that's the promise's doing.
    (
      "A,1,70,,10,\nA,2,60,new,,\nB,2,60,new,,\nC,3,50,planned,,20\nB,3,50,planned,,20",
      "unit 3 of phase B is promised 20, but its area has to get at most 10 {in_order} "
        + "unit 2 of phase B",
    ),
    (
      "A,1,40,,20,\nA,2,50,new,,\nB,3,50,planned,,19",
      "unit 3 of phase B is promised 19, but its area has to get at least 20 {in_order} "
        + "unit 1 of phase A",
    ),
  ]
  with_tool(() => {
    for (rows, reason) in cases {
      expect run_command("- --total 1000", input: promise_header + rows)
        == stopped(1, ["shares: no total works: {reason}"])
    }
  })
}
