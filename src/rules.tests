import ./samples { new, planned, promised, registered, unbuilt }

test "assigned and reserved shares have to add up" {
  lots = new("A", 50) + unbuilt("B", 50)
  expect check(lots, [5, 5], 10)
  expect not check(lots, [5, 5], each(9, 11))
  expect not check(lots, [10], 10)
}

test "registered shares have to stay" {
  lots = registered("A", 50, 4) + new("B", 50)
  expect check(lots, [4, 6], 10)
  expect not check(lots, [5, 5], 10)
}

test "a promise has to be kept" {
  lots = promised("A", 50, 4) + new("B", 60)
  expect check(lots, [4, 6], 10)
  expect not check(lots, each([5, 5], [3, 7]), 10)
}

test "new twins have to be equal in any phase, but needn't match a registered one" {
  expect not check(new("A", 50) + new(each("A", "B"), 50), [4, 6], 10)
  expect check(registered("A", 50, 6) + new("A", 50), [6, 4], 10)
  expect check(new("A", 50) + registered("A", 50, 4), [6, 4], 10)
}

test "a larger unit can't get fewer within a phase" {
  expect not check(new("A", 60) + new("A", 50), [4, 6], 10)
  expect not check(registered("A", 60, 4) + new("A", 50), [4, 6], 10)
  expect not check(new("A", 60) + registered("A", 50, 6), [4, 6], 10)
  expect check(new("A", 60) + new("A", 50), [5, 5], 10)
  expect check(new("A", 60) + new("B", 50), [4, 6], 10)
  expect check(registered("A", 60, 4) + registered("A", 50, 6), [4, 6], 10)
}

test "a planned unit is held to the rules for new ones" {
  expect not check(new("A", 50) + planned("B", 50), [4, 6], 10)
  expect not check(planned("A", 60) + new("A", 50), [4, 6], 10)
  expect not check(registered("A", 60, 4) + planned("A", 50), [4, 6], 10)
  expect check(new("A", 50) + planned("B", 50), [5, 5], 10)
}

test "rounding can't cost a whole share, and can give one only to a reserve" {
  lots = registered("A", 50, 4) + new("A", 60) + unbuilt("B", 50)
  exact: List<Quota?> = [
    none,
    Quota { whole: 5, remainder: 1, denominator: 2 },
    Quota { whole: 7, remainder: 0, denominator: 2 },
  ]

  expect check_near(lots, [4, each(5, 6), each(7, 9)], exact)
  expect not check_near(lots, [4, each(4, 7), 7], exact)
  expect not check_near(lots, [4, 5, 6], exact)
  expect not check_near(new("A", 50), [8], exact[2..])
  expect not check_near(new("A", 50), [8], exact[..1])
}

test "a balancing unit may get a whole share more, but no other unit may" {
  lots = new("A", 60) + new("A", 50)
  exact: List<Quota?> = [
    Quota { whole: 6, remainder: 0, denominator: 2 },
    Quota { whole: 5, remainder: 0, denominator: 2 },
  ]

  expect check_near(lots, [each(6, 9), 5], exact, balanced_by: 0)
  expect not check_near(lots, each([5, 5], [9, 6], [9, 4]), exact, balanced_by: 0)
}
