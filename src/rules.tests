import ./samples { new, registered, unbuilt }

test "assigned and reserved shares have to add up" {
  lots = new("A", 50) + unbuilt("B", 50)
  expect check(lots, [5, 5], 10)
  expect not check(lots, [5, 5], each(9, 11))
  expect not check(lots, [10], 10)
}

test "registered shares have to stay" {
  lots = registered("A", 50, 4) + new("B", 50)
  expect check(lots, [4, 6], 10)
  expect not check(lots, [5, 5], 10)
}

test "new twins have to be equal in any phase, but needn't match a registered one" {
  expect not check(new("A", 50) + new(each("A", "B"), 50), [4, 6], 10)
  expect check(registered("A", 50, 6) + new("A", 50), [6, 4], 10)
  expect check(new("A", 50) + registered("A", 50, 4), [6, 4], 10)
}

test "a larger unit can't get fewer within a phase" {
  expect not check(new("A", 60) + new("A", 50), [4, 6], 10)
  expect not check(registered("A", 60, 4) + new("A", 50), [4, 6], 10)
  expect not check(new("A", 60) + registered("A", 50, 6), [4, 6], 10)
  expect check(new("A", 60) + new("A", 50), [5, 5], 10)
  expect check(new("A", 60) + new("B", 50), [4, 6], 10)
  expect check(registered("A", 60, 4) + registered("A", 50, 6), [4, 6], 10)
}
