import ./lots { WeightedArea, max_shares }
import ./samples { new, registered, unbuilt }

fn divided(take all: List<Lot>, total: Shares) -> Text {
  if Development(all).divide(total) is some(schedule) { "{schedule.shares}" } else { "refused" }
}

test "twins are rounded together, even if another unit has the largest remainder" {
  expect divided(new("A", 23, 2) + new("A", 54), 10) == "[2, 2, 6]"
  expect divided(new("A", 26, 2) + new("A", 48), 10) == "[3, 3, 4]"
  expect divided(new("A", 50, 2) + new(each("A", "B"), 50), 10) == "refused"
}

test "a smaller unit may overtake a larger one only in another phase" {
  expect divided(new("A", 1000, 3) + new("A", 1001, 2), 503) == "refused"
  expect divided(new("A", 1000, 3) + new("B", 1001, 2), 503) == "[101, 101, 101, 100, 100]"
}

test "twins in two phases put their near equals in one queue" {
  twins = new("A", 9999, 2) + new("B", 9999, 2)
  expect divided(twins + new("A", 10000, 3) + new("B", 10001, 2), 903) == "refused"
}

test "new units divide what the registered ones leave" {
  expect divided(registered("A", 50, 70) + new("B", 50, 3), 100) == "[70, 10, 10, 10]"
  expect divided(registered("A", 50, 70) + new("B", 50), each(69, 70)) == "refused"
  expect divided(registered("A", 50, 70), 70) == "[70]"
  expect divided(registered("A", 50, 70), 71) == "refused"
}

test "a new unit keeps up with a smaller registered one" {
  expect divided(registered("A", 40, 40) + new("A", 50) + new("B", 60), 100) == "[40, 40, 20]"
}

test "unbuilt phases keep what no rounding can place" {
  expect divided(new("A", 15, 4) + unbuilt("B", 200) + unbuilt("C", 200), 46)
    == "[1, 1, 1, 1, 21, 21]"
}

test "the largest areas and total don't overflow" {
  vast = Lot { ..unbuilt("C", 1)[0], area: WeightedArea.units(Int.max_value()) }
  expect divided(new("A", 1, 2) + [vast, Lot { ..vast, phase: "D" }], max_shares)
    == "[1, 1, 499999999999, 499999999999]"
}
