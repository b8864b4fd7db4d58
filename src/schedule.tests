import ./lots { WeightedArea, max_shares }
import ./samples { new, planned, promised, registered, unbuilt }

fn divided(take all: List<Lot>, total: Shares, balancing: Size? = none) -> Text {
  development = Development(all)
  schedule = development.divide(total, balancing) catch _ { return "refused" }
  "{schedule.shares}"
}

test "twins are rounded together, even if another unit has the largest remainder" {
  expect divided(new("A", 23, 2) + new("A", 54), 10) == "[2, 2, 6]"
  expect divided(new("A", 26, 2) + new("A", 48), 10) == "[3, 3, 4]"
  expect divided(new("A", 50, 2) + new(each("A", "B"), 50), 10) == "refused"
}

test "a smaller unit may overtake a larger one only in another phase" {
  expect divided(new("A", 1000, 3) + new("A", 1001, 2), 503) == "refused"
  expect divided(new("A", 1000, 3) + new("B", 1001, 2), 503) == "[101, 101, 101, 100, 100]"
}

test "twins in two phases don't rank those phases' other units against each other" {
  twins = new("A", 9999, 2) + new("B", 9999, 2)
  expect divided(twins + new("A", 10000, 3) + new("B", 10001, 2), 903)
    == "[100, 100, 100, 100, 101, 101, 101, 100, 100]"
}

// All are due just over 100, and 3 shares are spare. Only A's largest can take them, ahead of B's.
fn shared_plans(areas: Size) -> List<Lot> {
  var all = new("A", 1_000_000, 3) + new("B", 1_000_001, 2)
  for smaller in 2..areas {
    all += new("A", 1_000_000 - smaller, 2) + new("B", 1_000_000 - smaller, 2)
  }

  all
}

test "every rounding is tried for 16 areas that lie together" {
  expect divided(shared_plans(16), 6103).starts_with("[101, 101, 101, 100,")
}

// With 2 shares spare, rounding up A's 10,027 and 10,025 is as fair as B's two of 10,026.
test "a tie between phases that share a floor plan goes to the largest unit" {
  tied = new("A", 10_027) + new("A", 10_025) + new("B", 10_026, 2)
  expect divided(tied + new("A", 10_024, 2) + new("B", 10_024, 2), 802)
    == "[101, 101, 100, 100, 100, 100, 100, 100]"
}

test "a tie goes to the larger unit" { expect divided(new("A", 15) + new("B", 35), 5) == "[1, 4]" }

// Each is due a whole number and a half, so rounding up the two flats is as fair as the other two.
test "a reserve's area doesn't count in a tie" {
  expect divided(new("A", 5, 2) + new("B", 7) + unbuilt("C", 99), 58) == "[3, 3, 3, 49]"
}

test "new units divide what the registered ones leave" {
  expect divided(registered("A", 50, 70) + new("B", 50, 3), 100) == "[70, 10, 10, 10]"
  expect divided(registered("A", 50, 70) + new("B", 50), each(69, 70)) == "refused"
  expect divided(registered("A", 50, 70), 70) == "[70]"
  expect divided(registered("A", 50, 70), 71) == "refused"
}

test "a new unit keeps up with a smaller registered one" {
  expect divided(registered("A", 40, 40) + new("A", 50) + new("B", 60), 100) == "[40, 40, 20]"
}

test "unbuilt phases keep what no rounding can place" {
  expect divided(new("A", 15, 4) + unbuilt("B", 200) + unbuilt("C", 200), 46)
    == "[1, 1, 1, 1, 21, 21]"
}

// The units are due 1.9 each, and the reserves exactly 10, 60 and 20. Rounding the units up takes
// 20 shares, so the 18 that are left go to the reserves.
test "what no rounding can place is split by area, and not by rows" {
  reserves = unbuilt("B", 100, 9) + unbuilt("C", 600) + unbuilt("D", 200)
  expect divided(reserves + new("A", 19, 20), 128).starts_with("[12, 72, 24, 1,")
}

test "a balancing unit takes what no rounding can place, unless something is unbuilt" {
  all = new("A", 100) + new("A", 50, 4)
  expect divided(all, 63) == "refused"
  expect divided(all, 63, balancing: 0) == "[23, 10, 10, 10, 10]"
  expect divided(all + unbuilt("B", 100), 84, balancing: 0) == "[21, 10, 10, 10, 10, 23]"
  expect divided(all, max_shares - 1, balancing: 0).starts_with("[333333333335, 166666666666,")
}

test "balancing never changes registered or promised shares" {
  all = each(registered("A", 100, 21), promised("A", 100, 21)) + new("A", 50, 4)
  expect divided(all, 63, balancing: 0) == "refused"
  expect divided(all, 61, balancing: 0) == "[21, 10, 10, 10, 10]"
}

test "a unit can't balance if it has a new twin, but can if its twin is registered" {
  all = new("A", 100) + new("A", 50, 4)
  expect divided(all + each(new("A", 100), planned("B", 100)), 84, balancing: 0) == "refused"
  expect divided(all + registered("A", 100, 21), 84, balancing: 0) == "[23, 10, 10, 10, 10, 21]"
}

test "a balancing unit may draw level with a larger one of its phase, but not pass it" {
  flats = new("A", 50, 6)
  expect divided(new("A", 40) + flats, 70, balancing: 0) == "[10, 10, 10, 10, 10, 10, 10]"
  expect divided(new("A", 40) + flats, 71, balancing: 0) == "refused"
  expect divided(new("B", 40) + flats, 71, balancing: 0) == "[11, 10, 10, 10, 10, 10, 10]"
  expect divided(new("B", 40) + flats + registered("B", 45, 10), 81, balancing: 0) == "refused"
}

test "a unit that would break several rules is refused for the first" {
  (held, rule) = each(
    (registered("A", 40, 8), Rule.registered),
    (promised("A", 40, 8) + new("B", 40), Rule.promises),
    (new("A", 40) + promised("B", 40, 8), Rule.twins),
    (new("A", 40), Rule.order),
  )
  development = Development(held + new("A", 50, 9))
  total = 90 + 8 * held.size + 5
  expect development.divide(total, 0) fails :cannot_balance(unit, broken)
    and unit == held[0]
    and broken == rule
  expect development.divide(total) fails :no_rounding
  expect development.divide(1, 0) fails :no_rounding
}

test "a unit that's held at its least can still balance" {
  expect divided(new("A", 1) + new("A", 50, 3), 33, balancing: 0) == "[3, 10, 10, 10]"
}

test "the largest areas and total don't overflow" {
  vast = Lot { ..unbuilt("C", 1)[0], area: WeightedArea.units(Int.max_value()) }
  expect divided(new("A", 1, 2) + [vast, Lot { ..vast, phase: "D" }], max_shares)
    == "[1, 1, 499999999999, 499999999999]"
}

test "two totals are suggested on each side" {
  expect Development(new("A", 50, 7)).nearby_totals(100) == [91, 98, 105, 112]
  expect Development(new("A", 50, 900)).nearby_totals(9001) == [8100, 9000, 9900, 10_800]
}

test "suggestions start from the nearest total that the limits allow" {
  expect Development(registered("A", 50, 90_000) + new("B", 50, 3)).nearby_totals(10)
    == [90_003, 90_006]
  expect Development(registered("A", 60, 10) + new("A", 50, 3)).nearby_totals(90_000) == [37, 40]
  expect Development(new("A", 50, 3)).nearby_totals(max_shares) == [max_shares - 4, max_shares - 1]
  expect Development(registered("A", 50, max_shares) + new("B", 50)).nearby_totals(10) == []
}

// The 20 flats are due one share each of every `period`, and the mall can make up less than one in
// all. So the totals that work are less than `period / 20` from its multiples.
fn flats_and_mall(period: Int) -> List<Lot> { new("A", 1, 20) + new("A", period - 20) }

test "suggestions reach 5% of the total, rounded down, on each side" {
  development = Development(flats_and_mall(19_000))
  expect development.nearby_totals(100_998) == [95_949]
  expect development.nearby_totals(each(100_999, 107_667)) == []
  expect development.nearby_totals(107_668) == [113_051]
}

test "the 5% is at most 100,000 shares" {
  development = Development(flats_and_mall(1_000_000))
  expect development.nearby_totals(3_149_999) == [3_049_999]
  expect development.nearby_totals(each(3_150_000, 3_850_000)) == []
  expect development.nearby_totals(3_850_001) == [3_950_001]
}

test "no total suits an empty development" { expect Development([]).nearby_totals(10) == [] }
