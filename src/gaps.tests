import ./groups { gather }
import ./samples { new }

test "the pools between two that work are a gap" {
  twins = gather(new("A", 50, 900))
  expect is_gap(twins, 9001, 9899)
  expect not is_gap(twins, 9000, 9899) and not is_gap(twins, 9001, 9900)
}

test "two large groups leave gaps, even beside a single unit" {
  mixed = gather(new("A", 50, 900) + new("A", 100, 900) + new("A", 70))
  expect is_gap(mixed, 27_100, 27_800)
  expect not is_gap(mixed, 27_900, 27_920)
}
