import ./groups { gather }
import ./samples { new }

test "the pools between two that work are a gap" {
  twins = gather(new("A", 50, 900))
  expect is_gap(twins, 9001, 9899)
  expect not is_gap(twins, 9000, 9899) and not is_gap(twins, 9001, 9900)
}

test "two large groups leave gaps, even beside a single unit" {
  mixed = gather(new("A", 50, 900) + new("A", 100, 900) + new("A", 70))
  expect is_gap(mixed, 27_100, 27_800)
  expect not is_gap(mixed, 27_900, 27_920)
}

// The plan's 100 flats and 40 smaller ones are all due between 2 and 3. Since those can't pass the
// plan, no pool between 280 and 380 works.
test "the order within a long queue leaves a gap" {
  other = each("A", "B")
  var all = new("A", 1000, 100)
  for area in 980..1000 { all += new("A", area) + new(other, area) }
  queued = gather(all)
  expect is_gap(queued, 290, 379) and not is_gap(queued, 290, 380)
}

test "phases that share no plan don't hold each other up" {
  var all = new("A", 1000, 100)
  for area in 980..1000 { all += new("B", area, 2) }
  expect not is_gap(gather(all), 290, 300)
}
