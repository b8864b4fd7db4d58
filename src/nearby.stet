// Searches for the nearest totals that can be divided, to suggest in place of one that can't.
part of schedule

import ./gaps

const suggestions_each_way = 2

// README.md gives these limits on how far to look.
const least_reach = 1000
const reach_percent = 5
const most_reach_by_percent = 100_000

// Returns the closest totals below and above this one that can be divided, in rising order.
pub fn Development.nearby_totals(self, total: Shares) -> List<Shares> {
  claim never panics
  claim terminates
  claim every other in result { @can_divide(other) }

  // No total that works is passed over for one that's further away on the same side.
  claim every other in result {
    every nearer in min(other, total) + 1..max(other, total) {
      if @can_divide(nearer) { result.has(nearer) }
    }
  }

  // A nearby total that works is left out only if its side already has two.
  claim every other in result { @is_nearby(total, other) }
  claim every other: Shares {
    if other != total and @is_nearby(total, other) and @can_divide(other) {
      result.has(other)
        or (other < total and result.count(found => found < total) == 2)
        or (other > total and result.count(found => found > total) == 2)
    }
  }

  if @lots.is_empty() or @least_total() > max_shares { return [] }
  (least, most) = (Int(@least_total()), Int(min(@most_total(), max_shares)))

  center = total.clamp(least, most)
  reach = @reach_from(center)
  var below = List<Shares>(), above = List<Shares>()
  var stretch = Stretch { first: 1, last: 0, size: 0, is_gap: false }
  for other in reverse max(center - reach, least)..min(total, most + 1) {
    invariant @has_stretch(stretch)
    invariant every found in below { other <= found < total and @can_divide(found) }
    invariant every tried in other..min(total, most + 1) {
      if tried > 0 and @can_divide(tried) { below.has(tried) }
    }

    if below.size == suggestions_each_way { break }
    if @can_divide_skipping_gaps(other, edit stretch) { below.push(other) }
  }

  for other in max(total + 1, least)..min(center + reach, most) + 1 {
    invariant @has_stretch(stretch)
    invariant every found in above { total < found < other and @can_divide(found) }
    invariant every tried in max(total + 1, least)..other {
      if tried <= max_shares and @can_divide(tried) { above.has(tried) }
    }

    if above.size == suggestions_each_way { break }
    if @can_divide_skipping_gaps(other, edit stretch) { above.push(other) }
  }

  prove below.reversed().count(found => found < total) == below.size
  prove above.count(found => found > total) == above.size

  // Without these, the claim that two on a side are enough takes a long search.
  prove (below.reversed() + above).count(found => found < total) == below.size
  prove (below.reversed() + above).count(found => found > total) == above.size
  below.reversed() + above
}

// Returns how far to look on each side of this total.
fn Development.reach_from(self, center: Int) -> Int {
  // If all the units are identical, the totals that work are as far apart as there are units.
  by_count = suggestions_each_way * @lots.size

  // Beside one huge unit, they can be much further apart.
  by_percent = min(center * reach_percent / 100, most_reach_by_percent)
  max(least_reach, max(by_count, by_percent))
}

spec fn Development.is_nearby(self, total: Shares, other: Shares) -> Bool {
  center = max(@least_total(), min(total, @most_total()))
  distance = (other - center).abs()
  distance <= 1000
    or distance <= 2 * @lots.size
    or (100 * distance <= 5 * center and distance <= 100_000)
}

// A run of `size` totals, or fewer at a limit. If it's a gap, none of them can be divided.
data Stretch { first: Int, last: Int, size: Size, is_gap: Bool }

// Ruling out a stretch takes about as long as trying one total, whatever its length.
const shortest_stretch = 4
const longest_stretch = 4096

spec fn Development.has_stretch(self, stretch: Stretch) -> Bool {
  not stretch.is_gap or every total in stretch.first..stretch.last + 1 {
    not @has_reserve and not rounding.can_use_up(@groups, total - @registered)
  }
}

// This is `can_divide`, but quicker for neighboring totals, since it doesn't try those in a gap.
// `stretch` is the one that the last total was in, and becomes the one that this total is in.
fn Development.can_divide_skipping_gaps(self, total: Shares, edit stretch: Stretch) -> Bool {
  proved require @has_stretch(stretch) and @least_total() <= total <= @most_total()
  claim never panics
  claim terminates
  claim result == @can_divide(total) and @has_stretch(stretch)

  if not (stretch.first <= total <= stretch.last) { stretch = @next_stretch(stretch, total) }
  not stretch.is_gap and @can_divide(total)
}

// Stretches grow longer across a gap, and shorter toward its end.
fn Development.next_stretch(self, previous: Stretch, total: Shares) -> Stretch {
  proved require @least_total() <= total <= @most_total()
  claim never panics
  claim terminates
  claim result.first <= total <= result.last and @has_stretch(result)

  var size = if previous.is_gap { min(2 * previous.size, longest_stretch) } else { 0 }
  while size > shortest_stretch {
    stretch = @stretch_around(total, size)
    if stretch.is_gap { return stretch }
    size /= 2
  }

  @stretch_around(total, shortest_stretch)
}

fn Development.stretch_around(self, total: Shares, size: Size) -> Stretch {
  proved require @least_total() <= total <= @most_total() and size > 0
  claim never panics
  claim terminates
  claim result.first <= total <= result.last and @has_stretch(result)

  start = total - total % size
  first = Int(max(@least_total(), start))
  last = Int(min(@most_total(), min(start + size - 1, max_shares)))
  is_gap =
    not @has_reserve and gaps.is_gap(@groups, Int(first - @registered), Int(last - @registered))
  Stretch { first, last, size, is_gap }
}
