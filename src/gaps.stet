// Rules out a whole range of pools with one search. Where a few groups hold most of the units, the
// pools that work can be as far apart as there are units, which is too many to try one by one.
part proofs/gaps

import ./groups { Group, member_count }
import ./lots { Shares, max_shares }
import ./quotas { Quota, Rate }
import ./rounding { are_rounded, can_use_up, handed_out }
import ./search { Ladder, Rung }
import ./ways { is_rising, max_searched }

// Throughout the range, each group gets no less than its lowest quota rounded down, and no more
// than its highest rounded up. This ignores the order within short queues, so false only means that
// a pool may work.
pub fn is_gap(groups: [Group], low: Int, high: Int) -> Bool {
  proved require quotas.are_valid(groups) and low <= high <= max_shares
  proved require quotas.allow_pool(groups, low) and quotas.allow_pool(groups, high)
  claim never panics
  claim terminates
  claim if result {
    every pool in low..high + 1 { not can_use_up(groups, pool) }
  }

  (lowest, highest) = (quotas.divide(groups, low), quotas.divide(groups, high))
  proof rounding.exact_quotas_are_usable(groups, low, lowest)
  proof quotas_rise(groups, low, lowest, high, highest)
  proof rises_are_small(groups, lowest, high, highest)
  numbers = line_numbers(groups, lowest, highest)
  all = List.filled_by(groups.size, i => Size(i))
  lines = all.group_by(i => numbers[i])
  proof lines_are_small(groups, lowest, highest, all, numbers, lines)
  ladders = lines.values().map(line => ladder_between(groups, lowest, highest, line))
  proof ladders_rise(groups, lowest, highest, lines.values(), ladders)

  spare = rounding.spare_shares(groups, low, lowest)
  closest = search.largest_fit(ladders, spare + high - low)
  prove every pool in low..high + 1 {
    if can_use_up(groups, pool) { search.can_reach(ladders, spare + pool - low) }
  } by {
    pool_is_reached(groups, low, lowest, high, highest, all, numbers, lines, ladders, pool)
  }

  closest < spare
}

// Returns a number for each group. Those with the same number wait in one long queue throughout the
// range, so they're only rounded up in their order.
fn line_numbers(groups: [Group], lowest: [Quota], highest: [Quota]) -> List<Int> {
  proved require quotas.are_valid(groups) and are_ends(groups, lowest, highest)
  claim never panics
  claim are_line_numbers(groups, lowest, highest, result)

  // These lie between the same two whole shares throughout, so other groups can only join them.
  steady = List.filled_by(groups.size, i => Size(i)).filter(i => is_steady(lowest[i], highest[i]))
  labels = rounding.link(groups, lowest, steady)
  queues = steady.group_by(i => labels[i])
  numbers = List.filled_by(groups.size, i => {
    is_long = queues.get(labels[i]) is some(queue) and queue.size > max_searched
    if is_long and is_steady(lowest[i], highest[i]) { labels[i] } else { -1 - i }
  })

  proof long_queues_make_lines(groups, lowest, highest, steady, labels, queues, numbers)
  numbers
}

fn is_steady(lowest: Quota, highest: Quota) -> Bool {
  lowest.remainder > 0 and lowest.whole == highest.whole
}

// For each of the line's groups in turn, it has a rung for each share that the members could all
// get beyond the least.
fn ladder_between(groups: [Group], lowest: [Quota], highest: [Quota], line: [Size]) -> Ladder {
  proved require are_ends(groups, lowest, highest) and every i in line { i < groups.size }
  proved require total_rise(groups, lowest, highest, line) <= search.max_size
  claim never panics
  claim is_between(groups, lowest, highest, line, result)

  var ladder = List<Rung>(), size = 0
  for at, i in line {
    invariant size == total_rise(groups, lowest, highest, line[..at])

    // The ladder so far reaches whatever the groups so far can get.
    invariant is_between(groups, lowest, highest, line[..at], ladder)

    extra = highest[i].whole + Int(highest[i].remainder > 0) - lowest[i].whole
    count = groups[i].members.size
    prove every j in line { rise(groups, lowest, highest, j) >= 0 }
    prove total_rise(groups, lowest, highest, line[..at + 1]) == size + extra * count
    prove total_rise(groups, lowest, highest, line[..at + 1])
      <= total_rise(groups, lowest, highest, line)
    rungs = List.filled_by(extra, below => Rung { size: size + (below + 1) * count })
    proof ladder_grows(groups, lowest, highest, line[..at], ladder, i, rungs)
    ladder.append(rungs)
    size += extra * count
  }

  ladder
}
