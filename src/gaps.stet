// Rules out a whole range of pools with one search. Where a few groups hold most of the units, the
// pools that work can be as far apart as there are units, which is too many to try one by one.
part proofs/gaps

import ./groups { Group, member_count }
import ./lots { Shares, max_shares }
import ./quotas { Quota, Rate }
import ./rounding { are_rounded, can_use_up, handed_out }
import ./search { Ladder, Rung }

// Throughout the range, each group gets no less than its lowest quota rounded down, and no more
// than its highest rounded up. This ignores the phases' order, so false only means that a pool may
// work.
pub fn is_gap(groups: [Group], low: Int, high: Int) -> Bool {
  proved require quotas.are_valid(groups) and low <= high <= max_shares
  proved require quotas.allow_pool(groups, low) and quotas.allow_pool(groups, high)
  claim never panics
  claim terminates
  claim if result {
    every pool in low..high + 1 { not can_use_up(groups, pool) }
  }

  (lowest, highest) = (quotas.divide(groups, low), quotas.divide(groups, high))
  proof rounding.exact_quotas_are_usable(groups, low, lowest)
  proof quotas_rise(groups, low, lowest, high, highest)
  proof rises_are_small(groups, lowest, high, highest)
  ladders = List.filled_by(groups.size, i => ladder_between(groups[i], lowest[i], highest[i]))
  proof ladders_rise(groups, lowest, highest, ladders, groups.size)

  spare = rounding.spare_shares(groups, low, lowest)
  closest = search.largest_fit(ladders, spare + high - low)
  prove every pool in low..high + 1 {
    if can_use_up(groups, pool) { search.can_reach(ladders, spare + pool - low) }
  } by {
    pool_is_reached(groups, low, lowest, high, highest, ladders, pool)
  }

  closest < spare
}

// It has a rung for each share that the members could all get beyond the least.
fn ladder_between(group: Group, lowest: Quota, highest: Quota) -> Ladder {
  proved require lowest.whole <= highest.whole and rise(group, lowest, highest) <= search.max_size
  claim never panics
  claim is_between(group, lowest, highest, result)

  extra = highest.whole + Int(highest.remainder > 0) - lowest.whole
  List.filled_by(extra, below => Rung { size: (below + 1) * group.members.size })
}
