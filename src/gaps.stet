// Rules out a whole range of pools with one search. Where a few groups hold most of the units, the
// pools that work can be as far apart as there are units, which is too many to try one by one.
//
// It gives a ladder to each *chain*: some groups that get more shares only in their order, for
// every pool in the range. A queue in rounding.stet is for just one pool, and keeps to its order
// only if it's too long to search. So a chain is either a long queue that lasts throughout the
// range, or a single group.
part proofs/gaps

import ./groups { Group, member_count }
import ./lots { Shares, max_shares }
import ./quotas { Quota, Rate }
import ./rounding { are_rounded, can_use_up, handed_out }
import ./search { Ladder, Rung }
import ./ways { is_rising, max_searched }

// Throughout the range, each group gets no less than its lowest quota rounded down, and no more
// than its highest rounded up. This ignores the order within short queues, so false only means that
// a pool may work.
pub fn is_gap(groups: [Group], low: Int, high: Int) -> Bool {
  proved require quotas.are_valid(groups) and low <= high <= max_shares
  proved require quotas.allow_pool(groups, low) and quotas.allow_pool(groups, high)
  claim never panics
  claim terminates
  claim if result {
    every pool in low..high + 1 { not can_use_up(groups, pool) }
  }

  (lowest, highest) = (quotas.divide(groups, low), quotas.divide(groups, high))
  proof rounding.exact_quotas_are_usable(groups, low, lowest)
  proof quotas_rise(groups, low, lowest, high, highest)
  proof rises_are_small(groups, lowest, high, highest)
  keys = chain_keys(groups, lowest, highest)
  all = List.filled_by(groups.size, i => Size(i))
  chains = all.group_by(i => keys[i])
  proof chains_are_small(groups, lowest, highest, all, keys, chains)
  ladders = chains.values().map(chain => ladder_between(groups, lowest, highest, chain))
  proof ladders_rise(groups, lowest, highest, chains.values(), ladders)

  spare = rounding.spare_shares(groups, low, lowest)
  closest = search.largest_fit(ladders, spare + high - low)
  prove every pool in low..high + 1 {
    if can_use_up(groups, pool) { search.can_reach(ladders, spare + pool - low) }
  } by {
    pool_is_reached(groups, low, lowest, high, highest, all, keys, chains, ladders, pool)
  }

  closest < spare
}

// Returns a key for each group, which is the same for just those in one chain.
fn chain_keys(groups: [Group], lowest: [Quota], highest: [Quota]) -> List<Int> {
  proved require quotas.are_valid(groups) and are_ends(groups, lowest, highest)
  claim never panics
  claim are_chain_keys(groups, lowest, highest, result)

  // These lie between the same two whole shares throughout, so other groups can only join them.
  steady = List.filled_by(groups.size, i => Size(i)).filter(i => is_steady(lowest[i], highest[i]))
  labels = rounding.link(groups, lowest, steady)
  queues = steady.group_by(i => labels[i])
  keys = List.filled_by(groups.size, i => {
    is_long = queues.get(labels[i]) is some(queue) and ways.is_too_long_to_search(queue)
    if is_long and is_steady(lowest[i], highest[i]) { labels[i] } else { lone_key(i) }
  })

  proof long_queues_make_chains(groups, lowest, highest, steady, labels, queues, keys)
  keys
}

// The key of a group that's a chain by itself. It's negative, so that it's never a queue's label.
fn lone_key(i: Int) -> Int { -1 - i }

fn is_steady(lowest: Quota, highest: Quota) -> Bool {
  lowest.remainder > 0 and lowest.whole == highest.whole
}

// For each of the chain's groups in turn, it has a rung for each share that the members could all
// get beyond the least.
fn ladder_between(groups: [Group], lowest: [Quota], highest: [Quota], chain: [Size]) -> Ladder {
  proved require are_ends(groups, lowest, highest) and every i in chain { i < groups.size }
  proved require total_rise(groups, lowest, highest, chain) <= search.max_size
  claim never panics
  claim is_between(groups, lowest, highest, chain, result)

  var ladder = List<Rung>(), size = 0
  for at, i in chain {
    invariant size == total_rise(groups, lowest, highest, chain[..at])

    // The ladder so far reaches whatever the groups so far can get.
    invariant is_between(groups, lowest, highest, chain[..at], ladder)

    extra = highest[i].whole + Int(highest[i].remainder > 0) - lowest[i].whole
    count = groups[i].members.size
    prove every j in chain { rise(groups, lowest, highest, j) >= 0 }
    prove total_rise(groups, lowest, highest, chain[..at + 1]) == size + extra * count
    prove total_rise(groups, lowest, highest, chain[..at + 1])
      <= total_rise(groups, lowest, highest, chain)
    rungs = List.filled_by(extra, below => Rung { size: size + (below + 1) * count })
    proof ladder_grows(groups, lowest, highest, chain[..at], ladder, i, rungs)
    ladder.append(rungs)
    size += extra * count
  }

  ladder
}
