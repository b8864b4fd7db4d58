// Why the ladders between two pools' quotas reach every rounding of each pool between them.
part of gaps

spec fn are_ends(groups: [Group], lowest: [Quota], highest: [Quota]) -> Bool {
  lowest.size == groups.size
    and highest.size == groups.size
    and every i in 0..groups.size { is_at_most(lowest[i], highest[i]) }
}

// The most that a group's members can get in all beyond their least.
spec fn rise(groups: [Group], lowest: [Quota], highest: [Quota], i: Int) -> Int {
  if not (0 <= i < groups.size and i < lowest.size and i < highest.size) { return 0 }
  (highest[i].rounded_up() - lowest[i].whole) * groups[i].members.size
}

// What they do get beyond it.
spec fn risen(groups: [Group], lowest: [Quota], shares: [Shares], i: Int) -> Int {
  if not (0 <= i < groups.size and i < lowest.size and i < shares.size) { return 0 }
  (shares[i] - lowest[i].whole) * groups[i].members.size
}

spec fn total_rise(groups: [Group], lowest: [Quota], highest: [Quota], chain: [Size]) -> Int {
  chain.sum(i => rise(groups, lowest, highest, i))
}

spec fn first_rises(groups: [Group], lowest: [Quota], highest: [Quota], count: Int) -> Int {
  range_list(0, count).sum(i => rise(groups, lowest, highest, i))
}

// The shares round some quotas between the two ends, as a Rounding might.
spec fn is_rounding_between(
  groups: [Group],
  lowest: [Quota],
  highest: [Quota],
  exact: [Quota],
  shares: [Shares],
) -> Bool {
  are_ends(groups, lowest, exact)
    and are_ends(groups, exact, highest)
    and are_rounded(exact, shares)
    and rounding.takes_turns(groups, exact, shares)
}

// The later group gets its least, unless the first gets its most.
spec fn has_waited(
  lowest: [Quota],
  highest: [Quota],
  shares: [Shares],
  first: Int,
  later: Int,
) -> Bool {
  0 <= first < later < shares.size
    and shares.size == lowest.size
    and shares.size == highest.size
    and (shares[later] == lowest[later].whole or shares[first] == highest[first].rounded_up())
}

spec fn are_chain_keys(groups: [Group], lowest: [Quota], highest: [Quota], keys: [Int]) -> Bool {
  keys.size == groups.size and every exact: List<Quota> {
    every shares: List<Shares> {
      if is_rounding_between(groups, lowest, highest, exact, shares) {
        every later in 0..groups.size {
          every first in 0..later {
            if keys[first] == keys[later] { has_waited(lowest, highest, shares, first, later) }
          }
        }
      }
    }
  }
}

// There's a chain for each key, with the groups that have it.
spec fn are_chains(all: [Size], keys: [Int], chains: Map<Int, List<Size>>) -> Bool {
  all.size == keys.size
    and (every at, i in all { i == at and chains.has(keys[i]) })
    and every key, chain in chains {
      identical(chain, all.filter(i => (keys.get(i) else 0) == key))
    }
}

// The shares are between the two ends, and go to the chain's groups in turn.
spec fn is_served(lowest: [Quota], highest: [Quota], chain: [Size], shares: [Shares]) -> Bool {
  shares.size == lowest.size
    and shares.size == highest.size
    and (every i in chain {
      i < shares.size and lowest[i].whole <= shares[i] <= highest[i].rounded_up()
    })
    and every later in 0..chain.size {
      every at in 0..later { has_waited(lowest, highest, shares, chain[at], chain[later]) }
    }
}

spec fn is_height(ladder: [Rung], size: Int) -> Bool {
  size == 0 or any rung in ladder { rung.size == size }
}

// The ladder reaches whatever the chain can get beyond its least.
spec fn is_between(
  groups: [Group],
  lowest: [Quota],
  highest: [Quota],
  chain: [Size],
  ladder: [Rung],
) -> Bool {
  (every rung in ladder { rung.size <= total_rise(groups, lowest, highest, chain) })
    and every shares: List<Shares> {
      if is_served(lowest, highest, chain, shares) {
        is_height(ladder, chain.sum(i => risen(groups, lowest, shares, i)))
      }
    }
}

spec fn are_between(
  groups: [Group],
  lowest: [Quota],
  highest: [Quota],
  chains: [List<Size>],
  ladders: [Ladder],
) -> Bool {
  ladders.size == chains.size
    and every at, ladder in ladders { is_between(groups, lowest, highest, chains[at], ladder) }
}

spec fn is_at_most(a: Quota, b: Quota) -> Bool {
  a.whole <= b.whole and a.rounded_up() <= b.rounded_up()
}

proof fn share_rises(group: Group, a: Rate, b: Rate) {
  require a.shares * b.area <= b.shares * a.area, group.area > 0
  claim a.exact_share(group) * b.area <= b.exact_share(group) * a.area

  prove a.shares * group.area.units * b.area <= b.shares * group.area.units * a.area
}

// The total rises by at least as much as any one share.
proof fn total_rises(groups: [Group], a: Rate, b: Rate) {
  require a.shares * b.area <= b.shares * a.area
  require every group in groups { group.area > 0 and group.members.size > 0 }

  spec more = b.exact_total(groups) * a.area - a.exact_total(groups) * b.area
  claim more >= 0 and every group in groups {
    b.exact_share(group) * a.area - a.exact_share(group) * b.area <= more
  }

  last = groups.last() else return
  rest = groups[..groups.size - 1]
  total_rises(rest, a, b)
  share_rises(last, a, b)
  each = b.exact_share(last) * a.area - a.exact_share(last) * b.area
  prove each <= each * last.members.size
}

proof fn quota_rises(a: Quota, b: Quota) {
  require a.numerator() * b.denominator <= b.numerator() * a.denominator
  claim is_at_most(a, b)
}

proof fn one_quota_rises(
  groups: [Group],
  i: Size,
  low: Int,
  a: Rate,
  lower: Quota,
  high: Int,
  b: Rate,
  higher: Quota,
) {
  require quotas.are_valid(groups), i < groups.size, low <= high
  require a.exact_total(groups) == low * a.area, a.gives(groups[i], lower)
  require b.exact_total(groups) == high * b.area, b.gives(groups[i], higher)
  claim is_at_most(lower, higher)

  if a.shares * b.area <= b.shares * a.area {
    share_rises(groups[i], a, b)
  } else {
    // The larger pool has the lower rate only if every group is held at a limit.
    total_rises(groups, b, a)
  }

  quota_rises(lower, higher)
}

proof fn quotas_rise(groups: [Group], low: Int, lowest: [Quota], high: Int, highest: [Quota]) {
  require quotas.are_valid(groups), low <= high
  require quotas.are_exact(groups, low, lowest), quotas.are_exact(groups, high, highest)
  claim are_ends(groups, lowest, highest)

  prove every a: Rate {
    every b: Rate {
      every i in 0..groups.size {
        if a.exact_total(groups) == low * a.area
            and a.gives(groups[i], lowest[i])
            and b.exact_total(groups) == high * b.area
            and b.gives(groups[i], highest[i]) {
          is_at_most(lowest[i], highest[i])
        }
      }
    }
  } by {
    one_quota_rises(groups, i, low, a, lowest[i], high, b, highest[i])
  }
}

proof fn rises_fit(rate: Rate, groups: [Group], lowest: [Quota], highest: [Quota], count: Int) {
  require 0 <= count <= groups.size, lowest.size == groups.size, highest.size == groups.size
  require every i, quota in highest { rate.gives(groups[i], quota) }
  claim first_rises(groups, lowest, highest, count) * rate.area <= rate.exact_total(groups[..count])
  decreases count

  if count == 0 { return }
  i = count - 1
  rises_fit(rate, groups, lowest, highest, i)
  prove rise(groups, lowest, highest, i) * rate.area
    <= rate.exact_share(groups[i]) * groups[i].members.size
}

proof fn rises_are_small(groups: [Group], lowest: [Quota], high: Int, highest: [Quota]) {
  require quotas.are_exact(groups, high, highest), are_ends(groups, lowest, highest)
  claim first_rises(groups, lowest, highest, groups.size) <= high

  prove every rate: Rate {
    if rate.exact_total(groups) == high * rate.area
        and every i, quota in highest { rate.gives(groups[i], quota) } {
      first_rises(groups, lowest, highest, groups.size) <= high
    }
  } by {
    rises_fit(rate, groups, lowest, highest, groups.size)
  }
}

proof fn subset_is_no_longer(part: [Size], whole: [Size]) {
  require is_rising(part), is_rising(whole), every i in part { whole.has(i) }
  claim part.size <= whole.size
  decreases whole.size

  last = whole.last() else {
    prove part.size == 0 or whole.has(part[0])
    return
  }

  rest = if part.last() == last { part[..part.size - 1] } else { part }
  subset_is_no_longer(rest, whole[..whole.size - 1])
}

// A long queue of steady groups is part of a long queue for every pool in the range.
proof fn long_queue_lasts(
  groups: [Group],
  lowest: [Quota],
  highest: [Quota],
  exact: [Quota],
  shares: [Shares],
  steady: [Size],
  labels: [Size],
  queue: [Size],
  first: Size,
  later: Size,
) {
  require is_rounding_between(groups, lowest, highest, exact, shares)
  require every i in steady { i < groups.size and is_steady(lowest[i], highest[i]) }
  require rounding.joins_only_rivals(groups, lowest, steady, labels)
  require is_rising(queue), queue.size > max_searched
  require queue.has(first), queue.has(later), first < later < groups.size
  require every i in queue { steady.has(i) and labels[i] == labels[later] }
  claim has_waited(lowest, highest, shares, first, later)

  prove every i in steady { exact[i].whole == lowest[i].whole and exact[i].remainder > 0 }
  prove every full: List<Size> {
    if full.has(later)
        and rounding.is_queue(groups, exact, full)
        and rounding.is_in_turn(exact, full, shares) {
      has_waited(lowest, highest, shares, first, later)
    }
  } by {
    // Steady groups that are rivals at the lowest pool are rivals at this one too.
    prove every i in steady {
      every j in steady {
        if rounding.are_rivals(groups, lowest, i, j) {
          rounding.are_rivals(groups, exact, i, j) and rounding.are_rivals(groups, exact, j, i)
        }
      }
    }

    // The full queue parts no rivals, so it has all of the steady one, and is long too.
    prove rounding.keeps_rivals(groups, lowest, steady, full)
    subset_is_no_longer(queue, full)
  }
}

proof fn long_queues_make_chains(
  groups: [Group],
  lowest: [Quota],
  highest: [Quota],
  steady: [Size],
  labels: [Size],
  queues: Map<Size, List<Size>>,
  keys: [Int],
) {
  require are_ends(groups, lowest, highest), keys.size == groups.size, is_rising(steady)
  require every i in steady { i < groups.size and is_steady(lowest[i], highest[i]) }
  require rounding.joins_only_rivals(groups, lowest, steady, labels)
  require every label, queue in queues {
    identical(queue, steady.filter(i => (labels.get(i) else 0) == label))
  }

  require every i, key in keys {
    key == lone_key(i)
      or (key == labels[i]
        and steady.has(i)
        and queues.get(labels[i]) is some(queue)
        and queue.size > max_searched)
  }

  claim are_chain_keys(groups, lowest, highest, keys)

  prove every exact: List<Quota> {
    every shares: List<Shares> {
      every later in 0..groups.size {
        every first in 0..later {
          if is_rounding_between(groups, lowest, highest, exact, shares)
              and keys[first] == keys[later] {
            has_waited(lowest, highest, shares, first, later)
          }
        }
      }
    }
  } by {
    queue = queues.get(labels[later]) else []
    prove queue.size > max_searched and queue.has(first) and queue.has(later)
    prove every i in queue { steady.has(i) and labels[i] == labels[later] }
    prove is_rising(queue)
    long_queue_lasts(groups, lowest, highest, exact, shares, steady, labels, queue, first, later)
  }
}

proof fn ladder_grows(
  groups: [Group],
  lowest: [Quota],
  highest: [Quota],
  chain: [Size],
  ladder: [Rung],
  next: Size,
  rungs: [Rung],
) {
  require are_ends(groups, lowest, highest), next < groups.size
  require is_between(groups, lowest, highest, chain, ladder)
  require rungs.size == highest[next].rounded_up() - lowest[next].whole
  require every below, rung in rungs {
    rung.size
      == total_rise(groups, lowest, highest, chain) + (below + 1) * groups[next].members.size
  }

  claim is_between(groups, lowest, highest, chain + [next], ladder + rungs)

  longer = chain + [next]
  prove every shares: List<Shares> {
    if is_served(lowest, highest, longer, shares) {
      is_height(ladder + rungs, longer.sum(i => risen(groups, lowest, shares, i)))
    }
  } by {
    extra = shares[next] - lowest[next].whole
    if extra > 0 {
      sum_same(chain, i => risen(groups, lowest, shares, i), i => rise(groups, lowest, highest, i))
      prove (ladder + rungs)[ladder.size + extra - 1].size
        == longer.sum(i => risen(groups, lowest, shares, i))
    }
  }
}

proof fn chains_are_small(
  groups: [Group],
  lowest: [Quota],
  highest: [Quota],
  all: [Size],
  keys: [Int],
  chains: Map<Int, List<Size>>,
) {
  require are_ends(groups, lowest, highest), all.size == groups.size, are_chains(all, keys, chains)

  spec most = first_rises(groups, lowest, highest, groups.size)
  claim chains.values().sum(chain => total_rise(groups, lowest, highest, chain)) == most
  claim every chain in chains.values() {
    total_rise(groups, lowest, highest, chain) <= most and every i in chain { i < groups.size }
  }

  sum_by_groups(all, i => keys.get(i) else 0, chains, i => rise(groups, lowest, highest, i))
  prove all.map(i => rise(groups, lowest, highest, i))
    == range_list(0, groups.size).map(i => rise(groups, lowest, highest, i))
  prove every chain in chains.values() { total_rise(groups, lowest, highest, chain) >= 0 }
}

proof fn ladders_rise(
  groups: [Group],
  lowest: [Quota],
  highest: [Quota],
  chains: [List<Size>],
  ladders: [Ladder],
) {
  require are_ends(groups, lowest, highest), are_between(groups, lowest, highest, chains, ladders)
  claim search.total_size(ladders)
    <= chains.sum(chain => total_rise(groups, lowest, highest, chain))

  prove every i: Int { rise(groups, lowest, highest, i) >= 0 }
}

proof fn shares_are_reached(
  groups: [Group],
  lowest: [Quota],
  highest: [Quota],
  chains: [List<Size>],
  ladders: [Ladder],
  shares: [Shares],
  count: Int,
) {
  require are_between(groups, lowest, highest, chains, ladders), 0 <= count <= chains.size
  require every chain in chains { is_served(lowest, highest, chain, shares) }
  claim search.can_reach(
    ladders[..count],
    chains[..count].sum(chain => chain.sum(i => risen(groups, lowest, shares, i))),
  )
  decreases count

  if count == 0 { return }
  at = count - 1
  shares_are_reached(groups, lowest, highest, chains, ladders, shares, at)
  size = chains[at].sum(i => risen(groups, lowest, shares, i))
  climbed = (ladders[at].find_where(rung => rung.size == size) else -1) + 1
  prove search.height(ladders[at], climbed) == size
}

proof fn risen_adds_up(groups: [Group], lowest: [Quota], shares: [Shares], count: Int) {
  require lowest.size == groups.size, shares.size == groups.size, 0 <= count <= groups.size

  spec wholes = lowest.map(quota => quota.whole)
  claim range_list(0, count).sum(i => risen(groups, lowest, shares, i))
    == range_list(0, count).sum(i => (shares.get(i) else 0) * groups[i].members.size)
      - range_list(0, count).sum(i => (wholes.get(i) else 0) * groups[i].members.size)

  decreases count

  if count > 0 { risen_adds_up(groups, lowest, shares, count - 1) }
}

proof fn pool_is_reached(
  groups: [Group],
  low: Int,
  lowest: [Quota],
  high: Int,
  highest: [Quota],
  all: [Size],
  keys: [Int],
  chains: Map<Int, List<Size>>,
  ladders: [Ladder],
  pool: Int,
) {
  require quotas.are_valid(groups), low <= pool <= high, can_use_up(groups, pool)
  require quotas.are_exact(groups, low, lowest), quotas.are_exact(groups, high, highest)
  require are_chain_keys(groups, lowest, highest, keys), are_chains(all, keys, chains)
  require are_between(groups, lowest, highest, chains.values(), ladders)

  spec least = handed_out(groups, lowest.map(quota => quota.whole))
  claim search.can_reach(ladders, pool - least)

  prove every exact: List<Quota> {
    every shares: List<Shares> {
      if quotas.are_exact(groups, pool, exact)
          and are_rounded(exact, shares)
          and rounding.takes_turns(groups, exact, shares) {
        search.can_reach(ladders, handed_out(groups, shares) - least)
      }
    }
  } by {
    quotas_rise(groups, low, lowest, pool, exact)
    quotas_rise(groups, pool, exact, high, highest)
    prove is_rounding_between(groups, lowest, highest, exact, shares)
    prove every key, chain in chains { is_served(lowest, highest, chain, shares) } by {
      prove is_rising(chain) and every i in chain { i < groups.size and keys[i] == key }
    }

    shares_are_reached(groups, lowest, highest, chains.values(), ladders, shares, ladders.size)
    sum_by_groups(all, i => keys.get(i) else 0, chains, i => risen(groups, lowest, shares, i))
    prove all.map(i => risen(groups, lowest, shares, i))
      == range_list(0, groups.size).map(i => risen(groups, lowest, shares, i))
    risen_adds_up(groups, lowest, shares, groups.size)
  }
}
