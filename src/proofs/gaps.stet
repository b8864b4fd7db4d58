// Why the ladders between two pools' quotas reach every rounding of each pool between them.
part of gaps

spec fn rise(group: Group, lowest: Quota, highest: Quota) -> Int {
  (highest.rounded_up() - lowest.whole) * group.members.size
}

spec fn total_rise(groups: [Group], lowest: [Quota], highest: [Quota], count: Int) -> Int {
  require count <= groups.size, lowest.size == groups.size, highest.size == groups.size

  range_list(0, count).sum(i => rise(groups[i], lowest[i], highest[i]))
}

spec fn is_between(group: Group, lowest: Quota, highest: Quota, ladder: [Rung]) -> Bool {
  ladder.size == highest.rounded_up() - lowest.whole
    and every below, rung in ladder { rung.size == (below + 1) * group.members.size }
}

spec fn are_between(groups: [Group], lowest: [Quota], highest: [Quota], ladders: [Ladder]) -> Bool {
  lowest.size == groups.size
    and highest.size == groups.size
    and ladders.size == groups.size
    and every i, ladder in ladders { is_between(groups[i], lowest[i], highest[i], ladder) }
}

spec fn is_at_most(a: Quota, b: Quota) -> Bool {
  a.whole <= b.whole and a.rounded_up() <= b.rounded_up()
}

proof fn share_rises(group: Group, a: Rate, b: Rate) {
  require a.shares * b.area <= b.shares * a.area, group.area > 0
  claim a.exact_share(group) * b.area <= b.exact_share(group) * a.area

  prove a.shares * group.area.units * b.area <= b.shares * group.area.units * a.area
}

// The total rises by at least as much as any one share.
proof fn total_rises(groups: [Group], a: Rate, b: Rate) {
  require a.shares * b.area <= b.shares * a.area
  require every group in groups { group.area > 0 and group.members.size > 0 }

  spec more = b.exact_total(groups) * a.area - a.exact_total(groups) * b.area
  claim more >= 0 and every group in groups {
    b.exact_share(group) * a.area - a.exact_share(group) * b.area <= more
  }

  last = groups.last() else return
  rest = groups[..groups.size - 1]
  total_rises(rest, a, b)
  share_rises(last, a, b)
  each = b.exact_share(last) * a.area - a.exact_share(last) * b.area
  prove each <= each * last.members.size
}

proof fn quota_rises(a: Quota, b: Quota) {
  require a.numerator() * b.denominator <= b.numerator() * a.denominator
  claim is_at_most(a, b)
}

proof fn one_quota_rises(
  groups: [Group],
  i: Size,
  low: Int,
  a: Rate,
  lower: Quota,
  high: Int,
  b: Rate,
  higher: Quota,
) {
  require quotas.are_valid(groups), i < groups.size, low <= high
  require a.exact_total(groups) == low * a.area, a.gives(groups[i], lower)
  require b.exact_total(groups) == high * b.area, b.gives(groups[i], higher)
  claim is_at_most(lower, higher)

  if a.shares * b.area <= b.shares * a.area {
    share_rises(groups[i], a, b)
  } else {
    // The larger pool has the lower rate only if every group is held at a limit.
    total_rises(groups, b, a)
  }

  quota_rises(lower, higher)
}

proof fn quotas_rise(groups: [Group], low: Int, lowest: [Quota], high: Int, highest: [Quota]) {
  require quotas.are_valid(groups), low <= high
  require quotas.are_exact(groups, low, lowest), quotas.are_exact(groups, high, highest)
  claim every i in 0..groups.size { is_at_most(lowest[i], highest[i]) }

  prove every a: Rate {
    every b: Rate {
      every i in 0..groups.size {
        if a.exact_total(groups) == low * a.area
            and a.gives(groups[i], lowest[i])
            and b.exact_total(groups) == high * b.area
            and b.gives(groups[i], highest[i]) {
          is_at_most(lowest[i], highest[i])
        }
      }
    }
  } by {
    one_quota_rises(groups, i, low, a, lowest[i], high, b, highest[i])
  }
}

proof fn rises_fit(rate: Rate, groups: [Group], lowest: [Quota], highest: [Quota], count: Int) {
  require 0 <= count <= groups.size, lowest.size == groups.size, highest.size == groups.size
  require every i, quota in highest { rate.gives(groups[i], quota) }
  claim total_rise(groups, lowest, highest, count) * rate.area <= rate.exact_total(groups[..count])
  decreases count

  if count == 0 { return }
  i = count - 1
  rises_fit(rate, groups, lowest, highest, i)
  prove rise(groups[i], lowest[i], highest[i]) * rate.area
    <= rate.exact_share(groups[i]) * groups[i].members.size
}

proof fn rises_are_small(groups: [Group], lowest: [Quota], high: Int, highest: [Quota]) {
  require quotas.are_exact(groups, high, highest), lowest.size == groups.size
  require every i in 0..groups.size { is_at_most(lowest[i], highest[i]) }
  claim total_rise(groups, lowest, highest, groups.size) <= high
  claim every i, group in groups { rise(group, lowest[i], highest[i]) <= high }

  prove every rate: Rate {
    if rate.exact_total(groups) == high * rate.area
        and every i, quota in highest { rate.gives(groups[i], quota) } {
      total_rise(groups, lowest, highest, groups.size) <= high
    }
  } by {
    rises_fit(rate, groups, lowest, highest, groups.size)
  }

  prove every i, group in groups { rise(group, lowest[i], highest[i]) >= 0 }
}

proof fn ladders_rise(
  groups: [Group],
  lowest: [Quota],
  highest: [Quota],
  ladders: [Ladder],
  count: Int,
) {
  require are_between(groups, lowest, highest, ladders), 0 <= count <= groups.size
  claim search.total_size(ladders[..count]) <= total_rise(groups, lowest, highest, count)
  decreases count

  if count == 0 { return }
  i = count - 1
  ladders_rise(groups, lowest, highest, ladders, i)
  prove search.top(ladders[i]) <= rise(groups[i], lowest[i], highest[i])
}

proof fn shares_are_reached(
  groups: [Group],
  lowest: [Quota],
  highest: [Quota],
  ladders: [Ladder],
  shares: [Shares],
  count: Int,
) {
  require are_between(groups, lowest, highest, ladders), 0 <= count <= groups.size
  require shares.size == groups.size
  require every i, share in shares { lowest[i].whole <= share <= highest[i].rounded_up() }

  spec wholes = lowest.map(quota => quota.whole)
  claim search.can_reach(
    ladders[..count],
    range_list(0, count).sum(i => (shares.get(i) else 0) * groups[i].members.size)
      - range_list(0, count).sum(i => (wholes.get(i) else 0) * groups[i].members.size),
  )

  decreases count

  if count == 0 { return }
  at = count - 1
  shares_are_reached(groups, lowest, highest, ladders, shares, at)
  extra = shares[at] - lowest[at].whole
  prove search.height(ladders[at], extra) == extra * groups[at].members.size
}

proof fn pool_is_reached(
  groups: [Group],
  low: Int,
  lowest: [Quota],
  high: Int,
  highest: [Quota],
  ladders: [Ladder],
  pool: Int,
) {
  require quotas.are_valid(groups), low <= pool <= high, can_use_up(groups, pool)
  require quotas.are_exact(groups, low, lowest), quotas.are_exact(groups, high, highest)
  require are_between(groups, lowest, highest, ladders)

  spec least = handed_out(groups, lowest.map(quota => quota.whole))
  claim search.can_reach(ladders, pool - least)

  prove every exact: List<Quota> {
    every shares: List<Shares> {
      if quotas.are_exact(groups, pool, exact) and are_rounded(exact, shares) {
        search.can_reach(ladders, handed_out(groups, shares) - least)
      }
    }
  } by {
    quotas_rise(groups, low, lowest, pool, exact)
    quotas_rise(groups, pool, exact, high, highest)
    shares_are_reached(groups, lowest, highest, ladders, shares, groups.size)
  }
}
