// Why a rounding of the groups gives the lots shares that follow the rules.
part of schedule

spec fn is_spread<T: Exact>(all: [Group], values: [T], by_lot: [T?]) -> Bool {
  values.size >= all.size and every at, group in all {
    every i in group.members {
      i < by_lot.size and by_lot[i] is some(value) and identical(value, values[at])
    }
  }
}

spec fn are_handed_out(lots: [Lot], all: [Group], each: [Shares], shares: [Shares]) -> Bool {
  shares.size == lots.size
    and each.size == all.size
    and (every i, lot in lots {
      if lot.status is :registered(held) { shares[i] == held }
    })
    and every at, group in all {
      every i in group.members { i < shares.size and shares[i] == each[at] }
    }
}

// The shares of the lots that are registered, or in one of the first `count` groups.
spec fn shares_so_far(lots: [Lot], all: [Group], shares: [Shares], count: Int, i: Int) -> Int {
  is_counted = lots.get(i)?.status is some(:registered(_))
    or any at in 0..min(count, all.size) { all[at].members.any(j => j == i) }
  if is_counted { shares.get(i) else 0 } else { 0 }
}

proof fn members_add_up(size: Int, members: [Size], share: Int) {
  require every i in members { i < size }
  require every later in 0..members.size {
    every at in 0..later { members[at] < members[later] }
  }

  claim range_list(0, size).sum(i => if members.any(j => j == i) { share } else { 0 })
    == share * members.size

  last = members.last() else return
  rest = members[..members.size - 1]
  members_add_up(size, rest, share)

  sum_differs_at(
    range_list(0, size),
    last,
    i => if members.any(j => j == i) { share } else { 0 },
    i => if rest.any(j => j == i) { share } else { 0 },
  )
}

proof fn groups_add_up(lots: [Lot], all: [Group], each: [Shares], shares: [Shares], count: Int) {
  require groups.is_grouping(lots, all),
    are_handed_out(lots, all, each, shares),
    0 <= count <= all.size
  claim range_list(0, lots.size).sum(i => shares_so_far(lots, all, shares, count, i))
    == lots.sum(lot => lot.registered_shares() else 0)
      + range_list(0, count).sum(at => (each.get(at) else 0) * all[at].members.size)
  decreases count

  if count == 0 {
    prove range_list(0, lots.size).map(i => shares_so_far(lots, all, shares, 0, i))
      == lots.map(lot => Int(lot.registered_shares() else 0))
    return
  }

  groups_add_up(lots, all, each, shares, count - 1)
  (members, share) = (all[count - 1].members, each[count - 1])
  members_add_up(lots.size, members, share)
  prove every i in members {
    lots[i].status is not :registered(_) and every at in 0..count - 1 { not all[at].members.has(i) }
  }

  prove every i in 0..lots.size {
    shares_so_far(lots, all, shares, count, i)
      == shares_so_far(lots, all, shares, count - 1, i)
        + if members.any(j => j == i) { share } else { 0 }
  }
}

proof fn shares_add_up(lots: [Lot], all: [Group], each: [Shares], shares: [Shares]) {
  require groups.is_grouping(lots, all), are_handed_out(lots, all, each, shares)
  claim shares.sum()
    == lots.sum(lot => lot.registered_shares() else 0) + rounding.handed_out(all, each)

  groups_add_up(lots, all, each, shares, all.size)
  prove every i in 0..lots.size { shares_so_far(lots, all, shares, all.size, i) == shares[i] }
  prove range_list(0, lots.size).map(i => shares_so_far(lots, all, shares, all.size, i))
    == shares.map(share => Int(share))
}

// A new unit is treated fairly beside any other unit.
proof fn pair_is_fair(
  lots: [Lot],
  all: [Group],
  due: [Quota],
  each: [Shares],
  shares: [Shares],
  i: Size,
  j: Size,
) {
  require groups.is_grouping(lots, all),
    rounding.is_rounding(all, due, each),
    are_handed_out(lots, all, each, shares)
  require i < lots.size, j < lots.size, lots[i].is_new(), lots[j].is_unit()
  claim if lots[j].is_new() and lots[i].area == lots[j].area { shares[i] == shares[j] }
  claim if lots[i].phase == lots[j].phase and lots[i].area > lots[j].area { shares[i] >= shares[j] }
  claim if lots[i].phase == lots[j].phase and lots[i].area < lots[j].area { shares[i] <= shares[j] }

  at = all.find_where(group => group.members.has(i)) else return
  prove groups.is_twins(lots, all[at]) and all[at].area == lots[i].area and shares[i] == each[at]
  if not lots[j].is_new() { return }
  other = all.find_where(group => group.members.has(j)) else return
  if at < other { prove groups.comes_before(lots, all[at], all[other]) }
  if other < at { prove groups.comes_before(lots, all[other], all[at]) }
}

proof fn rounding_follows_rules(
  lots: [Lot],
  all: [Group],
  due: [Quota],
  each: [Shares],
  shares: [Shares],
  exact: [Quota?],
) {
  require groups.is_grouping(lots, all),
    rounding.is_rounding(all, due, each),
    are_handed_out(lots, all, each, shares)
  require exact.size == lots.size, is_spread(all, due, exact)
  claim rules.follows_rules(
    lots,
    shares,
    lots.sum(lot => lot.registered_shares() else 0) + rounding.handed_out(all, each),
  )
  claim rules.stays_near(lots, shares, exact, none)

  shares_add_up(lots, all, each, shares)
  prove every i in 0..lots.size {
    every j in 0..lots.size {
      if lots[i].is_new() and lots[j].is_unit() {
        (lots[i].area != lots[j].area or not lots[j].is_new() or shares[i] == shares[j])
          and (lots[i].phase != lots[j].phase
            or lots[i].area <= lots[j].area
            or shares[i] >= shares[j])
          and (lots[i].phase != lots[j].phase
            or lots[i].area >= lots[j].area
            or shares[i] <= shares[j])
      }
    }
  } by {
    pair_is_fair(lots, all, due, each, shares, i, j)
  }
}
