// Why the tiers and their limits make a grouping.
part of groups

spec fn area_of(lots: [Lot], tier: [Size]) -> Int {
  if tier.size > 0 and tier[0] < lots.size { lots[tier[0]].area.units } else { 0 }
}

// It has all the units of one area.
spec fn is_tier(lots: [Lot], tier: [Size]) -> Bool {
  tier.size > 0 and are_positions(lots, tier) and every i, lot in lots {
    tier.has(i) == (lot.is_unit() and lot.area.units == area_of(lots, tier))
  }
}

spec fn are_tiers(lots: [Lot], tiers: [List<Size>]) -> Bool {
  (every tier in tiers { is_tier(lots, tier) })
    and (every i, lot in lots {
      if lot.is_unit() {
        any tier in tiers { tier.has(i) }
      }
    })
    and every later in 0..tiers.size {
      every at in 0..later { area_of(lots, tiers[at]) > area_of(lots, tiers[later]) }
    }
}

spec fn Bound.is_within(self, limit: Int, other: Int) -> Bool {
  if self is :floor { limit >= other } else { limit <= other }
}

spec fn Bound.of(self, by_phase: Map<Text, Shares>, phase: Text) -> Int {
  by_phase.get(phase) else @loosest
}

spec fn is_passed_on(
  lots: [Lot],
  bound: Bound,
  tier: [Size],
  limit: Shares,
  by_phase: Map<Text, Shares>,
) -> Bool {
  every i in tier {
    i < lots.size
      and bound.is_within(bound.of(by_phase, lots[i].phase), lots[i].registered_shares() else limit)
  }
}

// The heirs' limit is as tight as that of each lot in the first tier that shares a phase with one.
spec fn inherits(
  lots: [Lot],
  bound: Bound,
  tier: [Size],
  limit: Shares,
  heirs: [Size],
  heirs_limit: Shares,
) -> Bool {
  every i in tier {
    every j in heirs {
      if i < lots.size and j < lots.size and lots[j].is_new() and lots[i].phase == lots[j].phase {
        bound.is_within(heirs_limit, lots[i].registered_shares() else limit)
      }
    }
  }
}

// The limit is as tight as each promise in the tier.
spec fn heeds_promises(lots: [Lot], bound: Bound, tier: [Size], limit: Shares) -> Bool {
  every i in tier {
    if i < lots.size and lots[i].promise() is some(promise) { bound.is_within(limit, promise) }
  }
}

spec fn are_limits(lots: [Lot], tiers: [List<Size>], floors: [Shares], ceilings: [Shares]) -> Bool {
  floors.size == tiers.size
    and ceilings.size == tiers.size
    and (every at, tier in tiers {
      heeds_promises(lots, :floor, tier, floors[at])
        and heeds_promises(lots, :ceiling, tier, ceilings[at])
    })
    and every later in 0..tiers.size {
      every at in 0..later {
        inherits(lots, :ceiling, tiers[at], ceilings[at], tiers[later], ceilings[later])
          and inherits(lots, :floor, tiers[later], floors[later], tiers[at], floors[at])
      }
    }
}

spec fn is_group_of(lots: [Lot], tier: [Size], least: Shares, most: Shares, group: Group) -> Bool {
  group.members.size > 0
    and are_positions(lots, group.members)
    and (every i, lot in lots { group.members.has(i) == (tier.has(i) and lot.is_new()) })
    and group.area.units == area_of(lots, tier)
    and group.least == least
    and group.most == most
    and least <= most
}

spec fn is_numbered(
  lots: [Lot],
  members: [Size],
  phases: [Size],
  numbers: Map<Text, Size>,
) -> Bool {
  every i in members {
    i < lots.size and numbers.get(lots[i].phase) is some(number) and phases.has(number)
  }
}

proof fn tier_makes_group(
  lots: [Lot],
  tiers: [List<Size>],
  floors: [Shares],
  ceilings: [Shares],
  at: Int,
  group: Group,
) {
  require are_tiers(lots, tiers), are_limits(lots, tiers, floors, ceilings), 0 <= at < tiers.size
  require is_group_of(lots, tiers[at], floors[at], ceilings[at], group)
  claim is_group(lots, group) and is_twins(lots, group)

  prove every i in group.members {
    every j, other in lots { allows(other, lots[i].phase, group) }
  } by {
    if tiers.find_where(tier => tier.has(j)) is some(found) {
      if found < at {
        prove inherits(lots, :ceiling, tiers[found], ceilings[found], tiers[at], ceilings[at])
      }

      if found > at {
        prove inherits(lots, :floor, tiers[found], floors[found], tiers[at], floors[at])
      }
    }
  }
}

proof fn tiers_keep_order(
  lots: [Lot],
  tiers: [List<Size>],
  floors: [Shares],
  ceilings: [Shares],
  numbers: Map<Text, Size>,
  at: Int,
  a: Group,
  later: Int,
  b: Group,
) {
  require are_tiers(lots, tiers),
    are_limits(lots, tiers, floors, ceilings),
    0 <= at < later < tiers.size
  require is_group_of(lots, tiers[at], floors[at], ceilings[at], a)
  require is_group_of(lots, tiers[later], floors[later], ceilings[later], b)
  require is_numbered(lots, a.members, a.phases, numbers),
    is_numbered(lots, b.members, b.phases, numbers)
  claim comes_before(lots, a, b)

  prove inherits(lots, :ceiling, tiers[at], a.most, tiers[later], b.most)
  prove inherits(lots, :floor, tiers[later], b.least, tiers[at], a.least)
}
