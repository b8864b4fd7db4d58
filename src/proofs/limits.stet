// Why the limits are no tighter than the rules make them, so that a conflict is a real one.
part of groups

// Any shares that follow the rules keep this lot within the limit.
spec fn is_forced(lots: [Lot], bound: Bound, i: Int, limit: Int) -> Bool {
  every shares: List<Shares> {
    if rules.is_fair(lots, shares) and 0 <= i < lots.size { bound.is_within(shares[i], limit) }
  }
}

spec fn binds(lots: [Lot], bound: Bound, tier: [Size], limit: Shares) -> Bool {
  every i in tier {
    if i < lots.size and lots[i].is_new() { is_forced(lots, bound, i, limit) }
  }
}

spec fn phases_bind(lots: [Lot], bound: Bound, tier: [Size], by_phase: Map<Text, Shares>) -> Bool {
  every i in tier {
    if i < lots.size and lots[i].is_new() {
      is_forced(lots, bound, i, bound.of(by_phase, lots[i].phase))
    }
  }
}

// Floors are passed up to larger areas, and ceilings down to smaller ones.
spec fn passes_to(lots: [Lot], bound: Bound, tier: [Size], heirs: [Size]) -> Bool {
  if bound is :floor {
    area_of(lots, tier) < area_of(lots, heirs)
  } else {
    area_of(lots, tier) > area_of(lots, heirs)
  }
}

spec fn are_in_order(lots: [Lot], bound: Bound, tiers: [List<Size>]) -> Bool {
  (every tier in tiers { is_tier(lots, tier) }) and every later in 0..tiers.size {
    every at in 0..later { passes_to(lots, bound, tiers[at], tiers[later]) }
  }
}

// The limit is none at all, or else that of some new unit's phase or promise.
spec fn has_source(
  lots: [Lot],
  bound: Bound,
  tier: [Size],
  by_phase: Map<Text, Shares>,
  limit: Shares,
) -> Bool {
  limit == bound.loosest or any i in tier {
    i < lots.size
      and lots[i].is_new()
      and (limit == bound.of(by_phase, lots[i].phase) or lots[i].promise() == limit)
  }
}

// Each phase's limit is as it was, or else comes from one of its units in this tier.
spec fn is_all_from(
  lots: [Lot],
  bound: Bound,
  tier: [Size],
  limit: Shares,
  before: Map<Text, Shares>,
  after: Map<Text, Shares>,
) -> Bool {
  every phase: Text {
    bound.of(after, phase) == bound.of(before, phase) or any i in tier {
      i < lots.size
        and lots[i].phase == phase
        and bound.of(after, phase) == (lots[i].registered_shares() else limit)
    }
  }
}

proof fn tightest_binds(
  lots: [Lot],
  bound: Bound,
  tier: [Size],
  by_phase: Map<Text, Shares>,
  limit: Shares,
) {
  require is_tier(lots, tier),
    phases_bind(lots, bound, tier, by_phase),
    has_source(lots, bound, tier, by_phase, limit)
  claim binds(lots, bound, tier, limit)
}

proof fn passed_on_binds(
  lots: [Lot],
  bound: Bound,
  tier: [Size],
  limit: Shares,
  before: Map<Text, Shares>,
  after: Map<Text, Shares>,
  heirs: [Size],
) {
  require is_tier(lots, tier), is_tier(lots, heirs), passes_to(lots, bound, tier, heirs)
  require binds(lots, bound, tier, limit), phases_bind(lots, bound, heirs, before)
  require is_all_from(lots, bound, tier, limit, before, after)
  claim phases_bind(lots, bound, heirs, after)
}

proof fn crossed_limits_are_hopeless(lots: [Lot], tier: [Size], least: Shares, most: Shares) {
  require binds(lots, :floor, tier, least), binds(lots, :ceiling, tier, most), least > most
  require any i in tier { i < lots.size and lots[i].is_new() }
  claim is_hopeless(lots)
}
