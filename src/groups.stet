// Gathers the lots that are rounded together, and finds the limits on their shares.
part specs/groups, proofs/groups, proofs/limits

import ./lots { Lot, Shares, WeightedArea, max_shares }
import ./reserves
import ./rules

// Identical new units, or one unbuilt lot. `area`, `least` and `most` are for each member.
pub data Group {
  members: List<Size>,  // positions among the lots
  phases: List<Size>,   // a number for each phase whose units it has to stay in order with
  area: WeightedArea,
  least: Shares,
  most: Shares,
}

// A reserve isn't ranked in any phase, and a unit always is.
pub fn Group.is_unbuilt(self) -> Bool { @phases.is_empty() }

// Why no total can work.
pub type Conflict =
  | unequal_promises(Promise, Promise)                           // to identical units
  | promise_out_of_order(Promise, neighbor: Lot, limit: Shares)  // which the neighbor puts on it
  | no_room(Lot, least: Shares, most: Shares)                    // between registered units

pub data Promise { lot: Lot, shares: Shares }

// Returns the groups of new units from the largest area to the smallest, and then the unbuilt lots.
pub fn gather(lots: [Lot]) -> List<Group> {
  claim if succeeds { is_grouping(lots, result) }
  claim if fails { is_hopeless(lots) }

  groups_of_twins(lots) + groups_of_reserves(lots)
}

fn groups_of_twins(lots: [Lot]) -> List<Group> {
  claim if succeeds {
    every group in result { is_group(lots, group) and is_twins(lots, group) }
  }

  claim if succeeds {
    every i, lot in lots {
      not lot.is_new() or any group in result { group.members.has(i) }
    }
  }

  claim if succeeds {
    every later in 0..result.size {
      every at in 0..later { comes_before(lots, result[at], result[later]) }
    }
  }

  claim if succeeds { member_count(result) <= lots.count(lot => lot.is_unit()) }
  claim if fails { is_hopeless(lots) }

  tiers = tiers_by_area(lots)
  ceilings = inherited_limits(lots, tiers, :ceiling)
  floors = inherited_limits(lots, tiers.reversed(), :floor).reversed()
  prove every at, tier in tiers {
    if floors[at] > ceilings[at] and any i in tier { lots[i].is_new() } { is_hopeless(lots) }
  } by {
    crossed_limits_are_hopeless(lots, tier, floors[at], ceilings[at])
  }

  refuse_conflicting_promises(lots, tiers, floors, ceilings)

  var groups = List<Group>(), phase_numbers = Map<Text, Size>()
  spec var sources = range_list(0, 0)  // the tier that each group came from
  for at, tier in tiers {
    invariant sources.size == groups.size
    invariant every k, source in sources {
      0 <= source < at
        and is_group_of(lots, tiers[source], floors[source], ceilings[source], groups[k])
    }

    invariant every later in 0..sources.size {
      every k in 0..later { sources[k] < sources[later] }
    }

    invariant every group in groups {
      is_numbered(lots, group.members, group.phases, phase_numbers)
    }

    invariant every done in tiers[..at] {
      every i in done {
        not lots[i].is_new() or any group in groups { group.members.has(i) }
      }
    }

    invariant member_count(groups) <= tiers[..at].sum(done => done.size)

    members = new_members(lots, tier)
    first = members.first() else continue
    (least, most) = (floors[at], ceilings[at])
    if least > most { fail Conflict.no_room(lots[first], least, most) }

    phases = number_phases(lots, members, edit phase_numbers)
    groups.push(Group { members, phases, area: lots[first].area, least, most })
    spec sources = sources + [at]
  }

  prove every k, group in groups { is_group(lots, group) and is_twins(lots, group) } by {
    tier_makes_group(lots, tiers, floors, ceilings, sources[k], group)
  }

  prove every later in 0..groups.size {
    every at in 0..later { comes_before(lots, groups[at], groups[later]) }
  } by {
    tiers_keep_order(
      lots,
      tiers,
      floors,
      ceilings,
      phase_numbers,
      sources[at],
      groups[at],
      sources[later],
      groups[later],
    )
  }

  groups
}

// Fails if a promise has a part in any conflict, so that the registered units aren't blamed for it.
// Limits are passed both up and down, so such a conflict shows in the promise's own tier.
fn refuse_conflicting_promises(
  lots: [Lot],
  tiers: [List<Size>],
  floors: [Shares],
  ceilings: [Shares],
) {
  proved require are_tiers(lots, tiers) and are_limits(lots, tiers, floors, ceilings)
  claim if fails {
    any at, tier in tiers {
      floors[at] > ceilings[at] and any i in tier { lots[i].is_new() }
    }
  }

  for tier in tiers {
    promises = promises_in(lots, tier)
    if promises.first_where(it => it.shares != promises[0].shares) is some(other) {
      fail Conflict.unequal_promises(promises[0], other)
    }
  }

  // A promise that's outside its tier's limits has a neighbor in some phase that put them there.
  for at, tier in tiers {
    if floors[at] <= ceilings[at] { continue }
    promises = promises_in(lots, tier)
    first = promises.first() else continue
    phases = Set.of(tier.filter(i => lots[i].is_new()).map(i => copy lots[i].phase))
    for other, neighbors in tiers {
      if other == at { continue }
      (bound, passed_on) = if other < at {
        (Bound.ceiling, ceilings[other])
      } else {
        (Bound.floor, floors[other])
      }

      for i in neighbors {
        limit = lots[i].registered_shares() else passed_on
        if bound.tighter(first.shares, limit) != first.shares and phases.has(lots[i].phase) {
          closest = promises.first_where(it => it.lot.phase == lots[i].phase) else first
          fail Conflict.promise_out_of_order(closest, lots[i], limit)
        }
      }
    }
  }
}

fn promises_in(lots: [Lot], tier: [Size]) -> List<Promise> {
  proved require every i in tier { i < lots.size }
  claim every found in result {
    any i in tier { lots[i].promise() == found.shares }
  }

  tier.filter_map(i => lots[i].promise().map(shares => Promise { lot: lots[i], shares }))
}

fn new_members(lots: [Lot], tier: [Size]) -> List<Size> {
  proved require are_positions(lots, tier)
  claim are_positions(lots, result) and result.size <= tier.size
  claim every i, lot in lots { result.has(i) == (tier.has(i) and lot.is_new()) }

  tier.filter(i => lots[i].is_new())
}

// Returns the number of each phase that the members are in.
fn number_phases(lots: [Lot], members: [Size], edit numbers: Map<Text, Size>) -> List<Size> {
  claim is_numbered(lots, members, result, numbers)
  claim every phase, number in old numbers { numbers.get(phase) == number }

  var phases = Set<Size>()
  for at, i in members {
    invariant every done in members[..at] {
      done < lots.size and numbers.get(lots[done].phase) is some(number) and phases.has(number)
    }

    phases.add(numbers.get_or_insert(lots[i].phase, numbers.size))
  }

  phases.keys()
}

fn groups_of_reserves(lots: [Lot]) -> List<Group> {
  claim every group in result { is_group(lots, group) and is_reserve(lots, group) }
  claim every i, lot in lots {
    lot.is_unit() or any group in result { group.members.has(i) }
  }

  claim every later in 0..result.size {
    every at in 0..later { result[at].members != result[later].members }
  }

  claim member_count(result) == lots.count(lot => not lot.is_unit())

  reserves.positions(lots).map(i => {
    :unbuilt(rows) = lots[i].status else panic("a reserve is unbuilt")
    Group { members: [i], phases: [], area: lots[i].area, least: rows, most: max_shares }
  })
}

// Returns the positions of the units of each area, largest area first.
fn tiers_by_area(lots: [Lot]) -> List<List<Size>> {
  claim are_tiers(lots, result)
  claim result.sum(tier => tier.size) == lots.count(lot => lot.is_unit())

  var tiers = Map<WeightedArea, List<Size>>()
  for i, lot in lots {
    invariant every area, tier in tiers {
      tier.size > 0
        and are_positions(lots[..i], tier)
        and every j in tier { lots[j].is_unit() and lots[j].area == area }
    }

    invariant every j in 0..i {
      if lots[j].is_unit() { tiers.get(lots[j].area) is some(tier) and tier.has(j) }
    }

    invariant tiers.values().sum(tier => tier.size) == lots[..i].count(done => done.is_unit())

    if lot.is_unit() { tiers.get_or_insert(lot.area, []).push(i) }
  }

  unsorted = tiers.values()
  prove every tier in unsorted { is_tier(lots, tier) }

  unsorted.sorted_by(tier => -lots[tier[0]].area.units)
}

table Bound | loosest: Shares {
  floor     | 1
  ceiling   | max_shares
}

fn Bound.tighter(self, a: Shares, b: Shares) -> Shares {
  if self is :floor { max(a, b) } else { min(a, b) }
}

// Returns, for the new units of each tier, the tightest limit that the earlier tiers put on them.
// A promise in the tier itself is both a floor and a ceiling.
// New units pass their limit on, which carries it to the other phases that they have twins in.
fn inherited_limits(lots: [Lot], tiers: [List<Size>], bound: Bound) -> List<Shares> {
  proved require are_in_order(lots, bound, tiers)
  claim result.size == tiers.size
  claim every at, tier in tiers { binds(lots, bound, tier, result[at]) }
  claim every at, tier in tiers { heeds_promises(lots, bound, tier, result[at]) }
  claim every later in 0..tiers.size {
    every at in 0..later {
      inherits(lots, bound, tiers[at], result[at], tiers[later], result[later])
    }
  }

  var by_phase = Map<Text, Shares>(), limits = List<Shares>()
  for done, tier in tiers {
    invariant every at in 0..done { is_passed_on(lots, bound, tiers[at], limits[at], by_phase) }
    invariant every later in 0..done {
      every at in 0..later {
        inherits(lots, bound, tiers[at], limits[at], tiers[later], limits[later])
      }
    }

    // No limit is tighter than the rules make it.
    invariant every at in 0..done { binds(lots, bound, tiers[at], limits[at]) }

    // Nor is any that's waiting for a later tier.
    invariant every later in done..tiers.size { phases_bind(lots, bound, tiers[later], by_phase) }

    limit = tightest_limit(lots, tier, bound, by_phase)
    proof tightest_binds(lots, bound, tier, by_phase, limit)
    limits.push(limit)
    spec before = by_phase
    pass_on(lots, tier, bound, limit, edit by_phase)
    prove every later in done + 1..tiers.size {
      phases_bind(lots, bound, tiers[later], by_phase)
    } by {
      passed_on_binds(lots, bound, tier, limit, before, by_phase, tiers[later])
    }
  }

  limits
}

fn tightest_limit(lots: [Lot], tier: [Size], bound: Bound, by_phase: Map<Text, Shares>) -> Shares {
  proved require every i in tier { i < lots.size }
  claim heeds_promises(lots, bound, tier, result)
  claim has_source(lots, bound, tier, by_phase, result)
  claim every i in tier {
    if lots[i].is_new() { bound.is_within(result, bound.of(by_phase, lots[i].phase)) }
  }

  var limit: Shares = bound.loosest
  for i in tier {
    if lots[i].is_new() {
      limit = bound.tighter(limit, by_phase.get(lots[i].phase) else bound.loosest)
      limit = bound.tighter(limit, lots[i].promise() else bound.loosest)
    }
  }

  limit
}

fn pass_on(
  lots: [Lot],
  tier: [Size],
  bound: Bound,
  limit: Shares,
  edit by_phase: Map<Text, Shares>,
) {
  proved require every i in tier { i < lots.size }
  claim is_passed_on(lots, bound, tier, limit, by_phase)
  claim is_all_from(lots, bound, tier, limit, old by_phase, by_phase)
  claim every phase: Text {
    bound.is_within(bound.of(by_phase, phase), bound.of(old by_phase, phase))
  }

  for at, i in tier {
    invariant is_passed_on(lots, bound, tier[..at], limit, by_phase)
    invariant is_all_from(lots, bound, tier[..at], limit, old by_phase, by_phase)
    invariant every phase: Text {
      bound.is_within(bound.of(by_phase, phase), bound.of(old by_phase, phase))
    }

    edit so_far = by_phase.get_or_insert(lots[i].phase, bound.loosest)
    so_far = bound.tighter(so_far, lots[i].registered_shares() else limit)
  }
}
