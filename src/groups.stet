// Gathers the lots that are rounded together, and finds what the registered units allow them.
import ./lots { Lot, Shares, WeightedArea, max_shares }

// Identical new units, or one unbuilt lot. `area`, `least` and `most` are for each member.
pub data Group {
  members: List<Size>,  // positions among the lots
  phases: List<Size>,   // a number for each phase whose units it has to stay in order with
  area: WeightedArea,
  least: Shares,
  most: Shares,
}

// No total can help this unit: smaller units have more shares than larger ones.
pub data Conflict { lot: Lot, least: Shares, most: Shares }

// Returns the groups of new units from the largest area to the smallest, and then the unbuilt lots.
pub fn gather(lots: [Lot]) -> List<Group> {
  tiers = tiers_by_area(lots)
  ceilings = inherited_limits(lots, tiers, max_shares, (a, b) => min(a, b))
  floors = inherited_limits(lots, tiers.reversed(), 1, (a, b) => max(a, b)).reversed()

  var groups = List<Group>(), phase_numbers = Map<Text, Size>()
  for at, tier in tiers {
    members = tier.filter(i => lots[i].is_new())
    first = members.first() else continue
    (least, most) = (floors[at], ceilings[at])
    if least > most { fail Conflict { lot: lots[first], least, most } }

    var phases = Set<Size>()
    for i in members {
      phases.add(phase_numbers.get_or_insert(lots[i].phase, phase_numbers.size))
    }

    groups.push(Group { members, phases: phases.keys(), area: lots[first].area, least, most })
  }

  groups + reserves(lots)
}

// These are sorted, so that the order of the file's rows never decides a tie.
fn reserves(lots: [Lot]) -> List<Group> {
  var groups = List<Group>()
  for i, lot in lots {
    :unbuilt(least) = lot.status else continue
    groups.push(Group { members: [i], phases: [], area: lot.area, least, most: max_shares })
  }

  groups.sorted_by(group => lots[group.members[0]].phase[..])
}

// Returns the positions of the built lots of each area, largest area first.
fn tiers_by_area(lots: [Lot]) -> List<List<Size>> {
  var tiers = Map<WeightedArea, List<Size>>()
  for i, lot in lots {
    if lot.is_built() { tiers.get_or_insert(lot.area, []).push(i) }
  }

  tiers.values().sorted_by(tier => -lots[tier[0]].area.units)
}

// Returns, for the new units of each tier, the tightest limit that the earlier tiers put on them.
// New units pass their limit on, which carries it to the other phases that they have twins in.
fn inherited_limits(
  lots: [Lot],
  tiers: [List<Size>],
  loosest: Shares,
  tighter: fn(Shares, Shares) -> Shares,
) -> List<Shares> {
  var by_phase = Map<Text, Shares>(), limits = List<Shares>()
  for tier in tiers {
    var limit: Shares = loosest
    for i in tier {
      if lots[i].is_new() {
        limit = tighter(limit, by_phase.get(lots[i].phase) else loosest)
      }
    }

    limits.push(limit)
    for i in tier {
      edit so_far = by_phase.get_or_insert(lots[i].phase, loosest)
      so_far = tighter(so_far, lots[i].registered_shares() else limit)
    }
  }

  limits
}
