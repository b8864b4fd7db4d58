// What it means to group the lots, for the claims here and in the modules that use the groups.
part of groups

// Every lot that isn't registered is in exactly one group, and the groups are in order.
pub spec fn is_grouping(lots: [Lot], groups: [Group]) -> Bool {
  (every group in groups { is_group(lots, group) })
    and (every i, lot in lots {
      lot.status is :registered(_) or any group in groups { group.members.has(i) }
    })
    and (every later in 0..groups.size {
      every at in 0..later { comes_before(lots, groups[at], groups[later]) }
    })
    and member_count(groups) <= lots.size
}

pub spec fn member_count(groups: [Group]) -> Int { groups.sum(group => group.members.size) }

pub spec fn is_group(lots: [Lot], group: Group) -> Bool {
  group.members.size > 0
    and are_positions(lots, group.members)
    and group.least <= group.most
    and (every i in group.members { lots[i].area == group.area })
    and (is_twins(lots, group) or is_reserve(lots, group))
}

pub spec fn are_positions(lots: [Lot], positions: [Size]) -> Bool {
  (every i in positions { i < lots.size }) and every later in 0..positions.size {
    every at in 0..later { positions[at] < positions[later] }
  }
}

// It has all the new units of its area. Its limits hold them to their promises, and keep them in
// order with the registered ones.
pub spec fn is_twins(lots: [Lot], group: Group) -> Bool {
  (every i, lot in lots {
    group.members.has(i) == (lot.is_new() and lot.area == group.area)
  })
    and every i in group.members {
      i < lots.size
        and (if lots[i].promise() is some(promise) { group.most <= promise <= group.least })
        and every other in lots { allows(other, lots[i].phase, group) }
    }
}

pub spec fn allows(lot: Lot, phase: Text, group: Group) -> Bool {
  if lot.status is :registered(held) and lot.phase == phase {
    (lot.area <= group.area or group.most <= held)
      and (lot.area >= group.area or group.least >= held)
  }
}

pub spec fn is_reserve(lots: [Lot], group: Group) -> Bool {
  group.members.size == 1
    and lots.get(group.members[0]) is some(lot)
    and lot.status is :unbuilt(rows)
    and group.least == rows
    and group.most == max_shares
}

// They have no lot in common, and the earlier ranks above the later if their units share a phase.
pub spec fn comes_before(lots: [Lot], earlier: Group, later: Group) -> Bool {
  every i in earlier.members {
    every j in later.members {
      i != j
        and i < lots.size
        and j < lots.size
        and if lots[i].is_new() and lots[j].is_new() {
          earlier.area > later.area
            and (lots[i].phase != lots[j].phase or ranks_above(earlier, later))
        }
    }
  }
}

pub spec fn ranks_above(a: Group, b: Group) -> Bool {
  a.area > b.area
    and a.least >= b.least
    and a.most >= b.most
    and any phase in a.phases { b.phases.has(phase) }
}

// No shares follow the rules, whatever their total.
pub spec fn is_hopeless(lots: [Lot]) -> Bool {
  every shares: List<Shares> { not rules.is_fair(lots, shares) }
}
