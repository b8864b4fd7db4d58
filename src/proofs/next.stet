// Why the next file is never refused: the last schedule still follows its rules, and there's
// nothing left to round but the reserves.
part of schedule

// These shares follow the rules, and every new unit has a promise.
spec fn is_settled(lots: [Lot], shares: [Shares], total: Int) -> Bool {
  rules.follows_rules(lots, shares, total)
    and rules.covers_rows(lots, shares)
    and every lot in lots { not lot.is_new() or lot.promise() is not none }
}

proof fn next_is_settled(schedule: Schedule, next: [Lot]) {
  require is_next(schedule, next)
  claim is_settled(next, schedule.shares, schedule.total)
}

// `Development.rounding` never refuses such a total.
spec fn Development.allows(self, total: Int) -> Bool {
  total == @least_total() or (@has_reserve and total >= @least_total())
}

proof fn settled_total_is_allowed(development: Development, shares: [Shares], total: Int) {
  require is_settled(development.lots, shares, total)
  claim development.allows(total)

  (lots, all) = (development.lots, development.groups)
  each = all.map(group => shares.get(group.members.first() else 0) else 1)
  prove every at, group in all {
    each[at] >= group.least and (development.has_reserve or each[at] == group.least)
  }

  prove are_handed_out(lots, all, each, shares)
  shares_add_up(lots, all, each, shares)
  rounding.handed_out_is_within_limits(all, each)
}
