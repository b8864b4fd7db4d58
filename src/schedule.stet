// Divides a total among a development's lots.
part nearby, proofs/schedule, proofs/next

import ./groups { Group }
import ./lots { Lot, Shares, max_lots, max_shares }
import ./quotas { Quota }
import ./reserves
import ./rounding { Rounding }
import ./rules { Rule }

// `shares[i]` is what `lots[i]` gets. Its exact share is `quotas[i]`, unless it's registered.
pub type Schedule {
  pub readonly total: Shares,
  pub readonly lots: List<Lot>,
  pub readonly shares: List<Shares>,
  pub readonly quotas: List<Quota?>,
  pub readonly balanced_by: Size?,  // the unit that took the shares that no rounding placed
}
  claim @lots.size <= max_lots
  claim rules.follows_rules(@lots, @shares, @total)
  claim rules.stays_near(@lots, @shares, @quotas, @balanced_by)
  claim rules.covers_rows(@lots, @shares)

// The two harms of an unfair division: an owner has no say, or holds more than there is.
pub proof fn everyone_owns_a_part(schedule: Schedule) {
  claim every i in 0..schedule.lots.size { 0 < schedule.shares[i] <= schedule.total }
}

// `next` has the lots of the schedule's next file, with any of its planned units changed to new.
pub spec fn is_next(schedule: Schedule, next: [Lot]) -> Bool {
  next.size == schedule.lots.size and every i, lot in schedule.lots {
    carried = lot.status.carried_forward(schedule.shares[i])
    next[i].phase == lot.phase
      and next[i].area == lot.area
      and (next[i].status == carried
        or (carried is :planned(promise) and next[i].status == :new(promise)))
  }
}

// They're never refused for the same total, and every unit keeps its shares.
pub proof fn next_keeps_shares(schedule: Schedule, next: List<Lot>) {
  require is_next(schedule, next), next.size <= max_lots
  claim Development.new(next) returns development
    and development.divide(schedule.total) returns later
    and every i, lot in schedule.lots {
      lot.status is :unbuilt(_) or later.shares[i] == schedule.shares[i]
    }

  next_is_settled(schedule, next)
  prove every development: Development {
    if development.lots == next { development.allows(schedule.total) }
  } by {
    settled_total_is_allowed(development, schedule.shares, schedule.total)
  }
}

pub type Development {
  pub readonly lots: List<Lot>,
  groups: List<Group>,
  pub readonly registered: i128,
  has_reserve: Bool,
}
  claim @lots.size <= max_lots and groups.is_grouping(@lots, @groups) and quotas.are_valid(@groups)
  claim @registered == @lots.sum(lot => lot.registered_shares() else 0)
  claim @has_reserve == @lots.any(lot => not lot.is_unit())

pub fn Development.new(take lots: List<Lot>) -> Development {
  proved require lots.size <= max_lots
  claim never panics
  claim if succeeds { result.lots == old lots }

  // It says that no total works only if that's so.
  claim if fails { groups.is_hopeless(old lots) }

  registered = lots.sum(lot => i128(lot.registered_shares() else 0))
  has_reserve = lots.any(lot => not lot.is_unit())
  Development { groups: groups.gather(lots), lots, registered, has_reserve }
}

// Why a total can't be divided.
pub type Refusal =
  | no_rounding                // none hits it, and no unit was tried with the rest
  | cannot_balance(Lot, Rule)  // the unit would break this rule by taking the rest

// `balancing` is a position among the lots. Fails if no rounding hits the total, and neither a
// reserve nor that unit can take the rest.
pub fn Development.divide(self, total: Shares, balancing: Size? = none) -> Schedule {
  proved require if balancing is some(unit) { unit < @lots.size }
  claim never panics except ["deep recursion"]
  claim terminates
  claim if succeeds { result.lots == @lots and result.total == total }
  claim if succeeds { @are_exact_shares(result.quotas, total) }
  claim (succeeds and result.balanced_by is none) == @can_divide(total)
  claim if succeeds and result.balanced_by is some(unit) { balancing == unit and not @has_reserve }

  // Within the limits, a total is never refused for a unit that no rule holds back.
  claim if balancing is some(unit) and is_free(@lots, unit) and @is_within_limits(total) {
    succeeds
  }

  chosen = @rounding(total) else {
    unit = balancing else fail Refusal.no_rounding
    return @balance(total, unit)
  }

  (shares, exact) = @hand_out(chosen)

  // These checks are proved to pass. They stay, as a second defense.
  if not rules.check(@lots, shares, total) { panic("a rounding follows the rules") }
  if not rules.check_near(@lots, shares, exact) { panic("a rounding stays near the exact shares") }
  Schedule { total, lots: @lots, shares, quotas: exact, balanced_by: none }
}

// It's new, with no promise and no new twin, and nothing in its phase is larger.
spec fn is_free(lots: [Lot], unit: Size) -> Bool {
  lots.get(unit) is some(lot)
    and lot.status is :new(none) | :planned(none)
    and every i, other in lots {
      (i == unit or not other.is_new() or other.area != lot.area)
        and (other.phase != lot.phase or other.area <= lot.area)
    }
}

// A total that works without a balancing unit gets the same schedule with one.
pub proof fn balancing_is_a_last_resort(development: Development, total: Shares, unit: Size) {
  require unit < development.lots.size
  claim if development.divide(total) returns usual {
    usual.balanced_by is none and development.divide(total, unit) returns named and named == usual
  }
}

// Gives the unit what the closest rounding leaves. Fails if that would break a rule.
fn Development.balance(self, total: Shares, unit: Size) -> Schedule {
  proved require unit < @lots.size
  claim never panics except ["deep recursion"]
  claim terminates
  claim if succeeds {
    result.lots == @lots
      and result.total == total
      and result.balanced_by == unit
      and @are_exact_shares(result.quotas, total)
  }

  closest = @closest_rounding(total) else fail Refusal.no_rounding
  var (shares, exact) = @round_lots(closest)
  shares[unit] += closest.leftover
  if rules.first_broken(@lots, shares) is some(rule) {
    fail Refusal.cannot_balance(@lots[unit], rule)
  }

  if not rules.check_total(shares, total) { panic("the unit takes all that's left") }
  if not rules.check_near(@lots, shares, exact, unit) { panic("the others are only rounded") }
  Schedule { total, lots: @lots, shares, quotas: exact, balanced_by: unit }
}

// Each lot has its group's quota, and those divide what the registered units leave.
spec fn Development.are_exact_shares(self, exact: [Quota?], total: Int) -> Bool {
  any due: List<Quota> {
    quotas.are_exact(@groups, total - @registered, due) and every at, group in @groups {
      every i in group.members { exact.get(i) is some(quota) and quota == due[at] }
    }
  }
}

// Shares may be left over only if there's an unbuilt phase to keep them for.
fn Development.rounding(self, total: Shares) -> Rounding? {
  claim never panics
  claim terminates
  claim if result is some(chosen) { @can_use(chosen) and chosen.pool == total - @registered }

  // With an unbuilt phase, any total will do that leaves each lot its least.
  claim if @has_reserve and total >= @least_total() { result is not none }
  claim if total == @least_total() { result is not none }
  claim if result is not none { @least_total() <= total <= @most_total() }
  claim result is none or @has_reserve or rounding.can_use_up(@groups, total - @registered)

  closest = try @closest_rounding(total)
  proof rounding.leftover_is_above_least(closest)
  if closest.leftover > 0 and not @has_reserve { return none }
  proof rounding.no_leftover_uses_up(closest)
  closest
}

fn Development.can_divide(self, total: Shares) -> Bool { @rounding(total) is not none }

fn Development.closest_rounding(self, total: Shares) -> Rounding? {
  if total < @registered { none } else { Rounding.of(@groups, Int(total - @registered)) }
}

spec fn Development.can_use(self, chosen: Rounding) -> Bool {
  chosen.groups == @groups
    and @registered + chosen.pool <= max_shares
    and (@has_reserve or chosen.leftover == 0)
}

fn Development.hand_out(self, chosen: Rounding) -> (List<Shares>, List<Quota?>) {
  proved require @can_use(chosen)
  claim never panics except ["deep recursion"]
  claim rules.follows_rules(@lots, result.0, @registered + chosen.pool)
  claim rules.stays_near(@lots, result.0, result.1, none)
  claim rules.covers_rows(@lots, result.0)
  claim is_spread(@groups, chosen.quotas, result.1)

  var (shares, exact) = @round_lots(chosen)
  reserves.add_unplaced(@lots, edit shares, chosen.leftover)
  (shares, exact)
}

// Returns each lot's shares and exact share, before anyone gets what's left over.
fn Development.round_lots(self, chosen: Rounding) -> (List<Shares>, List<Quota?>) {
  proved require chosen.groups == @groups
  claim never panics except ["deep recursion"]
  claim rules.follows_rules(@lots, result.0, @registered + chosen.pool - chosen.leftover)
  claim rules.stays_near(@lots, result.0, result.1, none)
  claim rules.covers_rows(@lots, result.0)
  claim is_spread(@groups, chosen.quotas, result.1)

  each = chosen.shares()
  shares = shares_of_lots(@lots, @groups, each)
  exact = spread(@lots, @groups, chosen.quotas)
  proof rounding_follows_rules(@lots, @groups, chosen.quotas, each, shares, exact)
  (shares, exact)
}

// Returns, for each lot, its group's value.
fn spread<T: Copy>(lots: [Lot], all: [Group], values: [T]) -> List<T?> {
  proved require groups.is_grouping(lots, all) and values.size == all.size
  claim never panics
  claim result.size == lots.size and is_spread(all, values, result)

  var by_lot: List<T?> = List.filled(lots.size, none)
  for at, group in all {
    for i in group.members { by_lot[i] = values[at] }
  }

  by_lot
}

fn shares_of_lots(lots: [Lot], all: [Group], each: [Shares]) -> List<Shares> {
  proved require groups.is_grouping(lots, all) and each.size == all.size
  claim never panics
  claim are_handed_out(lots, all, each, result)

  given = spread(lots, all, each)
  List.filled_by(lots.size, i => {
    lots[i].registered_shares() else given[i] else panic("a lot is registered or in a group")
  })
}

// Whether there are too many roundings for `divide` to try them all.
pub fn Development.skips_roundings(self, total: Shares) -> Bool {
  claim never panics

  @closest_rounding(total)?.is_exhaustive == false
}

// Beyond the limits there's no rounding at all, so a balancing unit can't help.
spec fn Development.is_within_limits(self, total: Shares) -> Bool {
  @least_total() <= total <= @most_total()
}

pub fn Development.least_total(self) -> i128 { @registered + quotas.least_pool(@groups) }
pub fn Development.most_total(self) -> i128 { @registered + quotas.most_pool(@groups) }
