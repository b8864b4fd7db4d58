// Works out each group's exact share, before any rounding.
import ./groups { Group }
import ./lots { Shares }

// What each member of a group is due: `whole + remainder / denominator`.
// The quotas of one division all have the same denominator.
pub data Quota { whole: Shares, remainder: i128, denominator: i128 }
  where 0 <= remainder < denominator

pub spec fn Quota.numerator(self) -> Int { @whole * @denominator + @remainder }

pub fn least_pool(groups: [Group]) -> i128 {
  groups.sum(group => i128(group.least) * group.members.size)
}

pub fn most_pool(groups: [Group]) -> i128 {
  groups.sum(group => i128(group.most) * group.members.size)
}

// Divides the pool in proportion to area. A group that would fall outside its limits is pinned to
// the nearer one, and the others divide what's left (Bitran and Hax's method).
pub fn divide(groups: [Group], pool: Int) -> List<Quota> {
  require least_pool(groups) <= pool <= most_pool(groups)

  var pins: List<Shares?> = List.filled(groups.size, none)
  loop {
    rate = unpinned_rate(groups, pins, pool)
    if pin_outliers(groups, edit pins, rate) { continue }
    return List.filled_by(groups.size, i => rate.quota(groups[i], pins[i]))
  }
}

// So many shares for so much area.
type Rate { shares: Int, area: i128 } where area > 0

fn unpinned_rate(groups: [Group], pins: [Shares?], pool: Int) -> Rate {
  var shares = pool, area: i128 = 0
  for i, group in groups {
    match pins[i] {
      some(pin) => shares -= pin * group.members.size
      none => area += i128(group.area.units) * group.members.size
    }
  }

  // Once every group is pinned, any denominator will do.
  Rate { shares, area: if area == 0 { 1 } else { area } }
}

// Returns one member's exact share, times `@area`.
fn Rate.due(self, group: Group) -> i128 { i128(@shares) * group.area.units }

fn Rate.quota(self, group: Group, pin: Shares?) -> Quota {
  if pin is some(whole) { return Quota { whole, remainder: 0, denominator: @area } }
  due = @due(group)
  Quota { whole: Int(due / @area), remainder: due % @area, denominator: @area }
}

// Pins the groups that are under their limits or those that are over, whichever are out by more.
// The others may come back inside as the rate changes. Returns whether it pinned any.
fn pin_outliers(groups: [Group], edit pins: [Shares?], rate: Rate) -> Bool {
  var shortfall: i128 = 0, excess: i128 = 0
  for i, group in groups {
    if pins[i] is not none { continue }
    shortfall += rate.shortfall(group) * group.members.size
    excess += rate.excess(group) * group.members.size
  }

  for i, group in groups {
    if pins[i] is not none { continue }
    if shortfall >= excess and rate.shortfall(group) > 0 { pins[i] = group.least }
    if shortfall < excess and rate.excess(group) > 0 { pins[i] = group.most }
  }

  shortfall > 0 or excess > 0
}

fn Rate.shortfall(self, group: Group) -> i128 { max(@area * group.least - @due(group), 0) }
fn Rate.excess(self, group: Group) -> i128 { max(@due(group) - @area * group.most, 0) }
