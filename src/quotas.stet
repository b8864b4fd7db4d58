// Works out each group's exact share, before any rounding.
part proofs/quotas

import ./groups { Group, member_count, ranks_above }
import ./lots { Shares, max_lots, max_shares }

// No development has more area than this, in units of a WeightedArea's last place.
pub const max_area: i128 = i128(max_lots) << 63

// What each member of a group is due: `whole + remainder / denominator`.
// The quotas of one division all have the same denominator.
pub data Quota { whole: Shares, remainder: i128, denominator: i128 }
  where 0 <= remainder < denominator <= max_area

pub spec fn Quota.numerator(self) -> Int { @whole * @denominator + @remainder }
pub spec fn Quota.rounded_up(self) -> Int { @whole + Int(@remainder > 0) }

// A number of shares that needn't be whole. Unlike a Quota, it may be less than one or more than
// any total.
pub data Fraction { numerator: i128, denominator: i128 }
  where 0 <= numerator and 0 < denominator <= max_area

pub fn Quota.fraction(self) -> Fraction {
  Fraction { numerator: @denominator * @whole + @remainder, denominator: @denominator }
}

// So many shares for so much area.
pub data Rate { shares: Int, area: i128 } where 0 <= shares <= max_shares and 0 < area <= max_area

// One member's exact share, times `@area`. It's in proportion to its area, or else at a limit.
pub spec fn Rate.exact_share(self, group: Group) -> Int {
  max(min(@shares * group.area.units, @area * group.most), @area * group.least)
}

// All the members' exact shares, times `@area`.
pub spec fn Rate.exact_total(self, groups: [Group]) -> Int {
  groups.sum(group => @exact_share(group) * group.members.size)
}

pub spec fn Rate.gives(self, group: Group, quota: Quota) -> Bool {
  quota.denominator == @area and quota.numerator() == @exact_share(group)
}

// The quotas all come from one rate, at which they add up to the pool.
pub spec fn are_exact(groups: [Group], pool: Int, quotas: [Quota]) -> Bool {
  quotas.size == groups.size and any rate: Rate {
    rate.exact_total(groups) == pool * rate.area
      and every i, quota in quotas { rate.gives(groups[i], quota) }
  }
}

pub spec fn are_valid(groups: [Group]) -> Bool {
  member_count(groups) <= max_lots and every group in groups {
    group.members.size > 0 and group.area > 0 and group.least <= group.most
  }
}

pub spec fn allow_pool(groups: [Group], pool: Int) -> Bool {
  groups.sum(group => group.least * group.members.size) <= pool
    and pool <= groups.sum(group => group.most * group.members.size)
}

pub fn least_pool(groups: [Group]) -> i128 {
  proved require are_valid(groups)
  claim never panics
  claim result == groups.sum(group => group.least * group.members.size)
  claim 0 <= result <= max_shares * max_lots

  proof pools_are_bounded(groups)
  groups.sum(group => i128(group.least) * group.members.size)
}

pub fn most_pool(groups: [Group]) -> i128 {
  proved require are_valid(groups)
  claim never panics
  claim result == groups.sum(group => group.most * group.members.size)
  claim 0 <= result <= max_shares * max_lots

  proof pools_are_bounded(groups)
  groups.sum(group => i128(group.most) * group.members.size)
}

// Divides the pool in proportion to area. A group that would fall outside its limits is pinned to
// the nearer one, and the others divide what's left.
pub fn divide(groups: [Group], pool: Int) -> List<Quota> {
  proved require are_valid(groups) and allow_pool(groups, pool) and pool <= max_shares
  claim never panics
  claim are_exact(groups, pool, result)

  rate = fair_rate(groups, pool)
  groups.map(group => rate.quota(group))
}

// Narrows down the rate until the shares add up (Bitran and Hax's method).
fn fair_rate(groups: [Group], pool: Int) -> Rate {
  proved require are_valid(groups) and allow_pool(groups, pool) and pool <= max_shares
  claim never panics
  claim terminates
  claim result.exact_total(groups) == pool * result.area

  var bracket = Bracket {
    low: Rate { shares: 0, area: 1 },
    high: Rate { shares: max_shares, area: 1 },
  }

  proof widest_bracket_surrounds(groups, pool, bracket)
  loop {
    invariant bracket.surrounds(groups, pool)
    decreases groups.count(group => bracket.pin(group) is none)

    rate = bracket.unpinned_rate(groups, pool) else return bracket.low
    (shortfall, excess) = bracket.outliers(groups, proof_only(pool), rate)
    if shortfall == excess { return rate }

    // This pins the groups that are under their limits or those that are over, whichever are out by
    // more. The others may come back inside as the rate changes.
    narrower = if shortfall > excess {
      Bracket { ..bracket, high: rate }
    } else {
      Bracket { ..bracket, low: rate }
    }

    proof pins_more(groups, bracket, rate, narrower)
    prove groups.count(group => narrower.pin(group) is none)
      < groups.count(group => bracket.pin(group) is none)
    bracket = narrower
  }
}

// The fair rate is between these two.
type Bracket { low: Rate, high: Rate }

// Returns the limit that the group is held at by every rate in the bracket.
fn Bracket.pin(self, group: Group) -> Shares? {
  claim never panics

  if @high.shortfall(group) > 0 { return group.least }
  if @low.excess(group) > 0 { group.most } else { none }
}

// Returns the rate at which the groups that aren't pinned use up the pool, or none if they all are.
fn Bracket.unpinned_rate(self, groups: [Group], pool: Int) -> Rate? {
  proved require are_valid(groups) and @surrounds(groups, pool) and pool <= max_shares
  claim never panics
  claim if result is some(rate) {
    rate.shares == pool - @pinned_shares(groups)
      and rate.area == @unpinned_area(groups)
      and @has(rate)
  } else {
    @low.exact_total(groups) == pool * @low.area
  }

  proof rate_stays_in_bracket(groups, pool, self)
  var shares = pool, area: i128 = 0
  for at, group in groups {
    invariant shares == pool - @pinned_shares(groups[..at]) and area == @unpinned_area(groups[..at])

    prove @pinned_shares(groups[..at + 1]) <= @pinned_shares(groups)
    prove @unpinned_area(groups[..at + 1]) <= @unpinned_area(groups)
    match @pin(group) {
      some(pin) => shares -= pin * group.members.size
      none => area += i128(group.area.units) * group.members.size
    }
  }

  if area == 0 { none } else { Rate { shares, area } }
}

// Returns how far the groups that aren't pinned are under and over their limits, times `rate.area`.
fn Bracket.outliers(self, groups: [Group], pool: ProofOnly<Int>, rate: Rate) -> (i128, i128) {
  proved require are_valid(groups) and allow_pool(groups, pool) and pool <= max_shares
  proved require rate.shares == pool - @pinned_shares(groups)
    and rate.area == @unpinned_area(groups)
    and @has(rate)
  claim never panics
  claim result.0 == @total_shortfall(groups, rate) and result.1 == @total_excess(groups, rate)
  claim rate.exact_total(groups) == pool * rate.area + result.0 - result.1

  proof outliers_add_up(groups, self, rate)
  prove rate.area * groups.sum(group => group.least * group.members.size) <= max_area * max_shares
  prove rate.shares * @unpinned_area(groups) <= max_area * max_shares
  var shortfall: i128 = 0, excess: i128 = 0
  for at, group in groups {
    invariant shortfall == @total_shortfall(groups[..at], rate)
      and excess == @total_excess(groups[..at], rate)

    prove @total_shortfall(groups[..at + 1], rate) <= @total_shortfall(groups, rate)
    prove @total_excess(groups[..at + 1], rate) <= @total_excess(groups, rate)
    (under, over) = (rate.shortfall(group), rate.excess(group))
    if (under == 0 and over == 0) or @pin(group) is not none { continue }
    shortfall += under * group.members.size
    excess += over * group.members.size
  }

  (shortfall, excess)
}

// Returns one member's share before any limit, times `@area`.
fn Rate.due(self, group: Group) -> i128 { i128(@shares) * group.area.units }

fn Rate.quota(self, group: Group) -> Quota {
  proved require group.least <= group.most
  claim never panics
  claim @gives(group, result)

  due = max(min(@due(group), @area * group.most), @area * group.least)
  Quota { whole: Int(due / @area), remainder: due % @area, denominator: @area }
}

fn Rate.shortfall(self, group: Group) -> i128 { max(@area * group.least - @due(group), 0) }
fn Rate.excess(self, group: Group) -> i128 { max(@due(group) - @area * group.most, 0) }
