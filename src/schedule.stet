// Divides a total among a development's lots.
import ./groups { Group }
import ./lots { Lot, Shares, max_lots, max_shares }
import ./quotas { Quota }
import ./rounding { Rounding }
import ./rules

// `shares[i]` is what `lots[i]` gets. Its exact share is `quotas[i]`, unless it's registered.
pub type Schedule {
  pub readonly total: Shares,
  pub readonly lots: List<Lot>,
  pub readonly shares: List<Shares>,
  pub readonly quotas: List<Quota?>,
}
  claim rules.follows_rules(@lots, @shares, @total)
  claim rules.stays_near(@lots, @shares, @quotas)

// The two harms of an unfair division: an owner has no say, or holds more than there is.
pub proof fn everyone_owns_a_part(schedule: Schedule) {
  claim every i in 0..schedule.lots.size { 0 < schedule.shares[i] <= schedule.total }
}

pub type Development {
  pub readonly lots: List<Lot>,
  groups: List<Group>,
  pub readonly registered: i128,
  has_reserve: Bool,
}
  claim @lots.size <= max_lots and groups.is_grouping(@lots, @groups) and quotas.are_valid(@groups)
  claim @registered == @lots.sum(lot => lot.registered_shares() else 0)
  claim @has_reserve == @lots.any(lot => not lot.is_built())

pub fn Development.new(take lots: List<Lot>) -> Development {
  proved require lots.size <= max_lots
  claim if succeeds { result.lots == old lots }

  registered = lots.sum(lot => i128(lot.registered_shares() else 0))
  has_reserve = lots.any(lot => not lot.is_built())
  Development { groups: groups.gather(lots), lots, registered, has_reserve }
}

// Returns none if no rounding hits the total.
pub fn Development.divide(self, total: Shares) -> Schedule? {
  claim if result is some(schedule) { schedule.lots == @lots and schedule.total == total }
  claim (result is not none) == @can_divide(total)

  (shares, exact) = @hand_out(try @rounding(total))
  if not rules.check(@lots, shares, total) { panic("a rounding follows the rules") }
  if not rules.check_near(@lots, shares, exact) { panic("a rounding stays near the exact shares") }
  Schedule { total, lots: @lots, shares, quotas: exact }
}

// Shares may be left over only if there's an unbuilt phase to keep them for.
fn Development.rounding(self, total: Shares) -> Rounding? {
  if total < @registered { return none }
  closest = try Rounding.of(@groups, Int(total - @registered))
  if closest.leftover() > 0 and not @has_reserve { return none }
  closest
}

fn Development.hand_out(self, chosen: Rounding) -> (List<Shares>, List<Quota?>) {
  var given = @lots.map(lot => lot.registered_shares())
  var exact: List<Quota?> = List.filled(@lots.size, none)
  for at, each in chosen.shares() {
    for i in @groups[at].members {
      given[i] = each
      exact[i] = chosen.quotas[at]
    }
  }

  var shares = given.map(each => each else panic("a lot is registered or in a group"))
  add_to_reserves(@lots, edit shares, chosen.leftover())
  (shares, exact)
}

type Whole = Decimal(0)

fn add_to_reserves(lots: [Lot], edit shares: [Shares], leftover: Size) {
  if leftover == 0 { return }
  reserves = List
    .filled_by(lots.size, i => i)
    .filter(i => not lots[i].is_built())
    .sorted_by(i => lots[i].phase[..])
  parts = Whole.units(leftover).split_by_weights(reserves.map(i => lots[i].area.units))
    else panic("some lot is unbuilt")
  for at, i in reserves { shares[i] += parts[at].units }
}

const suggestions_each_way = 2

// Returns the closest totals below and above this one that can be divided, in rising order.
pub fn Development.nearby_totals(self, total: Shares) -> List<Shares> {
  claim every other in result { @can_divide(other) }

  if @lots.is_empty() or @least_total() > max_shares { return [] }
  (least, most) = (Int(@least_total()), Int(min(@most_total(), max_shares)))

  // If all the units are identical, the totals that work are as far apart as there are units.
  reach = max(1000, suggestions_each_way * @lots.size)
  center = total.clamp(least, most)
  var below = List<Shares>(), above = List<Shares>()
  for other in reverse max(center - reach, least)..min(total, most + 1) {
    if below.size == suggestions_each_way { break }
    if @can_divide(other) { below.push(other) }
  }

  for other in max(total + 1, least)..min(center + reach, most) + 1 {
    if above.size == suggestions_each_way { break }
    if @can_divide(other) { above.push(other) }
  }

  below.reversed() + above
}

fn Development.can_divide(self, total: Shares) -> Bool { @rounding(total) is not none }

pub fn Development.least_total(self) -> i128 { @registered + quotas.least_pool(@groups) }
pub fn Development.most_total(self) -> i128 { @registered + quotas.most_pool(@groups) }
