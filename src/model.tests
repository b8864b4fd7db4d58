// Compares the schedules with a slow model that tries every way to round every lot. It's written
// from SPEC.md, README.md and NOTES.md, and shares no code with the program.
import random
import ./draws { with_plans, with_promises }
import ./groups { Conflict }
import ./lots { Lot, Shares }
import ./samples { area_of, new, registered, unbuilt }
import ./schedule { Development, Schedule }

data Limits { least: Int, most: Int }

const no_limit = 1_000_000

// Every rule about new units covers planned ones too.
fn is_open(lot: Lot) -> Bool { lot.status is :new(_) | :planned(_) }

// Returns none if no share fits a unit.
fn limits_of(all: [Lot]) -> List<Limits>? {
  limits = tightest_limits(all)
  if limits.any(it => it.least > it.most) { none } else { limits }
}

// Tightens the new units' limits until no pair changes them.
fn tightest_limits(all: [Lot]) -> List<Limits> {
  var limits = all.map(lot => match lot.status {
    :new(promise) | :planned(promise) => Limits {
      least: promise else 1,
      most: promise else no_limit,
    }
    :registered(held) => Limits { least: held, most: held }
    :unbuilt(rows) => Limits { least: rows, most: no_limit }
  })

  for _ in all {
    for i, a in all {
      if not is_open(a) { continue }
      for j, b in all {
        if not is_fair_pair(a, 1, b, 2) { limits[i].least = max(limits[i].least, limits[j].least) }
        if not is_fair_pair(a, 2, b, 1) { limits[i].most = min(limits[i].most, limits[j].most) }
      }
    }
  }

  limits
}

// Each lot's exact share is `dues[i] / scale`.
data Exact { dues: List<Int>, scale: Int }

fn at_rate(all: [Lot], limits: [Limits], shares: Int, per_area: Int) -> Exact {
  dues = List.filled_by(all.size, i => {
    (shares * area_of(all[i])).clamp(limits[i].least * per_area, limits[i].most * per_area)
  })

  Exact { dues, scale: per_area }
}

// Finds the rate at which the shares add up. They rise evenly between the rates at which some lot
// meets a limit, so it tries going on from each of those.
fn exact_shares(all: [Lot], limits: [Limits], total: Int) -> Exact? {
  for i, lot in all {
    for limit in [limits[i].least, limits[i].most] {
      start = at_rate(all, limits, limit, area_of(lot))
      if start.dues.sum() == total * start.scale { return start }
      var pool = total, rising_area = 0
      for j, other in all {
        due = start.dues[j]
        if due == limit * area_of(other) and due < limits[j].most * start.scale {
          rising_area += area_of(other)
        } else {
          pool -= due / start.scale
        }
      }

      if rising_area == 0 { continue }
      exact = at_rate(all, limits, pool, rising_area)
      if exact.dues.sum() == total * exact.scale { return exact }
    }
  }

  none
}

fn Exact.error(self, shares: [Int]) -> Int {
  List.filled_by(shares.size, i => (shares[i] * @scale - @dues[i]).abs()).sum()
}

fn is_fair_pair(a: Lot, a_shares: Int, b: Lot, b_shares: Int) -> Bool {
  if a.status is :unbuilt(_) or b.status is :unbuilt(_) { return true }
  if a.status is :registered(_) and b.status is :registered(_) { return true }
  if is_open(a) and is_open(b) and a.area == b.area { return a_shares == b_shares }
  a.phase != b.phase or (a.area.units - b.area.units) * (a_shares - b_shares) >= 0
}

fn fair_roundings(all: [Lot], exact: Exact) -> List<List<Int>> {
  var ways: List<List<Int>> = [[]]
  for i, due in exact.dues {
    var longer = List<List<Int>>()
    for way in ways {
      for share in due / exact.scale..=due.ceil_div(exact.scale) {
        fair = List.filled_by(i, j => is_fair_pair(all[i], share, all[j], way[j]))
        if not fair.has(false) { longer.push(way + [share]) }
      }
    }

    ways = longer
  }

  ways
}

fn is_reserve(lot: Lot) -> Bool { lot.status is :unbuilt(_) }

// Gives each share that's left to the reserve that's furthest behind its part of them.
fn with_rest_reserved(all: [Lot], way: [Int], total: Int) -> List<Int> {
  reserves = List.filled_by(all.size, i => i).filter(i => is_reserve(all[i]))
  (rest, whole) = (total - way.sum(), reserves.sum(i => area_of(all[i])))
  var shares = copy way
  for _ in 0..rest {
    next = reserves.min_by(
      i => ((shares[i] - way[i]) * whole - rest * area_of(all[i]), all[i].phase[..])
    ) else panic("something is unbuilt")
    shares[next] += 1
  }

  shares
}

fn Exact.area_rounded_up(self, all: [Lot], shares: [Int]) -> Int {
  List
    .filled_by(all.size, i => i)
    .filter(i => is_open(all[i]) and shares[i] * @scale > @dues[i])
    .sum(i => area_of(all[i]))
}

// Of the roundings that come closest without passing the total, returns all the fairest.
fn closest_roundings(all: [Lot], exact: Exact, total: Int) -> List<List<Int>> {
  ways = fair_roundings(all, exact).filter(way => way.sum() <= total)
  best = ways.min_by(way => (-way.sum(), exact.error(way))) else return []
  ways.filter(way => way.sum() == best.sum() and exact.error(way) == exact.error(best))
}

// Of those, returns the ones that round up the most area.
fn favored_roundings(all: [Lot], exact: Exact, total: Int) -> List<List<Int>> {
  ways = closest_roundings(all, exact, total)
  most = ways.map(way => exact.area_rounded_up(all, way)).max()
  ways.filter(way => exact.area_rounded_up(all, way) == most)
}

// Returns every schedule that ties for the fairest, which is none of them if the total is refused.
fn fairest(all: [Lot], exact: Exact, total: Int) -> List<List<Int>> {
  favored_roundings(all, exact, total)
    .filter(way => way.sum() == total or all.any(lot => is_reserve(lot)))
    .map(way => with_rest_reserved(all, way, total))
}

// Returns what the registered units leave and what the rest would get at their rate, if those are
// far apart.
pub fn far_rest(all: [Lot], total: Int) -> (Int, Text)? {
  var held = 0, scale = 0, rest = 0
  for lot in all {
    if lot.status is :registered(shares) {
      held += shares
      scale += area_of(lot)
    } else {
      rest += area_of(lot)
    }
  }

  if scale == 0 or rest == 0 { return none }
  distance = ((total - held) * scale - rest * held).abs()
  if distance <= scale or 10 * distance <= rest * held { return none }
  (total - held, two_places(rest * held, scale))
}

// Returns the area, the new shares and the registered shares of each warning about twins.
pub fn far_twins(all: [Lot], shares: [Int]) -> List<(Int, Int, Int)> {
  var found = Set<(Int, Int, Int)>()
  for i, lot in all {
    if not is_open(lot) { continue }
    var far = List<Int>()
    for other in all {
      :registered(held) = other.status else continue
      if other.area == lot.area and (held - shares[i]).abs() > max(1, held / 100) { far.push(held) }
    }

    named = far.min_by(held => (-(held - shares[i]).abs(), held)) else continue
    found.add((area_of(lot), shares[i], named))
  }

  found.keys().sorted()
}

// Returns the phase, the shares and the exact share of each warning about a reserve.
pub fn high_reserves(all: [Lot], shares: [Int]) -> List<(Text, Int, Text)> {
  limits = limits_of(all) else panic("there's a schedule")
  exact = exact_shares(all, limits, shares.sum()) else panic("there's a schedule")
  var found = List<(Text, Int, Text)>()
  for i, due in exact.dues {
    if is_reserve(all[i]) and shares[i] * exact.scale - due > max(exact.scale, due / 100) {
      found.push((all[i].phase, shares[i], two_places(due, exact.scale)))
    }
  }

  found
}

fn two_places(due: Int, scale: Int) -> Text {
  hundredths = (200 * due + scale) / (2 * scale)
  "{hundredths / 100}.{(hundredths % 100).zero_pad(2)}"
}

// Returns the area, the promise and the due of each warning about a promise.
pub fn stale_promises(all: [Lot], total: Int) -> List<(Int, Int, Text)> {
  var left = total, scale = 0, found = Set<(Int, Int, Text)>()
  for lot in all {
    if lot.status is :registered(held) { left -= held } else { scale += area_of(lot) }
  }

  for lot in all {
    :new(some(promise)) | :planned(some(promise)) = lot.status else continue
    due = left * area_of(lot)
    if (promise * scale - due).abs() > max(scale, due / 100) {
      found.add((area_of(lot), promise, two_places(due, scale)))
    }
  }

  found.keys().sorted()
}

// Returns the program's schedule, or none if it refuses the total.
fn Development.attempt(self, total: Shares, balancing: Size? = none) -> Schedule? {
  @divide(total, balancing) catch _ { none }
}

// What the comparisons have met, so that a test can tell that its developments are varied.
data Met {
  conflicts: Int = 0,
  refusals: Int = 0,
  limits: Int = 0,
  promises: Int = 0,
  overtakings: Int = 0,
  leftovers: Int = 0,
  ties: Int = 0,
}

// Some new unit was rounded past one that was due more.
fn has_overtaking(all: [Lot], exact: Exact, shares: [Shares]) -> Bool {
  units = List.filled_by(all.size, i => i).filter(i => is_open(all[i]))
  units.any(i => units.any(j => exact.dues[i] < exact.dues[j] and shares[i] > shares[j]))
}

// What a refusal says is true, and is enough to rule out every total.
fn check_blame(all: [Lot], conflict: Conflict) {
  match conflict {
    :unequal_promises(a, b) => {
      expect all.has(a.lot) and all.has(b.lot) and a.lot.area == b.lot.area
      expect a.lot.promise() == a.shares and b.lot.promise() == b.shares and a.shares != b.shares
    }
    :promise_out_of_order(promise, neighbor, limit) => {
      expect all.has(promise.lot) and promise.lot.promise() == promise.shares
      twin = all.first_where(
        it => is_open(it) and it.area == promise.lot.area and it.phase == neighbor.phase
      ) else panic("the neighbor shares no phase with the promise")
      expect not is_fair_pair(twin, promise.shares, neighbor, limit)
      range = tightest_limits(all)[all.find(neighbor) else panic("no such unit")]
      expect limit == if neighbor.area < twin.area { range.least } else { range.most }
    }
    :no_room(lot, least, most) => {
      unpromised =
        all.map(it => if is_open(it) { Lot { ..it, status: :new(none) } } else { copy it })
      expect tightest_limits(unpromised)[all.find(lot) else panic("no such unit")]
        == Limits { least, most }
      expect least > most
    }
  }
}

fn compare_schedule(all: [Lot], total: Shares, edit met: Met) {
  limits = limits_of(all) else {
    _ = Development(all) catch e {
      check_blame(all, e)
      met.conflicts += 1
      return
    }

    panic("no share fits some unit")
  }

  found = Development(all).attempt(total)
  exact = exact_shares(all, limits, total) else {
    expect found is none
    return
  }

  best = fairest(all, exact, total)
  expect (found is none) == best.is_empty()
  divided = found else {
    met.refusals += 1
    return
  }

  expect best.has(divided.shares.map(share => Int(share)))
  if best.size < closest_roundings(all, exact, total).size { met.ties += 1 }
  if has_overtaking(all, exact, divided.shares) { met.overtakings += 1 }
  for i, due in exact.dues {
    expect (divided.quotas[i] is none) == (all[i].status is :registered(_))
    quota = divided.quotas[i] else continue
    expect (quota.denominator * quota.whole + quota.remainder) * exact.scale
      == quota.denominator * due
    if due == limits[i].least * exact.scale or due == limits[i].most * exact.scale {
      met.limits += 1
    }

    if all[i].promise() is not none { met.promises += 1 }
    if divided.shares[i] > due.ceil_div(exact.scale) { met.leftovers += 1 }
  }
}

fn compare_suggestions(all: [Lot], total: Shares) {
  limits = limits_of(all) else return
  (least, most) = (limits.sum(it => it.least), limits.sum(it => it.most))
  start = total.clamp(least, most)
  reach = [1000, 2 * all.size, min(start * 5 / 100, 100_000)].max() else panic("there are three")
  var closest = List<Int>()
  for step in [-1, 1] {
    var other = if step < 0 { min(total - 1, most) } else { max(total + 1, least) }, found = 0
    while found < 2 and max(least, 1) <= other <= most and (other - start).abs() <= reach {
      exact = exact_shares(all, limits, other) else panic("the limits allow this total")
      if not fairest(all, exact, other).is_empty() {
        closest.push(other)
        found += 1
      }

      other += step
    }
  }

  expect Development(all).nearby_totals(total).map(other => Int(other)) == closest.sorted()
}

// These meet no limit and share no floor plans: the registered unit has its own phase, A's areas
// are even and B's are odd.
fn plain_lots(edit rng: random.Rng) -> List<Lot> {
  var all = registered("old", 30, 1 + rng.below(9))
  for _ in 0..=rng.below(5) {
    area = 20 + rng.below(20)
    all += new(if area % 2 == 0 { "A" } else { "B" }, area, 1 + rng.below(4))
  }

  if rng.below(3) == 0 { all += unbuilt("later", 20 + rng.below(100)) }
  all
}

test "a schedule is the fairest rounding, and is refused only if there's none" {
  var rng = random.new(1), met = Met {}
  for _ in 0..1000 {
    compare_schedule(plain_lots(edit rng), 60 + rng.below(200), edit met)
  }

  expect 100 < met.refusals < 900
}

test "the suggestions are the closest totals that the model can divide" {
  var rng = random.new(2)
  for _ in 0..100 {
    compare_suggestions(plain_lots(edit rng).filter(lot => lot.phase != "later"), 200)
  }
}

// Three towers draw on a few floor plans of about the same size. Some units were registered at
// about one share for 8 of area.
fn towers(edit rng: random.Rng) -> List<Lot> {
  var all = List<Lot>()
  for tower in ["A", "B", "C"] {
    for _ in 0..=rng.below(3) { all += new(tower, 50 + 2 * rng.below(6), 1 + rng.below(3)) }
    if rng.below(4) == 0 {
      area = 46 + 2 * rng.below(10)
      all += registered(tower, area, area / 8 + rng.below(2))
    }
  }

  if rng.below(4) == 0 {
    for phase in ["D", "C"] { all += unbuilt(phase, 50 + rng.below(150), 1 + rng.below(3)) }
  }

  all
}

fn likely_total(all: [Lot], edit rng: random.Rng) -> Shares {
  all.sum(lot => area_of(lot)) * (90 + rng.below(30)) / 800
}

test "towers that share floor plans get the model's schedules" {
  var rng = random.new(4), met = Met {}
  for _ in 0..5000 {
    all = towers(edit rng)
    compare_schedule(all, likely_total(all, edit rng), edit met)
  }

  expect met.refusals > 500 and met.limits > 500
  expect met.overtakings > 20 and met.leftovers > 50
}

test "towers that share floor plans get the model's suggestions" {
  var rng = random.new(5)
  for _ in 0..1000 {
    all = towers(edit rng)
    compare_suggestions(all, likely_total(all, edit rng))
  }
}

// The totals that work are thousands apart, so some are within reach and some aren't.
test "flats beside a mall get the model's suggestions" {
  var rng = random.new(8)
  for _ in 0..40 {
    var all = new("A", 1, 3 + rng.below(3)) + new("A", 2000 + rng.below(18_000))
    if rng.below(2) == 0 { all += registered("old", 30, 1 + rng.below(100_000)) }
    compare_suggestions(all, 10_000 + rng.below(90_000))
  }
}

// These have twins across phases, tiny units, and registered units among the new ones.
fn tangled_lots(edit rng: random.Rng) -> List<Lot> {
  var all = List<Lot>()
  for n in 0..rng.below(9) {
    phase = "{rng.below(3)}"
    area = 1 + rng.below(9)
    all += match rng.below(10) {
      0 => unbuilt("later {n}", area, 1 + rng.below(3))
      1..=3 => registered(phase, area, 1 + rng.below(9))
      else => new(phase, area, 1 + rng.below(3))
    }
  }

  all
}

test "tangled developments get the model's schedules and suggestions" {
  var rng = random.new(6), met = Met {}
  for _ in 0..1000 {
    (all, total) = (tangled_lots(edit rng), 1 + rng.below(80))
    compare_schedule(all, total, edit met)
    compare_suggestions(all, total)
  }

  expect met.refusals > 50 and met.limits > 200 and met.leftovers > 10
}

test "planned units get just what they would if they were new" {
  var rng = random.new(9), met = Met {}
  for _ in 0..1000 {
    all = towers(edit rng)
    (mixed, total) = (with_plans(all, edit rng), likely_total(all, edit rng))
    compare_schedule(mixed, total, edit met)
    compare_suggestions(mixed, total)
    development = Development(all) catch _ { continue }
    expect Development(mixed).attempt(total)?.shares == development.attempt(total)?.shares
  }

  expect met.refusals > 100 and met.limits > 100 and met.leftovers > 10
}

test "developments with promises get the model's schedules and suggestions" {
  var rng = random.new(10), met = Met {}
  for _ in 0..1000 {
    tall = with_plans(with_promises(towers(edit rng), 1, edit rng), edit rng)
    tangled = with_plans(with_promises(tangled_lots(edit rng), 8, edit rng), edit rng)
    for (all, total) in [(tall, likely_total(tall, edit rng)), (tangled, 1 + rng.below(80))] {
      compare_schedule(all, total, edit met)
      compare_suggestions(all, total)
    }
  }

  expect met.conflicts > 200 and met.refusals > 100 and met.promises > 200 and met.leftovers > 10
}

// Gives the unit the shares that are left. Returns none if the rules don't let it have them.
fn with_rest_balanced(all: [Lot], way: [Int], total: Int, unit: Size) -> List<Int>? {
  if all[unit].status is not (:new(none) | :planned(none)) { return none }
  var shares = copy way
  shares[unit] += total - way.sum()
  for i, lot in all {
    if not is_fair_pair(all[unit], shares[unit], lot, shares[i]) { return none }
  }

  shares
}

// Tries each unit as the balancing one.
fn compare_balancing(all: [Lot], total: Shares, edit met: Met) {
  limits = limits_of(all) else return
  development = Development(all)
  plain = development.attempt(total)
  closest = exact_shares(all, limits, total).map(exact => favored_roundings(all, exact, total))
  for unit, lot in all {
    if is_reserve(lot) { continue }
    found = development.attempt(total, unit)
    if plain is none and closest is some(ways) {
      shares = found.map(it => it.shares.map(share => Int(share)))
      expect ways.any(way => with_rest_balanced(all, way, total, unit) == shares)
      if found is some(balanced) {
        expect balanced.balanced_by == unit
        met.leftovers += 1
      } else {
        met.refusals += 1
      }
    } else {
      expect found == plain and found?.balanced_by is none
    }
  }
}

test "a balancing unit takes what the model's closest rounding leaves, if the rules let it" {
  var rng = random.new(12), met = Met {}
  for _ in 0..1000 {
    tall = with_plans(towers(edit rng), edit rng)
    tangled = with_plans(with_promises(tangled_lots(edit rng), 8, edit rng), edit rng)
    compare_balancing(tall, likely_total(tall, edit rng), edit met)
    compare_balancing(tangled, 1 + rng.below(80), edit met)

    // A shop, which has no twin, is what a user would name.
    flats = new("A", 50, 4 + rng.below(6)) + new("B", 70, 4 + rng.below(6))
    compare_balancing(flats + new("A", 21 + 2 * rng.below(20)), 20 + rng.below(300), edit met)
  }

  expect met.leftovers > 300 and met.refusals > 1000
}

// The areas are odd, so at a rate of some halves or quarters, many roundings are equally fair.
fn odd_lots(edit rng: random.Rng) -> List<Lot> {
  var all = List<Lot>()
  for _ in 0..3 + rng.below(6) {
    all += new("{rng.below(3)}", 41 + 2 * rng.below(20), 1 + rng.below(3))
  }

  if rng.below(3) == 0 { all += unbuilt("later", 41 + 2 * rng.below(100)) }
  with_plans(all, edit rng)
}

// At the lower rates, several areas lie between the same two whole shares.
test "a tie goes to the rounding that rounds up the most area of units" {
  var rng = random.new(16), met = Met {}
  for _ in 0..4000 {
    all = odd_lots(edit rng)
    (area, per_area) = (all.sum(lot => area_of(lot)), [2, 4, 8, 16][rng.below(4)])
    if area % per_area != 0 { continue }
    total = area / per_area * (1 + 2 * rng.below(2))
    compare_schedule(all, total, edit met)
    compare_balancing(all, total, edit met)
  }

  expect met.ties > 300
}

// `stet test --for` tries new seeds here.
test "any seed agrees with the model" (seed: u32) {
  var rng = random.new(seed), met = Met {}
  promising = with_plans(with_promises(tangled_lots(edit rng), 8, edit rng), edit rng)
  for all in [towers(edit rng), tangled_lots(edit rng), promising] {
    total = 1 + rng.below(150)
    compare_schedule(all, total, edit met)
    compare_balancing(all, total, edit met)
    compare_suggestions(all, total)
  }
}

test "tangled developments keep the rules, whatever the order of their rows" {
  var rng = random.new(3), schedules = 0
  for _ in 0..3000 {
    all = tangled_lots(edit rng)
    development = Development(all) catch _ { continue }
    for total in development.nearby_totals(1 + rng.below(80)) {
      shares = (development.attempt(total) else panic("a suggestion doesn't work")).shares
      expect shares.sum() == total
      expect Development(all.reversed()).attempt(total)?.shares == shares.reversed()
      for i, lot in all {
        if lot.status is :registered(held) { expect shares[i] == held }
        for j in 0..i { expect is_fair_pair(lot, shares[i], all[j], shares[j]) }
      }

      schedules += 1
    }
  }

  expect schedules > 5000
}
