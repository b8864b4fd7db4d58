// Compares the schedules with a slow model that tries every way to round every lot.
import random
import ./lots { Lot, Shares }
import ./samples { new, registered, unbuilt }
import ./schedule { Development }

// Each lot's exact share is `dues[i] / scale`.
data Exact { dues: List<Int>, scale: Int }

fn exact_shares(all: [Lot], total: Int) -> Exact {
  pool = total - all.sum(lot => if lot.status is :registered(held) { held } else { 0 })
  scale = all.sum(lot => if lot.status is :registered(_) { 0 } else { lot.area.units })
  dues = all.map(lot => match lot.status {
    :registered(held) => held * scale
    else => pool * lot.area.units
  })

  Exact { dues, scale }
}

fn Exact.error(self, shares: [Int]) -> Int {
  List.filled_by(shares.size, i => (shares[i] * @scale - @dues[i]).abs()).sum()
}

fn is_fair_pair(a: Lot, a_shares: Int, b: Lot, b_shares: Int) -> Bool {
  if a.status is :unbuilt(_) or b.status is :unbuilt(_) { return true }
  if a.status is :registered(_) and b.status is :registered(_) { return true }
  if a.status is :new and b.status is :new and a.area == b.area { return a_shares == b_shares }
  a.phase != b.phase or (a.area.units - b.area.units) * (a_shares - b_shares) >= 0
}

fn fair_roundings(all: [Lot], exact: Exact) -> List<List<Int>> {
  var ways: List<List<Int>> = [[]]
  for i, due in exact.dues {
    var longer = List<List<Int>>()
    for way in ways {
      for share in due / exact.scale..=due.ceil_div(exact.scale) {
        fair = List.filled_by(i, j => is_fair_pair(all[i], share, all[j], way[j]))
        if not fair.has(false) { longer.push(way + [share]) }
      }
    }

    ways = longer
  }

  ways
}

// The model has no limits and no exception for linked phases, so these lots meet neither: the
// registered unit has its own phase, A's areas are even and B's are odd.
fn plain_lots(edit rng: random.Rng) -> List<Lot> {
  var all = registered("old", 30, 1 + rng.below(9))
  for _ in 0..=rng.below(5) {
    area = 20 + rng.below(20)
    all += new(if area % 2 == 0 { "A" } else { "B" }, area, 1 + rng.below(4))
  }

  if rng.below(3) == 0 { all += unbuilt("later", 20 + rng.below(100)) }
  all
}

test "a schedule is the fairest rounding, and is refused only if there's none" {
  var rng = random.new(1), refusals = 0
  for _ in 0..1000 {
    all = plain_lots(edit rng)
    total: Shares = 60 + rng.below(200)
    exact = exact_shares(all, total)
    ways = fair_roundings(all, exact).filter(way => way.sum() <= total)
    best = ways.min_by(way => (-way.sum(), exact.error(way))) else panic("rounding down fits")
    found = Development(all).divide(total)
    if best.sum() < total and all[all.size - 1].phase != "later" {
      expect found is none
      refusals += 1
      continue
    }

    var shares = (found else panic("a total was wrongly refused")).shares.map(share => Int(share))
    shares[all.size - 1] -= total - best.sum()
    expect ways.has(shares) and shares.sum() == best.sum()
    expect exact.error(shares) == exact.error(best)
  }

  expect 100 < refusals < 900
}

test "the suggestions are the closest totals that the model can divide" {
  var rng = random.new(2)
  for _ in 0..100 {
    all = plain_lots(edit rng).filter(lot => lot.phase != "later")
    works = List
      .filled_by(121, i => 140 + i)
      .filter(total => fair_roundings(all, exact_shares(all, total)).any(way => way.sum() == total))
    below = works.filter(total => total < 200)
    above = works.filter(total => total > 200)
    expect Development(all).nearby_totals(200).map(total => Int(total))
      == below.last_items(2) + above.first_items(2)
  }
}

// These have twins across phases, tiny units, and registered units among the new ones.
fn tangled_lots(edit rng: random.Rng) -> List<Lot> {
  var all = List<Lot>()
  for n in 0..rng.below(9) {
    phase = "{rng.below(3)}"
    area = 1 + rng.below(9)
    all += match rng.below(10) {
      0 => unbuilt("later {n}", area, 1 + rng.below(3))
      1..=3 => registered(phase, area, 1 + rng.below(9))
      else => new(phase, area, 1 + rng.below(3))
    }
  }

  all
}

test "tangled developments keep the rules, whatever the order of their rows" {
  var rng = random.new(3), schedules = 0
  for _ in 0..3000 {
    all = tangled_lots(edit rng)
    development = Development(all) catch _ { continue }
    for total in development.nearby_totals(1 + rng.below(80)) {
      shares = (development.divide(total) else panic("a suggestion doesn't work")).shares
      expect shares.sum() == total
      expect Development(all.reversed()).divide(total)?.shares == shares.reversed()
      for i, lot in all {
        if lot.status is :registered(held) { expect shares[i] == held }
        for j in 0..i { expect is_fair_pair(lot, shares[i], all[j], shares[j]) }
      }

      schedules += 1
    }
  }

  expect schedules > 5000
}
