// The rules of SPEC.md, and quick checks that are proved to pass just what follows them.
// Throughout, `shares[i]` is what `lots[i]` gets.
import ./lots { Lot, Shares, WeightedArea }
import ./quotas { Quota }

pub spec fn follows_rules(lots: [Lot], shares: [Shares], total: Int) -> Bool {
  shares.sum() == total and is_fair(lots, shares)
}

// These are the rules that don't depend on the total.
pub spec fn is_fair(lots: [Lot], shares: [Shares]) -> Bool {
  shares.size == lots.size
    and registered_are_kept(lots, shares)
    and promises_are_kept(lots, shares)
    and twins_are_equal(lots, shares)
    and larger_never_get_fewer(lots, shares)
}

spec fn registered_are_kept(lots: [Lot], shares: [Shares]) -> Bool {
  every i, lot in lots {
    if lot.status is :registered(held) { shares.get(i) == held }
  }
}

spec fn promises_are_kept(lots: [Lot], shares: [Shares]) -> Bool {
  every i, lot in lots {
    if lot.status is :new(some(promise)) | :planned(some(promise)) { shares.get(i) == promise }
  }
}

spec fn counts_as_new(lot: Lot) -> Bool { lot.status is :new(_) | :planned(_) }

spec fn twins_are_equal(lots: [Lot], shares: [Shares]) -> Bool {
  require shares.size == lots.size

  every i in 0..lots.size {
    every j in 0..lots.size {
      if counts_as_new(lots[i]) and counts_as_new(lots[j]) and lots[i].area == lots[j].area {
        shares[i] == shares[j]
      }
    }
  }
}

spec fn larger_never_get_fewer(lots: [Lot], shares: [Shares]) -> Bool {
  require shares.size == lots.size

  every i in 0..lots.size {
    every j in 0..lots.size {
      if are_compared(lots[i], lots[j]) and lots[i].area > lots[j].area { shares[i] >= shares[j] }
    }
  }
}

// Two registered units aren't compared, since neither can change.
spec fn are_compared(a: Lot, b: Lot) -> Bool {
  a.phase == b.phase
    and (counts_as_new(a) or counts_as_new(b))
    and a.status is not :unbuilt(_)
    and b.status is not :unbuilt(_)
}

// Each reserve has a share for every one of its rows.
pub spec fn covers_rows(lots: [Lot], shares: [Shares]) -> Bool {
  shares.size == lots.size and every i, lot in lots {
    if lot.status is :unbuilt(rows) { shares[i] >= rows }
  }
}

// Every lot that isn't registered has an exact share, and gets less than one share below it. It
// also gets less than one above it, unless it's a reserve or the unit that the total is
// `balanced_by`.
pub spec fn stays_near(lots: [Lot], shares: [Shares], exact: [Quota?], balanced_by: Size?) -> Bool {
  shares.size == lots.size and exact.size == lots.size and every i, lot in lots {
    lot.status is :registered(_)
      or is_near(shares[i], exact[i], lot.status is :unbuilt(_) or balanced_by == i)
  }
}

pub spec fn is_near(shares: Int, exact: Quota?, may_exceed: Bool) -> Bool {
  exact is some(quota)
    and quota.numerator() < (shares + 1) * quota.denominator
    and (may_exceed or (shares - 1) * quota.denominator < quota.numerator())
}

pub fn check_near(
  lots: [Lot],
  shares: [Shares],
  exact: [Quota?],
  balanced_by: Size? = none,
) -> Bool {
  claim result == stays_near(lots, shares, exact, balanced_by)

  if shares.size != lots.size or exact.size != lots.size { return false }
  for i, lot in lots {
    if lot.status is :registered(_) { continue }
    quota = exact[i] else return false
    rounded_up = if quota.remainder > 0 { quota.whole + 1 } else { quota.whole }
    if shares[i] < quota.whole { return false }
    if shares[i] > rounded_up and lot.is_new() and balanced_by != i { return false }
  }

  true
}

pub fn check(lots: [Lot], shares: [Shares], total: Shares) -> Bool {
  claim result == follows_rules(lots, shares, total)

  shares.size == lots.size and check_total(shares, total) and first_broken(lots, shares) is none
}

pub fn check_total(shares: [Shares], total: Shares) -> Bool {
  shares.sum(share => i128(share)) == total
}

// The rules that `is_fair` is made of.
pub type Rule = registered | promises | twins | order

pub fn first_broken(lots: [Lot], shares: [Shares]) -> Rule? {
  require shares.size == lots.size
  claim (result is none) == is_fair(lots, shares)

  if not check_registered(lots, shares) { return :registered }
  if not check_promises(lots, shares) { return :promises }
  if not check_twins(lots, shares) { return :twins }
  if not check_order(lots, shares) { return :order }
  none
}

fn check_registered(lots: [Lot], shares: [Shares]) -> Bool {
  require shares.size == lots.size
  claim result == registered_are_kept(lots, shares)

  for i, lot in lots {
    if lot.status is :registered(held) and shares[i] != held { return false }
  }

  true
}

fn check_promises(lots: [Lot], shares: [Shares]) -> Bool {
  require shares.size == lots.size
  claim result == promises_are_kept(lots, shares)

  for i, lot in lots {
    if lot.promise() is some(promise) and shares[i] != promise { return false }
  }

  true
}

fn check_twins(lots: [Lot], shares: [Shares]) -> Bool {
  require shares.size == lots.size
  claim result == twins_are_equal(lots, shares)

  var by_area = Map<WeightedArea, Shares>()
  for at, lot in lots {
    invariant every i in 0..at {
      if lots[i].is_new() { by_area.get(lots[i].area) == shares[i] }
    }

    invariant every area, held in by_area {
      any i in 0..at {
        lots[i].is_new() and lots[i].area == area and shares[i] == held
      }
    }

    if lot.is_new() and by_area.get_or_insert(lot.area, shares[at]) != shares[at] { return false }
  }

  true
}

fn check_order(lots: [Lot], shares: [Shares]) -> Bool {
  require shares.size == lots.size
  claim result == larger_never_get_fewer(lots, shares)

  // Equal areas may have different shares, so those have to be in rising order too.
  holdings = List.filled_by(lots.size, i => Holding { lot: lots[i], shares: shares[i] })
  ranked = holdings.sorted_by(holding => (holding.lot.area.units, holding.shares))
  never_falls(ranked)
}

data Holding { lot: Lot, shares: Shares }

fn never_falls(ranked: [Holding]) -> Bool {
  claim result == every j in 0..ranked.size {
    every i in 0..j { is_no_fall(ranked[i], ranked[j]) }
  }

  // The most shares so far in each phase.
  var most_any = Map<Text, Int>(), most_new = Map<Text, Int>()
  for at, holding in ranked {
    invariant every i in 0..at {
      if ranked[i].lot.is_unit() { covers(most_any, ranked[i]) }
    }

    invariant every i in 0..at {
      if ranked[i].lot.is_new() { covers(most_new, ranked[i]) }
    }

    invariant every phase, most in most_any {
      any i in 0..at {
        ranked[i].lot.is_unit() and ranked[i].lot.phase == phase and ranked[i].shares == most
      }
    }

    invariant every phase, most in most_new {
      any i in 0..at {
        ranked[i].lot.is_new() and ranked[i].lot.phase == phase and ranked[i].shares == most
      }
    }

    Holding { lot, shares } = holding
    if not lot.is_unit() { continue }
    of_any = most_any.get(lot.phase) else 0
    new = most_new.get(lot.phase) else 0
    if shares < new or (lot.is_new() and shares < of_any) { return false }
    most_any[lot.phase] = max(of_any, shares)
    if lot.is_new() { most_new[lot.phase] = shares }
  }

  true
}

spec fn is_no_fall(earlier: Holding, later: Holding) -> Bool {
  if are_compared(earlier.lot, later.lot) { earlier.shares <= later.shares }
}

spec fn covers(most: Map<Text, Int>, holding: Holding) -> Bool {
  holding.shares <= (most.get(holding.lot.phase) else 0)
}
