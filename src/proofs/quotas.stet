// Why each new rate stays inside the bracket, and why the bracket closes.
part of quotas

spec fn is_at_most(a: Rate, b: Rate) -> Bool { a.shares * b.area <= b.shares * a.area }
spec fn Bracket.has(self, rate: Rate) -> Bool { is_at_most(@low, rate) and is_at_most(rate, @high) }

spec fn Bracket.surrounds(self, groups: [Group], pool: Int) -> Bool {
  is_at_most(@low, @high)
    and @low.exact_total(groups) <= pool * @low.area
    and @high.exact_total(groups) >= pool * @high.area
}

spec fn Bracket.pinned_shares(self, groups: [Group]) -> Int {
  groups.sum(group => (@pin(group) else 0) * group.members.size)
}

spec fn Bracket.unpinned_area(self, groups: [Group]) -> Int {
  groups.sum(group => @unpinned_size(group) * group.area.units)
}

spec fn Bracket.unpinned_size(self, group: Group) -> Int {
  if @pin(group) is none { group.members.size } else { 0 }
}

spec fn Bracket.total_shortfall(self, groups: [Group], rate: Rate) -> Int {
  groups.sum(group => @unpinned_size(group) * rate.shortfall(group))
}

spec fn Bracket.total_excess(self, groups: [Group], rate: Rate) -> Int {
  groups.sum(group => @unpinned_size(group) * rate.excess(group))
}

// All the shares at this rate, times its area, if no other group were to meet a limit.
spec fn Bracket.estimate(self, groups: [Group], rate: Rate) -> Int {
  @pinned_shares(groups) * rate.area + @unpinned_area(groups) * rate.shares
}

proof fn pools_are_bounded(groups: [Group]) {
  claim 0
    <= groups.sum(group => group.least * group.members.size)
    <= max_shares * member_count(groups)
  claim 0
    <= groups.sum(group => group.most * group.members.size)
    <= max_shares * member_count(groups)
}

proof fn widest_bracket_surrounds(groups: [Group], pool: Int, bracket: Bracket) {
  require are_valid(groups), allow_pool(groups, pool)
  require bracket.low == Rate { shares: 0, area: 1 },
    bracket.high == Rate { shares: max_shares, area: 1 }
  claim bracket.surrounds(groups, pool)

  prove every group in groups { bracket.low.exact_share(group) == group.least }
  prove every group in groups { bracket.high.exact_share(group) == group.most }
}

// What's outside a limit at one rate stays outside at any rate that's further that way.
proof fn stays_outside(group: Group, low: Rate, high: Rate) {
  require is_at_most(low, high), group.area > 0
  claim if high.shortfall(group) > 0 { low.shortfall(group) > 0 }
  claim if low.excess(group) > 0 { high.excess(group) > 0 }

  area = group.area.units
  prove low.shares * area * high.area <= high.shares * area * low.area

  prove if low.shares * area > low.area * group.most {
    low.shares * area * high.area > low.area * group.most * high.area
  }
}

proof fn outliers_add_up(groups: [Group], bracket: Bracket, rate: Rate) {
  require every group in groups { group.area > 0 and group.least <= group.most }
  require bracket.has(rate)
  claim rate.exact_total(groups)
    == bracket.estimate(groups, rate)
      + bracket.total_shortfall(groups, rate)
      - bracket.total_excess(groups, rate)
  claim 0
    <= bracket.total_shortfall(groups, rate)
    <= rate.area * groups.sum(group => group.least * group.members.size)
  claim 0 <= bracket.total_excess(groups, rate) <= rate.shares * bracket.unpinned_area(groups)

  last = groups.last() else return
  rest = groups[..groups.size - 1]
  outliers_add_up(rest, bracket, rate)
  stays_outside(last, bracket.low, rate)
  stays_outside(last, rate, bracket.high)
  prove rate.exact_share(last)
    == if bracket.pin(last) is some(pin) {
      pin * rate.area
    } else {
      rate.due(last) + rate.shortfall(last) - rate.excess(last)
    }

  prove rate.shortfall(last) <= rate.area * last.least
    and rate.excess(last) <= rate.shares * last.area.units
}

proof fn area_is_bounded(groups: [Group], bracket: Bracket) {
  require every group in groups { group.area > 0 }
  claim 0 <= bracket.unpinned_area(groups) <= member_count(groups) * (1 << 63)
}

proof fn rate_stays_in_bracket(groups: [Group], pool: Int, bracket: Bracket) {
  require are_valid(groups), bracket.surrounds(groups, pool)

  spec shares = pool - bracket.pinned_shares(groups)
  spec area = bracket.unpinned_area(groups)
  claim 0 <= shares <= pool and 0 <= area <= max_area
  claim bracket.low.shares * area <= shares * bracket.low.area
  claim shares * bracket.high.area <= bracket.high.shares * area
  claim if area == 0 { bracket.low.exact_total(groups) == pool * bracket.low.area }

  area_is_bounded(groups, bracket)
  outliers_add_up(groups, bracket, bracket.low)
  outliers_add_up(groups, bracket, bracket.high)

  prove every group in groups {
    bracket.unpinned_size(group) * bracket.high.shortfall(group) == 0
  }

  prove bracket.total_excess(groups, bracket.low) == 0
  prove bracket.total_shortfall(groups, bracket.high) == 0

  // The estimate rises with the rate, so it meets the pool between the bracket's ends.
  prove bracket.estimate(groups, bracket.low) <= pool * bracket.low.area
    and bracket.estimate(groups, bracket.high) >= pool * bracket.high.area
}

proof fn pins_more(groups: [Group], bracket: Bracket, rate: Rate, narrower: Bracket) {
  require every group in groups { group.area > 0 }
  require bracket.has(rate)
  require narrower == Bracket { ..bracket, high: rate }
    or narrower == Bracket { ..bracket, low: rate }

  spec before = groups.count(group => bracket.pin(group) is none)
  spec after = groups.count(group => narrower.pin(group) is none)
  claim after <= before
  claim if narrower.high == rate and bracket.total_shortfall(groups, rate) > 0 { after < before }
  claim if narrower.low == rate and bracket.total_excess(groups, rate) > 0 { after < before }

  last = groups.last() else return
  pins_more(groups[..groups.size - 1], bracket, rate, narrower)
  stays_outside(last, bracket.low, rate)
  stays_outside(last, rate, bracket.high)
}
