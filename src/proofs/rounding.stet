// Why climbing the ladders keeps each phase in order, and hands out as many shares as it should.
part of rounding

spec fn is_ahead(a: Quota, b: Quota) -> Bool {
  a.whole > b.whole or (a.whole == b.whole and a.remainder >= b.remainder)
}

// The quotas are within their limits, and in the groups' order.
spec fn are_usable(groups: [Group], exact: [Quota]) -> Bool {
  exact.size == groups.size
    and (every i, quota in exact {
      groups[i].least <= quota.whole
        and quota.rounded_up() <= groups[i].most
        and quota.remainder < max_area
    })
    and every later in 0..groups.size {
      every i in 0..later {
        if ranks_above(groups[i], groups[later]) { is_ahead(exact[i], exact[later]) }
      }
    }
}

pub spec fn is_queue(groups: [Group], exact: [Quota], queue: [Size]) -> Bool {
  exact.size == groups.size and is_rising(queue) and every i in queue {
    i < groups.size and exact[i].remainder > 0 and every other in 0..groups.size {
      if exact[other].remainder > 0 and are_rivals(groups, exact, i, other) { queue.has(other) }
    }
  }
}

// If the queue is long, none of its groups is rounded up before an earlier one.
pub spec fn is_in_turn(exact: [Quota], queue: [Size], shares: [Shares]) -> Bool {
  queue.size <= max_searched or every later in queue {
    every first in queue {
      if first < later and is_up(exact, shares, later) { is_up(exact, shares, first) }
    }
  }
}

pub spec fn is_up(exact: [Quota], shares: [Shares], i: Int) -> Bool {
  0 <= i < exact.size and i < shares.size and shares[i] > exact[i].whole
}

spec fn are_queues(groups: [Group], exact: [Quota], queues: [List<Size>]) -> Bool {
  (every queue in queues { is_queue(groups, exact, queue) })
    and (every later in 0..queues.size {
      every at in 0..later {
        every i in queues[at] { not queues[later].has(i) }
      }
    })
    and queues.sum(queue => queued_size(groups, queue)) <= member_count(groups)
}

spec fn are_options(groups: [Group], queues: [List<Size>], options: [List<Way>]) -> Bool {
  options.size == queues.size and every at, queue in queues {
    every way in options[at] {
      is_way(groups, queue, way) and (queue.size <= max_searched or way.others.is_empty())
    }
  }
}

spec fn are_ladders(options: [List<Way>], ladders: [Ladder]) -> Bool {
  ladders.size == options.size and every at, ladder in ladders {
    ladder.size == options[at].size and every i, rung in ladder { rung == options[at][i].rung }
  }
}

spec fn follows_leader(
  linked: UnionFind,
  leaders: Map<(Shares, Size), Size>,
  key: (Shares, Size),
  i: Size,
) -> Bool {
  leaders.get(key) is some(leader) and linked.smallest_in_set(leader) == linked.smallest_in_set(i)
}

spec fn are_leaders(
  groups: [Group],
  exact: [Quota],
  inexact: [Size],
  leaders: Map<(Shares, Size), Size>,
) -> Bool {
  exact.size == groups.size and every key, leader in leaders {
    leader < groups.size
      and inexact.has(leader)
      and exact[leader].whole == key.0
      and groups[leader].phases.has(key.1)
  }
}

// Of any two rivals among these groups, the set has both or neither.
pub spec fn keeps_rivals(groups: [Group], exact: [Quota], among: [Size], set: [Size]) -> Bool {
  every i in among {
    every j in among {
      if are_rivals(groups, exact, i, j) { set.has(i) == set.has(j) }
    }
  }
}

// No set can part two groups with one label without parting two rivals.
pub spec fn joins_only_rivals(
  groups: [Group],
  exact: [Quota],
  among: [Size],
  labels: [Size],
) -> Bool {
  labels.size == groups.size and (every i in among { i < groups.size }) and every set: List<Size> {
    if keeps_rivals(groups, exact, among, set) {
      every i in among {
        every j in among {
          if labels[i] == labels[j] { set.has(i) == set.has(j) }
        }
      }
    }
  }
}

// The same, of the sets that have been linked so far.
spec fn links_only_rivals(
  groups: [Group],
  exact: [Quota],
  among: [Size],
  linked: UnionFind,
) -> Bool {
  every set: List<Size> {
    if keeps_rivals(groups, exact, among, set) {
      every i in among { set.has(i) == set.any(j => j == linked.smallest_in_set(i)) }
    }
  }
}

spec fn are_labels(groups: [Group], exact: [Quota], inexact: [Size], labels: [Size]) -> Bool {
  labels.size == groups.size and exact.size == groups.size and every i in inexact {
    every j in inexact {
      i < groups.size
        and j < groups.size
        and if are_rivals(groups, exact, i, j) { labels[i] == labels[j] }
    }
  }
}

// One of the first `done` queues has rounded this group up.
spec fn is_chosen(chosen: [List<Size>], done: Int, i: Int) -> Bool {
  require done <= chosen.size

  any at in 0..done {
    any picked in chosen[at] { picked == i }
  }
}

proof fn quota_is_within_limits(rate: Rate, group: Group, quota: Quota) {
  require rate.gives(group, quota), group.least <= group.most
  claim group.least <= quota.whole and quota.rounded_up() <= group.most
}

proof fn rounding_down_fits(rate: Rate, groups: [Group], wholes: [Shares], count: Int) {
  require 0 <= count <= groups.size, wholes.size == groups.size
  require every i, whole in wholes { whole * rate.area <= rate.exact_share(groups[i]) }
  claim range_list(0, count).sum(i => (wholes.get(i) else 0) * groups[i].members.size) * rate.area
    <= rate.exact_total(groups[..count])
  decreases count

  if count == 0 { return }
  rounding_down_fits(rate, groups, wholes, count - 1)
}

pub proof fn exact_quotas_are_usable(groups: [Group], pool: Int, exact: [Quota]) {
  require quotas.are_valid(groups), quotas.are_exact(groups, pool, exact)

  spec wholes = exact.map(quota => quota.whole)
  claim are_usable(groups, exact) and handed_out(groups, wholes) <= pool

  prove every rate: Rate {
    if rate.exact_total(groups) == pool * rate.area
        and every i, quota in exact { rate.gives(groups[i], quota) } {
      are_usable(groups, exact) and handed_out(groups, wholes) <= pool
    }
  } by {
    prove every i, quota in exact {
      groups[i].least <= quota.whole and quota.rounded_up() <= groups[i].most
    } by {
      quota_is_within_limits(rate, groups[i], quota)
    }

    prove every later in 0..groups.size {
      every i in 0..later {
        if ranks_above(groups[i], groups[later]) { is_ahead(exact[i], exact[later]) }
      }
    }

    rounding_down_fits(rate, groups, wholes, groups.size)
  }
}

proof fn ladders_are_small(
  groups: [Group],
  queues: [List<Size>],
  options: [List<Way>],
  ladders: [Ladder],
) {
  require are_options(groups, queues, options), are_ladders(options, ladders)
  claim search.total_size(ladders) <= queues.sum(queue => queued_size(groups, queue))

  prove every at, ladder in ladders { search.top(ladder) <= queued_size(groups, queues[at]) }
}

proof fn labels_make_queues(
  groups: [Group],
  exact: [Quota],
  inexact: [Size],
  labels: [Size],
  by_label: Map<Size, List<Size>>,
) {
  require are_labels(groups, exact, inexact, labels), is_rising(inexact)
  require every i in inexact {
    i < groups.size and exact[i].remainder > 0 and by_label.has(labels[i])
  }

  require every i in 0..groups.size {
    if exact[i].remainder > 0 { inexact.has(i) }
  }

  require every label, queue in by_label {
    identical(queue, inexact.filter(i => (labels.get(i) else 0) == label))
  }

  require queued_size(groups, inexact) <= member_count(groups)
  claim are_queues(groups, exact, by_label.entry_list().map(entry => entry.value))

  prove every label, queue in by_label { is_queue(groups, exact, queue) } by {
    prove every i in queue { inexact.has(i) and labels[i] == label }
  }

  sum_by_groups(
    inexact,
    i => labels.get(i) else 0,
    by_label,
    i => groups.get(i)?.members.size else 0,
  )
}

proof fn one_group_more(groups: [Group], before: [Shares], after: [Shares], at: Int) {
  require before.size == groups.size, after.size == groups.size, 0 <= at < groups.size
  require every i, share in after { share == before[i] + Int(i == at) }
  claim handed_out(groups, after) == handed_out(groups, before) + groups[at].members.size

  sum_differs_at(
    range_list(0, groups.size),
    at,
    i => (after.get(i) else 0) * (groups.get(i)?.members.size else 0),
    i => (before.get(i) else 0) * (groups.get(i)?.members.size else 0),
  )
}

proof fn choice_is_rounding(
  groups: [Group],
  exact: [Quota],
  queues: [List<Size>],
  chosen: [List<Size>],
  shares: [Shares],
) {
  require are_usable(groups, exact), are_queues(groups, exact, queues)
  require chosen.size == queues.size, shares.size == groups.size
  require every at, queue in queues { keeps_order(groups, queue, chosen[at]) }
  require every i, share in shares {
    share == exact[i].whole + Int(is_chosen(chosen, chosen.size, i))
  }

  claim is_rounding(groups, exact, shares)

  prove every i in 0..groups.size {
    if is_chosen(chosen, chosen.size, i) { exact[i].remainder > 0 }
  }
}

// `size` lots are rounded up, which are all in the first `done` queues or else `picked`.
spec fn Rounding.is_partial(self, done: Int, picked: [Size], size: Int, shares: [Shares]) -> Bool {
  require done <= @queues.size

  are_rounded(@quotas, shares)
    and handed_out(@groups, shares) == @pool - @spare + size
    and every i, share in shares {
      share == @quotas[i].whole or is_chosen(@queues, done, i) or any j in picked { j == i }
    }
    and (every i in picked { is_up(@quotas, shares, i) })
    and every at in 0..done { is_in_turn(@quotas, @queues[at], shares) }
}

spec fn Rounding.has_partial(self, done: Int, picked: [Size], size: Int) -> Bool {
  require done <= @queues.size

  any shares: List<Shares> { @is_partial(done, picked, size, shares) }
}

proof fn picking_adds(rounding: Rounding, done: Int, picked: [Size], size: Int) {
  require 0 <= done < rounding.queues.size, rounding.has_partial(done, [], size)
  require is_rising(picked), every i in picked { rounding.queues[done].has(i) }
  claim rounding.has_partial(done, picked, size + queued_size(rounding.groups, picked))
  decreases picked.size

  last = picked.last() else return
  rest = picked[..picked.size - 1]
  picking_adds(rounding, done, rest, size)
  prove last < rounding.groups.size
    and rounding.quotas[last].remainder > 0
    and rounding.quotas[last].whole < max_shares
  up = rounding.quotas[last].whole + 1
  prove every shares: List<Shares> {
    if rounding.is_partial(done, rest, size + queued_size(rounding.groups, rest), shares) {
      rounding.has_partial(done, picked, size + queued_size(rounding.groups, picked))
    }
  } by {
    one_group_more(rounding.groups, shares, shares.with_item_at(last, up), last)
  }
}

proof fn reaching_rounds(rounding: Rounding, done: Int, size: Int) {
  require 0 <= done <= rounding.queues.size, search.can_reach(rounding.ladders[..done], size)
  claim rounding.has_partial(done, [], size)
  decreases done

  if done == 0 { return }

  at = done - 1
  ladder = rounding.ladders[at]
  prove every count in 0..ladder.size + 1 {
    if search.can_reach(rounding.ladders[..at], size - search.height(ladder, count)) {
      rounding.has_partial(done, [], size)
    }
  } by {
    reaching_rounds(rounding, at, size - search.height(ladder, count))
    climbing_adds(rounding, at, count, size - search.height(ladder, count))
  }
}

proof fn climbing_adds(rounding: Rounding, at: Int, count: Int, size: Int) {
  require 0 <= at < rounding.queues.size, 0 <= count <= rounding.ladders[at].size
  require rounding.has_partial(at, [], size)

  spec higher = size + search.height(rounding.ladders[at], count)
  claim rounding.has_partial(at + 1, [], higher)

  picked = if rounding.options[at].get(count - 1) is some(way) {
    rounding.queues[at][..way.prefix_size] + way.others
  } else {
    []
  }

  picking_adds(rounding, at, picked, size)
  prove every shares: List<Shares> {
    if rounding.is_partial(at, picked, higher, shares) {
      rounding.is_partial(at + 1, [], higher, shares)
    }
  }
}

pub proof fn no_leftover_uses_up(rounding: Rounding) {
  claim if rounding.leftover == 0 { can_use_up(rounding.groups, rounding.pool) }

  reaching_rounds(rounding, rounding.queues.size, rounding.spare - rounding.leftover)
}

pub proof fn leftover_is_above_least(rounding: Rounding) {
  spec groups = rounding.groups
  claim rounding.leftover <= rounding.pool - groups.sum(group => group.least * group.members.size)
}

pub proof fn handed_out_is_within_limits(groups: [Group], shares: [Shares]) {
  require shares.size == groups.size
  claim if every i, share in shares { share >= groups[i].least } {
    handed_out(groups, shares) >= groups.sum(group => group.least * group.members.size)
  }

  claim if every i, share in shares { share == groups[i].least } {
    handed_out(groups, shares) == groups.sum(group => group.least * group.members.size)
  }

  if groups.size == 0 { return }
  handed_out_is_within_limits(groups[..groups.size - 1], shares[..groups.size - 1])
}
