// Rounds each group's quota down or up, so that the shares use up the pool.
part proofs/rounding

import graph { UnionFind }
import ./groups { Group, member_count, ranks_above }
import ./lots { Shares, max_shares }
import ./quotas { Quota, Rate, max_area }
import ./search { Ladder }
import ./ways { Way, is_rising, is_way, keeps_order, max_searched, queued_size }

// The choice of which groups to round up, starting with all of them rounded down.
pub type Rounding {
  pub readonly groups: ProofOnly<List<Group>>,
  pub readonly pool: ProofOnly<Int>,
  pub readonly quotas: List<Quota>,
  pub readonly leftover: Size,       // how far the closest rounding falls short of the pool
  pub readonly is_exhaustive: Bool,  // if not, one that wasn't tried may come closer
  spare: Size,                       // the shares that rounding down leaves over
  queues: List<List<Size>>,
  ladders: List<Ladder>,     // one for each queue
  options: List<List<Way>>,  // the way that each rung of each ladder stands for
}
  claim quotas.are_valid(@groups) and quotas.are_exact(@groups, @pool, @quotas)
  claim are_usable(@groups, @quotas)
  claim @pool <= max_shares
    and @spare == @pool - handed_out(@groups, @quotas.map(quota => quota.whole))
  claim are_queues(@groups, @quotas, @queues)
  claim are_options(@groups, @queues, @options)
    and are_ladders(@options, @ladders)
    and search.are_small(@ladders)
  // No way of climbing the ladders leaves fewer shares over.
  claim @leftover <= @spare and search.can_reach(@ladders, @spare - @leftover)
  claim every less in 0..@leftover { not search.can_reach(@ladders, @spare - less) }

// The total, if each member of `groups[i]` gets `shares[i]`.
pub spec fn handed_out(groups: [Group], shares: [Shares]) -> Int {
  range_list(0, groups.size).sum(i => (shares.get(i) else 0) * groups[i].members.size)
}

pub spec fn are_rounded(exact: [Quota], shares: [Shares]) -> Bool {
  shares.size == exact.size
    and every i, share in shares { exact[i].whole <= share <= exact[i].rounded_up() }
}

// Each group is rounded down or up, within its limits, and none passes one that ranks above it.
pub spec fn is_rounding(groups: [Group], exact: [Quota], shares: [Shares]) -> Bool {
  exact.size == groups.size
    and are_rounded(exact, shares)
    and (every i, share in shares { groups[i].least <= share <= groups[i].most })
    and every later in 0..groups.size {
      every i in 0..later {
        if ranks_above(groups[i], groups[later]) { shares[i] >= shares[later] }
      }
    }
}

// Their quotas have the same whole part, and they have a phase in common.
pub spec fn are_rivals(groups: [Group], exact: [Quota], i: Int, j: Int) -> Bool {
  0 <= i < groups.size
    and 0 <= j < groups.size
    and exact.size == groups.size
    and exact[i].whole == exact[j].whole
    and any phase in groups[i].phases { groups[j].phases.has(phase) }
}

// Each group that's rounded up is in a queue with all of its rivals, and has waited its turn there.
pub spec fn takes_turns(groups: [Group], exact: [Quota], shares: [Shares]) -> Bool {
  shares.size == exact.size and every i, share in shares {
    share <= exact[i].whole or any queue: List<Size> {
      queue.has(i) and is_queue(groups, exact, queue) and is_in_turn(exact, queue, shares)
    }
  }
}

// Some way of rounding the pool's exact shares uses it up, and keeps the long queues in order.
pub spec fn can_use_up(groups: [Group], pool: Int) -> Bool {
  any exact: List<Quota> {
    any shares: List<Shares> {
      quotas.are_exact(groups, pool, exact)
        and are_rounded(exact, shares)
        and takes_turns(groups, exact, shares)
        and handed_out(groups, shares) == pool
    }
  }
}

// Returns none if the pool is too small or too large for the groups' limits.
pub fn Rounding.of(groups: [Group], pool: Int) -> Rounding? {
  proved require quotas.are_valid(groups) and pool <= max_shares
  claim never panics
  claim (result is not none) == quotas.allow_pool(groups, pool)
  claim if result is some(rounding) { rounding.groups == groups and rounding.pool == pool }

  if not (quotas.least_pool(groups) <= pool <= quotas.most_pool(groups)) { return none }
  exact = quotas.divide(groups, pool)
  proof exact_quotas_are_usable(groups, pool, exact)
  queues = queues_to_round_up(groups, exact)
  options = options_of(groups, exact, queues)

  // The number of lots to round up is fixed, so the rounding errors are least in all when those
  // lots have the largest remainders in all. So that's what a Gain counts first.
  ladders = options.map(listed => listed.map(way => way.rung))
  proof ladders_are_small(groups, queues, options, ladders)
  spare = spare_shares(groups, pool, exact)
  Rounding {
    groups: proof_only(groups),
    pool: proof_only(pool),
    quotas: exact,
    leftover: spare - search.largest_fit(ladders, spare),
    is_exhaustive: queues.all(queue => ways.is_exhaustive(groups, queue)),
    spare,
    queues,
    ladders,
    options,
  }
}

// Returns what's left of the pool if every quota is rounded down.
pub fn spare_shares(groups: [Group], pool: Int, exact: [Quota]) -> Size {
  spec wholes = exact.map(quota => quota.whole)
  proved require exact.size == groups.size and handed_out(groups, wholes) <= pool <= max_shares
  claim never panics
  claim result == pool - handed_out(groups, wholes)

  var spare = pool
  for i, group in groups {
    invariant spare
      == pool - range_list(0, i).sum(at => (wholes.get(at) else 0) * groups[at].members.size)

    prove range_list(0, i + 1).sum(at => (wholes.get(at) else 0) * groups[at].members.size)
      <= handed_out(groups, wholes)
    spare -= exact[i].whole * group.members.size
  }

  spare
}

fn options_of(groups: [Group], exact: [Quota], queues: [List<Size>]) -> List<List<Way>> {
  proved require quotas.are_valid(groups)
    and are_usable(groups, exact)
    and are_queues(groups, exact, queues)
  claim never panics
  claim are_options(groups, queues, result)

  queues.map(queue => ways.of(groups, exact, queue))
}

// A smaller unit can overtake a larger one only if their quotas have the same whole part. So such
// groups wait in one queue, largest first, if they have a phase in common.
fn queues_to_round_up(groups: [Group], exact: [Quota]) -> List<List<Size>> {
  proved require quotas.are_valid(groups) and exact.size == groups.size
  claim never panics
  claim are_queues(groups, exact, result)

  inexact = List.filled_by(groups.size, i => Size(i)).filter(i => exact[i].remainder > 0)
  labels = link(groups, exact, inexact)
  by_label = inexact.group_by(i => labels[i])
  queues = by_label.values()

  proof labels_make_queues(groups, exact, inexact, labels, by_label)
  queues
}

// Returns a label for each group, which is the same for just those that wait in one queue.
pub fn link(groups: [Group], exact: [Quota], inexact: [Size]) -> List<Size> {
  proved require exact.size == groups.size
    and groups.size < 1 << 32
    and every i in inexact { i < groups.size }
  claim never panics
  claim are_labels(groups, exact, inexact, result)
  claim joins_only_rivals(groups, exact, inexact, result)

  var linked = UnionFind.new(), leaders = Map<(Shares, Size), Size>()
  for at, i in inexact {
    invariant are_leaders(groups, exact, inexact, leaders)

    for count, phase in groups[i].phases {
      invariant are_leaders(groups, exact, inexact, leaders)
      invariant links_only_rivals(groups, exact, inexact, linked)
      invariant every done in inexact[..at] {
        every other in groups[done].phases {
          follows_leader(linked, leaders, (exact[done].whole, other), done)
        }
      }

      invariant every other in groups[i].phases[..count] {
        follows_leader(linked, leaders, (exact[i].whole, other), i)
      }

      _ = linked.union(i, leaders.get_or_insert((exact[i].whole, phase), i))
    }
  }

  linked.labels(groups.size)
}

// Returns what each member of each group gets, in the fairest of the closest roundings.
pub fn Rounding.shares(self) -> List<Shares> {
  claim never panics except ["deep recursion"]
  claim is_rounding(@groups, @quotas, result)
  claim handed_out(@groups, result) == @pool - @leftover

  counts = search.best_climb(@ladders, @spare - @leftover)
  chosen = List.filled_by(counts.size, at => @chosen(at, counts[at]))
  var shares = @quotas.map(quota => quota.whole)
  for at, picked in chosen {
    invariant every i, share in shares { share == @quotas[i].whole + Int(is_chosen(chosen, at, i)) }

    invariant handed_out(@groups, shares)
      == @pool - @spare + search.heights(@ladders, counts)[..at].sum()

    prove every i in picked { not is_chosen(chosen, at, i) }
    prove every i in 0..shares.size {
      is_chosen(chosen, at + 1, i) == (is_chosen(chosen, at, i) or picked.has(i))
    }

    round_up(edit shares, picked, @groups)
  }

  proof choice_is_rounding(@groups, @quotas, @queues, chosen, shares)
  shares
}

// Returns the groups that are rounded up by climbing `count` rungs of one ladder.
fn Rounding.chosen(self, at: Size, count: Size) -> List<Size> {
  proved require at < @ladders.size and count <= @ladders[at].size
  claim never panics
  claim keeps_order(@groups, @queues[at], result)
  claim queued_size(@groups, result) == search.height(@ladders[at], count)

  if count == 0 { [] } else { @options[at][count - 1].chosen(@queues[at]) }
}

fn round_up(edit shares: [Shares], chosen: [Size], groups: ProofOnly<List<Group>>) {
  proved require shares.size == groups.size and is_rising(chosen)
  proved require every i in chosen { i < shares.size and shares[i] < max_shares }
  claim never panics
  claim every i, share in shares { share == (old shares)[i] + Int(chosen.has(i)) }
  claim handed_out(groups, shares) == handed_out(groups, old shares) + queued_size(groups, chosen)

  for at, i in chosen {
    invariant handed_out(groups, shares)
      == handed_out(groups, old shares) + queued_size(groups, chosen[..at])

    spec before = shares
    shares[i] += 1
    proof one_group_more(groups, before, shares, i)
  }
}
