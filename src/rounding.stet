// Rounds each group's quota down or up, so that the shares use up the pool.
import graph { UnionFind }
import ./groups { Group }
import ./lots { Shares, max_shares }
import ./quotas { Quota }
import ./search { Ladder, Step }

// The choice of which groups to round up, starting with all of them rounded down.
pub type Rounding {
  pub readonly quotas: List<Quota>,
  spare: Size,  // the shares that rounding down leaves over
  ladders: List<Ladder>,
  queues: List<List<Size>>,  // the group that each step of each ladder rounds up
}

// Returns none if the pool is too small or too large for the groups' limits.
pub fn Rounding.of(groups: [Group], pool: Int) -> Rounding? {
  proved require quotas.are_valid(groups) and pool <= max_shares

  if not (quotas.least_pool(groups) <= pool <= quotas.most_pool(groups)) { return none }
  exact = quotas.divide(groups, pool)
  var spare = pool
  for i, group in groups { spare -= exact[i].whole * group.members.size }

  // The number of lots to round up is fixed, so the rounding errors are least in all when those
  // lots have the largest remainders in all.
  queues = queues_to_round_up(groups, exact)
  ladders = queues.map(queue => queue.map(i => {
    size = groups[i].members.size
    Step { size, gain: exact[i].remainder * size }
  }))

  Rounding { quotas: exact, spare, ladders, queues }
}

// A smaller unit can overtake a larger one only if their quotas have the same whole part. So such
// groups wait in one queue, largest first, if they have a phase in common.
fn queues_to_round_up(groups: [Group], exact: [Quota]) -> List<List<Size>> {
  inexact = List.filled_by(groups.size, i => Size(i)).filter(i => exact[i].remainder > 0)
  var linked = UnionFind.new(), leaders = Map<(Shares, Size), Size>()
  for i in inexact {
    for phase in groups[i].phases {
      _ = linked.union(i, leaders.get_or_insert((exact[i].whole, phase), i))
    }
  }

  inexact.group_by(i => linked.find(i)).values()
}

// Returns how far the closest rounding falls short of the pool.
pub fn Rounding.leftover(self) -> Size { @spare - search.largest_fit(@ladders, @spare) }

// Returns what each member of each group gets, in the fairest of the closest roundings.
pub fn Rounding.shares(self) -> List<Shares> {
  var shares = @quotas.map(quota => quota.whole)
  for at, count in search.best_climb(@ladders, @spare - @leftover()) {
    for i in @queues[at][..count] { shares[i] += 1 }
  }

  shares
}
