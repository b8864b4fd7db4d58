import random
import ./lots { WeightedArea }

test "the ways have the most gain of any set that keeps each phase in order" (seed: u32) {
  var rng = random.new(seed)
  queue = List.filled_by(1 + rng.below(9), i => Size(i))
  exact = queue.map(_ => Quota { whole: 1, remainder: 1 + rng.below(9), denominator: 10 })
  groups = queue.map(i => Group {
    members: List.filled(1 + rng.below(3), 0),
    phases: [rng.below(6), 6 + rng.below(6)],
    area: WeightedArea.units(100 - 10 * i - rng.below(10)),
    least: 1,
    most: 2,
  })

  var best = Map<Size, Gain>()
  for set in 0..1 << queue.size {
    (up, down) = (queue.filter(i => (set >> i) % 2 == 1), queue.filter(i => (set >> i) % 2 == 0))
    overtakes =
      up.any(i => down.any(j => j < i and groups[i].phases.any(it => groups[j].phases.has(it))))
    if overtakes { continue }
    edit gain = best.get_or_insert(up.sum(i => groups[i].members.size), Gain {})
    remainders = up.sum(i => exact[i].remainder * groups[i].members.size)
    area = up.sum(i => groups[i].area.units * groups[i].members.size)
    if (remainders, area) > (gain.remainders, gain.area) { gain = Gain { remainders, area } }
  }

  listed = of(groups, exact, queue)
  expect listed.size == best.size and Map.of(listed, way => (way.rung.size, way.rung.gain)) == best
}
