// Sizes go past 64, so that they cross the words of the bit set.
type DrawnSize = Int where 1 <= it <= 140
type DrawnLadder = List<(DrawnSize, u8)> where it.size <= 3
type DrawnLadders = List<DrawnLadder> where it.size <= 5

fn climbed(steps: [Step]) -> Step {
  Step { size: steps.sum(step => step.size), gain: steps.sum(step => step.gain) }
}

fn every_combination(ladders: [Ladder]) -> List<Step> {
  first = ladders.first() else return [climbed([])]
  every_combination(ladders[1..])
    .flat_map(rest => List.filled_by(first.size + 1, n => climbed([rest, climbed(first[..n])])))
}

test "the search agrees with trying every combination" (drawn: DrawnLadders, target: u16) {
  ladders = drawn.map(ladder => ladder.map(((size, gain)) => Step { size, gain }))
  limit = Int(target) % 700
  fitting = every_combination(ladders).filter(it => it.size <= limit)
  best = fitting.max_by(it => (it.size, it.gain)) else panic("taking no steps always fits")

  expect largest_fit(ladders, limit) == best.size
  counts = best_climb(ladders, best.size)
  expect climbed(List.filled_by(ladders.size, i => climbed(ladders[i][..counts[i]]))) == best
}

test "the best step is passed over if it can't lead to the size" {
  ladders: List<Ladder> = [
    [Step { size: 3, gain: 27 }],
    [Step { size: 2, gain: 8 }],
    [Step { size: 2, gain: 5 }],
  ]

  expect best_climb(ladders, 4) == [0, 1, 1]
  expect largest_fit(ladders, 6) == 5
}

test "a tie goes to the earlier ladders" {
  ladder: Ladder = [Step { size: 1, gain: 5 }]
  expect best_climb(List.filled(5, ladder), 3) == [1, 1, 1, 0, 0]
}
