// Sizes go past 64, so that they cross the words of the bit set.
type DrawnSize = Int where 1 <= it <= 140
type DrawnLadder = List<(DrawnSize, u8, u8)> where it.size <= 3
type DrawnLadders = List<DrawnLadder> where it.size <= 5

fn combined(rungs: [Rung]) -> Rung {
  (remainders, area) = (rungs.sum(rung => rung.gain.remainders), rungs.sum(rung => rung.gain.area))
  Rung { size: rungs.sum(rung => rung.size), gain: Gain { remainders, area } }
}

fn rung_of(size: Size, remainders: Int, area: Int = 0) -> Rung {
  Rung { size, gain: Gain { remainders, area } }
}

fn every_combination(ladders: [Ladder]) -> List<Rung> {
  first = ladders.first() else return [combined([])]
  every_combination(ladders[1..])
    .flat_map(rest => [rest] + first.map(rung => combined([rest, rung])))
}

test "the search agrees with trying every combination" (drawn: DrawnLadders, target: u16) {
  ladders =
    drawn.map(ladder => ladder.map(((size, remainders, area)) => rung_of(size, remainders, area)))
  limit = Int(target) % 700
  fitting = every_combination(ladders).filter(it => it.size <= limit)
  best = fitting.max_by(it => (it.size, it.gain.remainders, it.gain.area))
    else panic("taking no rungs always fits")

  expect largest_fit(ladders, limit) == best.size
  counts = best_climb(ladders, best.size)
  reached = List.filled_by(ladders.size, i => combined(ladders[i][..counts[i]].last_items(1)))
  expect combined(reached) == best
}

test "the best rung is passed over if it can't lead to the size" {
  ladders: List<Ladder> = [[rung_of(3, 27)], [rung_of(2, 8)], [rung_of(2, 5)]]

  expect best_climb(ladders, 4) == [0, 1, 1]
  expect largest_fit(ladders, 6) == 5
}

test "area settles only a tie in the remainders" {
  expect best_climb([[rung_of(1, 5, 1)], [rung_of(1, 5, 2)], [rung_of(1, 4, 9)]], 1) == [0, 1, 0]
  expect best_climb([[rung_of(1, 5, 1), rung_of(1, 5, 2), rung_of(1, 4, 9)]], 1) == [2]
}

test "a tie goes to the earlier ladders" {
  ladder: Ladder = [rung_of(1, 5)]
  expect best_climb(List.filled(5, ladder), 3) == [1, 1, 1, 0, 0]
}

test "of rungs with one size, the first with the most gain is taken" {
  ladder = [5, 7, 7].map(gain => rung_of(1, gain))
  expect best_climb([ladder], 1) == [2]
}
