// Searches for the combination of steps that has a given size. It's a knapsack problem, solved
// exactly, in a time that's at most the number of steps times the size.
import bitset { BitSet }

pub data Step { size: Size, gain: i128 } where gain >= 0

// A step can only be taken after all those before it on its ladder.
pub type Ladder = List<Step>

// Returns the largest size of a combination that doesn't exceed `limit`.
pub fn largest_fit(ladders: [Ladder], limit: Size) -> Size {
  var words = reachable_sizes(ladders)
  words.truncate(limit / 64 + 1)
  if edit words.get(limit / 64) is some(word) { word &= u64.max_value() >> (63 - limit % 64) }
  BitSet.of_words(words).last() else panic("taking no steps always fits")
}

fn full_size(ladder: Ladder) -> Int { ladder.sum(step => step.size) }

// Returns a bit for each size, which is set if some combination has that size.
fn reachable_sizes(ladders: [Ladder]) -> List<u64> {
  // Starting with the short ladders keeps the list short for as long as possible.
  order = List.filled_by(ladders.size, i => (full_size(ladders[i]), i)).sorted()
  var words: List<u64> = [1], largest = 0
  for (size, i) in order {
    words_before = largest / 64 + 1
    largest += size
    words.grow_to(largest / 64 + 2, 0)

    // Going downward keeps a ladder from being climbed twice.
    for from in reverse 0..words_before {
      word = words[from]
      var to = from * 64
      for step in ladders[i] {
        to += step.size
        words[to / 64] |= word <<% (to % 64)
        if to % 64 > 0 { words[to / 64 + 1] |= word >> (64 - to % 64) }
      }
    }
  }

  words
}

// Returns how many steps to take on each ladder, for the most gain with exactly this size.
// Some combination has to have that size. A tie favors the earlier ladders.
pub fn best_climb(ladders: [Ladder], size: Size) -> List<Size> {
  if size == 0 { return List.filled(ladders.size, 0) }
  if ladders.size < 2 { return [steps_to_reach(ladders[0], size)] }

  // Halving saves keeping a table of choices, which would take gigabytes for a city.
  half = ladders.size / 2
  first_size = best_split(ladders[..half], ladders[half..], size)
  best_climb(ladders[..half], first_size) + best_climb(ladders[half..], size - first_size)
}

fn steps_to_reach(ladder: Ladder, size: Size) -> Size {
  var reached = 0
  for at, step in ladder {
    reached += step.size
    if reached == size { return at + 1 }
  }

  panic("the ladder reaches this size")
}

// Returns how much of `size` should come from the first ladders.
fn best_split(first: [Ladder], second: [Ladder], size: Size) -> Size {
  second_gains = best_gains(second, size)
  var best: Size? = none, best_gain: i128 = 0
  for part, first_gain in best_gains(first, size) {
    second_gain = second_gains.get(size - part) else unreachable
    if first_gain == unreachable or second_gain == unreachable { continue }
    if first_gain + second_gain >= best_gain {
      best = part
      best_gain = first_gain + second_gain
    }
  }

  best else panic("some combination has this size")
}

const unreachable: i128 = -1

// Returns the most gain for each size, as far as `limit` or the largest combination.
fn best_gains(ladders: [Ladder], limit: Size) -> List<i128> {
  var gains: List<i128> = [0]
  for ladder in ladders {
    sizes_before = gains.size
    gains.grow_to(min(sizes_before + full_size(ladder), limit + 1), unreachable)
    for from in reverse 0..sizes_before {
      var to = from, gain = gains[from]
      if gain == unreachable { continue }
      for step in ladder {
        to += step.size
        if to >= gains.size { break }
        gain += step.gain
        if gain > gains[to] { gains[to] = gain }
      }
    }
  }

  gains
}
