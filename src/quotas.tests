import ./groups { gather }
import ./lots { Lot, WeightedArea }
import ./samples { new, registered, unbuilt }

fn tenths(lots: [Lot], pool: Int) -> List<Int> {
  divide(gather(lots), pool)
    .map(quota => quota.whole * 10 + Int(quota.remainder * 10 / quota.denominator))
}

test "quotas are in proportion to area" {
  expect tenths(new("A", 30) + new("A", 10, 2) + unbuilt("B", 50), 25) == [75, 25, 125]
  expect tenths([], 0) == []
}

test "a tiny unit is lifted to one share, at the others' cost" {
  expect tenths(new("A", 300) + new("A", 100) + new("A", 1), 11) == [75, 25, 10]
}

test "what a capped unit can't take goes to the others" {
  expect tenths(registered("A", 60, 10) + new("A", 50) + unbuilt("B", 50), 100) == [100, 900]
}

type Small = Int where 1 <= it <= 9
data Drawn { count: Small, area: Small, least: Small, room: Small }

test "quotas add up, stay in their limits, and differ in rate only at a limit" (
  drawn: List<Drawn>,
  offset: u16,
) {
  groups = drawn.map(it => Group {
    members: List.filled(it.count, 0),
    phases: [],
    area: WeightedArea.units(it.area),
    least: it.least,
    most: it.least + it.room - 1,
  })

  pool = Int(least_pool(groups) + offset % (most_pool(groups) - least_pool(groups) + 1))
  quotas = divide(groups, pool)
  scale = quotas.first()?.denominator else 1
  scaled = quotas.map(quota => scale * quota.whole + quota.remainder)
  var sum: i128 = 0
  for i, a in groups {
    sum += scaled[i] * a.members.size
    expect scale * a.least <= scaled[i] <= scale * a.most
    for j, b in groups {
      if scaled[i] * b.area.units < scaled[j] * a.area.units {
        expect scaled[i] == scale * a.most or scaled[j] == scale * b.least
      }
    }
  }

  expect sum == scale * pool
}
