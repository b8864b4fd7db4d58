import ./samples { new, promised, registered, unbuilt }

fn limits(lots: [Lot]) -> List<(Shares, Shares)> {
  gather(lots).map(group => (group.least, group.most))
}

test "new units of one area form a group, whatever their phase" {
  lots = new("A", 50) + unbuilt("C", 50) + new("A", 70) + new("B", 50) + registered("D", 50, 9)
  expect gather(lots).map(group => group.members) == [[2], [0, 3], [1]]
}

test "every unit needs a share, even if it's unbuilt" {
  expect limits(new("A", 50) + unbuilt("B", 500, 8)) == [(1, max_shares), (8, max_shares)]
}

test "registered units limit the new ones of their phase" {
  around = registered("A", 40, 10) + registered("A", 50, 15) + registered("A", 60, 20)
  expect limits(around + new("A", 50)) == [(10, 20)]
  expect limits(around + new("B", 50)) == [(1, max_shares)]
}

test "a twin carries a limit into its own phase" {
  lots = registered("A", 40, 10)
    + registered("A", 60, 20)
    + new("A", 50)
    + new("B", 30)
    + new("B", 50)
    + new("B", 70)
  expect limits(lots) == [(10, max_shares), (10, 20), (1, 20)]
}

test "a promise fixes its twins, and limits the other units of their phases" {
  lots = promised("A", 50, 15) + new("B", 30) + new("B", 50) + new("B", 70) + new("C", 60)
  expect limits(lots) == [(15, max_shares), (1, max_shares), (15, 15), (1, 15)]
}

test "no share fits between registered units that are out of order" {
  lots = registered("A", 40, 20) + new("A", 50) + registered("A", 60, 10)
  expect gather(lots) fails :no_room(_, 20, 10)
}
