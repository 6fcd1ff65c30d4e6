fn Rounds.run(edit self, turns: Int) -> List<Int> {
  var served = List<Int>()
  for _ in 0..turns { served.push(Int(@take_turn() else break)) }
  served
}

fn rounds_of(count: Int) -> Rounds {
  var rounds = Rounds()
  for id in 0..count { rounds.join(FolderId(id)) }
  rounds.begin()
  rounds
}

test "folders keep their order, and a newcomer waits only for those that were there" {
  var rounds = rounds_of(4)
  expect rounds.run(2) == [0, 1]
  rounds.join(FolderId(9))
  expect rounds.run(99) == [2, 3]
  rounds.begin()
  expect rounds.run(99) == [0, 1, 9, 2, 3] and rounds.number == 2
}

test "a folder that leaves has no turn, unless it's back in time" {
  var rounds = rounds_of(4)
  rounds.leave(FolderId(1))
  rounds.leave(FolderId(2))
  rounds.join(FolderId(2))
  expect rounds.run(99) == [0, 2, 3]
  rounds.begin()
  expect rounds.run(99) == [0, 2, 3]
}

test "leaving and joining again doesn't earn a second turn" {
  var rounds = rounds_of(2)
  expect rounds.run(1) == [0]
  rounds.leave(FolderId(0))
  rounds.join(FolderId(0))
  expect rounds.run(99) == [1]
}
