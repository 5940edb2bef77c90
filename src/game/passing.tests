import ./positions { fresh }

// How many of the hundred rolls end this way, for a pass from c2 to c6.
fn rolls_ending(outcome: Outcome, defenders: [Seen], form: Percent = 100) -> Int {
  (passer, receiver) = (Seen { ..fresh(2, :fixo, "c2"), form }, fresh(5, :pivot, "c6"))
  List
    .filled_by(100, roll => judge(passer, receiver, defenders, Roll(roll)))
    .count(pass => pass.outcome == outcome)
}

test "an open lane is never intercepted" {
  expect rolls_ending(:intercepted, [fresh(2, :fixo, each("a4", "c7", "c1"))]) == 0
  expect rolls_ending(:completed, []) == 96
}

test "the nearer a defender is to the lane, the more she takes" {
  expect ["c4", "c6", "c2", "d4"].map(at => rolls_ending(:intercepted, [fresh(6, :fixo, at)]))
    == [45, 12, 6, 5]
}

test "a tired passer loses more, and a tired defender takes less" {
  defender = fresh(6, :fixo, "c4")
  expect rolls_ending(:intercepted, [defender], form: 50) == 65
  expect rolls_ending(:stray, [], form: 50) == 9
  expect rolls_ending(:intercepted, [Seen { ..defender, form: 50 }]) == 31
}

test "each defender has her own share of the rolls, and a wall stops everything" {
  wall = [fresh(6, :fixo, "c3"), fresh(2, :left, "c4"), fresh(8, :right, "c5")]
  (passer, receiver) = (fresh(2, :fixo, "c2"), fresh(5, :pivot, "c6"))
  rolls: List<Roll> = [0, 44, 45, 92, 93, 99]
  expect rolls.map(roll => judge(passer, receiver, wall, roll).taken_by else 0)
    == [6, 6, 2, 2, 8, 8]
}
