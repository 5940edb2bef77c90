import random
import ./positions { fresh }

// How many of the hundred rolls end this way, for a pass from c2 to c6.
fn rolls_ending(outcome: Outcome, defenders: [Seen], form: Percent = 100) -> Int {
  (passer, receiver) = (Seen { ..fresh(2, :fixo, "c2"), form }, fresh(5, :pivot, "c6"))
  List
    .filled_by(100, roll => judge(passer, receiver, defenders, Roll(roll)))
    .count(pass => pass.outcome == outcome)
}

test "an open lane is never intercepted" {
  expect rolls_ending(:intercepted, [fresh(2, :fixo, each("a4", "c7", "c1"))]) == 0
  expect rolls_ending(:completed, []) == 96
}

test "the nearer a defender is to the lane, the more she takes" {
  expect ["c4", "c6", "c2", "d4"].map(at => rolls_ending(:intercepted, [fresh(6, :fixo, at)]))
    == [45, 12, 6, 5]
}

test "a tired passer loses more, and a tired defender takes less" {
  defender = fresh(6, :fixo, "c4")
  expect rolls_ending(:intercepted, [defender], form: 50) == 65
  expect rolls_ending(:stray, [], form: 50) == 9
  expect rolls_ending(:intercepted, [Seen { ..defender, form: 50 }]) == 31
}

test "each defender has her own share of the rolls, and a wall stops everything" {
  wall = [fresh(6, :fixo, "c3"), fresh(2, :left, "c4"), fresh(8, :right, "c5")]
  (passer, receiver) = (fresh(2, :fixo, "c2"), fresh(5, :pivot, "c6"))
  rolls: List<Roll> = [0, 33, 34, 69, 70, 99]
  expect rolls.map(roll => judge(passer, receiver, wall, roll).taken_by else 0)
    == [6, 6, 2, 2, 8, 8]
}

// Alone they'd have 49, 57, 53, 49 and 2. Rounding down leaves two rolls over, and the last with
// none.
test "a defender whose share rounds down to nothing gets one of the rolls left over" {
  wall = [
    fresh(1, :keeper, "c8"),
    fresh(2, :fixo, "b8"),
    fresh(6, :left, "d8"),
    fresh(8, :right, "d8"),
    Seen { ..fresh(9, :pivot, "c7"), form: 30 },
  ]

  (passer, receiver) = (Seen { ..fresh(4, :left, "a8"), form: 85 }, fresh(5, :right, "e8"))
  pass = judge(passer, receiver, wall, 99)
  expect pass.threats.map(threat => threat.chance) == [24, 27, 25, 23, 1] and pass.taken_by == 9
}

// Someone in this zone, with any shirt and in any form.
pub fn anyone_at(zone: Zone, edit dice: random.Rng) -> Seen {
  Seen { ..fresh(Shirt(dice.between(1, 9)), :pivot, "{zone}"), form: Percent(dice.between(0, 100)) }
}

// Up to five defenders, who all cover this lane.
pub fn crowd(ball: Zone, target: Zone, edit dice: random.Rng) -> List<Seen> {
  spots = court.all_zones().filter(spot => court.cover(ball, target, spot) is not none)
  shirts: List<Shirt> = [1, 2, 3, 4, 5, 6, 7, 8, 9]
  dice.sample(shirts, dice.between(0, 5)).sorted().map(shirt => {
    Seen { ..anyone_at(spots[dice.below(spots.size)], edit dice), shirt }
  })
}

test "each chance at a pass is the number of rolls on which it happens" (
  ball: Zone,
  target: Zone,
  seed: u64,
) {
  var dice = random.new(seed)
  (passer, receiver) = (anyone_at(ball, edit dice), anyone_at(target, edit dice))
  defenders = crowd(ball, target, edit dice)
  passes = List.filled_by(100, roll => judge(passer, receiver, defenders, Roll(roll)))
  Pass { threats: shown, stray_chance, .. } = passes[0]
  expect passes.all(pass => pass.threats == shown and pass.stray_chance == stray_chance)
  expect shown.map(it => it.shirt) == defenders.map(it => it.shirt)
  expect passes.count(pass => pass.outcome == :stray) == stray_chance
  for threat in shown {
    expect 1 <= threat.chance == passes.count(pass => pass.taken_by == threat.shirt)
  }
}
