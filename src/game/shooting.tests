import random
import ./passing { anyone_at, crowd }
import ./positions { fresh }

// How many of the hundred rolls are goals for the best striker.
fn goals(from: Str, defender: Str, kick: Kick = :open_play) -> Int {
  defenders = [fresh(1, :keeper, "c8"), fresh(6, :fixo, defender)]
  List
    .filled_by(100, roll => judge(fresh(5, :pivot, from), kick, defenders, Roll(roll)))
    .count(shot => shot.outcome == :goal)
}

expect goals("c7", "a1") > goals("c6", "a1") > goals("a6", "a1") > goals("c3", "a1")
expect goals("c6", "a1") > goals("c6", "c7") > goals("c6", "c6")
expect goals("c7", "c7", :penalty) == 81 and goals("c6", "c7", :ten_metres) == 46

test "each chance at a shot is the number of rolls on which it happens" (ball: Zone, seed: u64) {
  var dice = random.new(seed)
  (shooter, kick) = (anyone_at(ball, edit dice), each(Kick.all))
  defenders = crowd(ball, court.their_goal, edit dice)
  shots = List.filled_by(100, roll => judge(shooter, kick, defenders, Roll(roll)))
  Shot { threats, goal_chance, .. } = shots[0]
  expect shots.all(shot => shot.threats == threats and shot.goal_chance == goal_chance)
  expect shots.count(shot => shot.outcome == :goal) == goal_chance
  for threat in threats {
    expect 1 <= threat.chance == shots.count(shot => shot.taken_by == threat.shirt)
  }
}
