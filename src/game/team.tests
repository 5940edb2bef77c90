fn house_team() -> Team { Team.new(:home, plan.house_plan()) }

fn names_drawn(team: Team, counter: Bool) -> List<Text> {
  var dice = random.new(1), names = List<Text>()
  for _ in 0..700 {
    if team.choose_pattern(counter, edit dice) is some(chosen) { names.push(chosen.name) }
  }

  names
}

test "patterns are drawn by weight, and counters only after winning the ball" {
  drawn = names_drawn(house_team(), false)
  expect 260 < drawn.count(name => name == "Into the pivot") < 340 and not drawn.has("Break")
  expect names_drawn(house_team(), true).all(name => name == "Break")
}

test "a pattern isn't drawn while one of its players is missing" {
  var team = house_team()
  team.squad.send_off(5, 0)
  expect Set.of(names_drawn(team, false)).keys() == ["Down the line"]
  expect names_drawn(team, true).is_empty()
}

test "a player is rotated once she's below the plan's level" {
  var team = house_team()
  while team.squad.player(5).energy_percent() >= 60 {
    expect team.rotate(:pivot, 0) is none
    team.squad.spend(3)
  }

  expect team.rotate(:pivot, 0) == Substitution { team: :home, off: 5, on: 9 }
  expect team.rotate(:pivot, 0) is none
}

test "a gap is filled after the penalty, from another post if both players are gone" {
  var team = house_team()
  team.squad.send_off(5, 0)
  expect team.fill_gap(0) is none
  team.squad.serve_penalties(120)
  expect team.fill_gap(120)?.on == 9

  team.squad.send_off(9, 120)
  team.squad.serve_penalties(240)
  expect team.fill_gap(240) is some(change) and 6 <= change.on <= 8
  expect team.fill_gap(240) is none
}
