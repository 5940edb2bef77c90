fn house_team() -> Team { Team.new(:home, plan.house_plan()) }

fn names_drawn(team: Team, counter: Bool) -> List<Text> {
  var dice = random.new(1), names = List<Text>()
  for _ in 0..700 {
    if team.choose_pattern(counter, edit dice) is some(chosen) { names.push(chosen.name) }
  }

  names
}

test "patterns are drawn by weight, and counters only after winning the ball" {
  drawn = names_drawn(house_team(), false)
  expect 260 < drawn.count(name => name == "Into the pivot") < 340 and not drawn.has("Break")
  expect names_drawn(house_team(), true).all(name => name == "Break")
}

test "a pattern isn't drawn while one of its players is missing" {
  var team = house_team()
  team.squad.send_off(5, 0)
  expect Set.of(names_drawn(team, false)).keys() == ["Down the line"]
  expect names_drawn(team, true).is_empty()
}

test "a player is rotated once she's below the plan's level" {
  var team = house_team()
  while team.squad.player(5).energy_percent() >= 60 {
    expect team.rotate(:pivot, 0) is none
    team.squad.spend(3)
  }

  expect team.rotate(:pivot, 0) == Substitution { team: :home, off: 5, on: 9 }
  expect team.rotate(:pivot, 0) is none
}

test "a gap is filled after the penalty, from another post if both players are gone" {
  var team = house_team()
  team.squad.send_off(5, 0)
  expect team.fill_gap(0) is none
  team.squad.serve_penalties(120)
  expect team.fill_gap(120)?.on == 9

  team.squad.send_off(9, 120)
  team.squad.serve_penalties(240)
  expect team.fill_gap(240) is some(change) and 6 <= change.on <= 8
  expect team.fill_gap(240) is none
}

test "a player is rotated only if her partner has at least 10 more energy" {
  lead = each(9, 10)
  var team = house_team()
  while team.squad.player(5).energy_percent() > 40 { team.squad.tire(5, 10) }
  while team.squad.player(9).energy_percent() > 40 + lead { team.squad.tire(9, 10) }
  expect (team.rotate(:pivot, 0) is not none) == (lead == 10)
}

test "whoever is the last on the bench can fill a gap" {
  last = Shirt(each(2..10))
  var team = house_team()
  for role in pattern.outfield {
    (starter, _) = team.squad.in_role(role) else panic("she's on court")
    deputy = Shirt(starter + 4)
    if starter == last { team.squad.substitute(starter, deputy, 0) }
  }

  // Everyone else takes a turn in a role that isn't hers, and is sent off.
  role: Role = if last == 2 or last == 6 { :pivot } else { :fixo }
  for shirt in 2..=9 {
    if shirt == last or team.squad.player(shirt).place is not :bench { continue }
    (on_court, _) = team.squad.in_role(role) else panic("she's on court")
    team.squad.send_off(on_court, 0)
    team.squad.serve_penalties(120)
    expect team.squad.enter(shirt, role, bench_zone, 120)
  }

  (on_court, _) = team.squad.in_role(role) else panic("she's on court")
  team.squad.send_off(on_court, 120)
  team.squad.serve_penalties(240)
  expect team.fill_gap(240)?.on == last
}

test "a team lines up for a kick-off in its own half" {
  var team = house_team()
  team.line_up()
  expect team.squad.in_role(:pivot) == (5, Zone { file: 3, row: 4 })
}
