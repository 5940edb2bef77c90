import ./court { zone }

fn starters() -> Squad { Squad.new(plan.house_plan().posts) }

test "five start, and a sixth can't join them" {
  var squad = starters()
  expect squad.count_on_court() == 5 and squad.in_role(:pivot) == (5, zone("c5"))
  expect not squad.enter(9, :pivot, zone("a4"), 0)
}

test "a substitute takes her teammate's place, and is cold at first" {
  var squad = starters()
  squad.substitute(5, 9, 100)
  expect squad.count_on_court() == 5 and squad.in_role(:pivot) == (9, zone("c5"))
  expect squad.player(9).form(189) == 80 and squad.player(9).form(190) == 100
}

test "a sending-off leaves a gap for two minutes, which only another player can fill" {
  var squad = starters()
  squad.send_off(5, 100)
  squad.serve_penalties(219)
  expect squad.allowed() == 4 and not squad.enter(9, :pivot, zone("a4"), 219)

  squad.serve_penalties(220)
  expect not squad.enter(5, :pivot, zone("a4"), 220)
  expect squad.enter(9, :pivot, zone("a4"), 220)
}

test "a goal ends one penalty, and only if the team was outnumbered" {
  var squad = starters()
  squad.send_off(5, 100)
  squad.send_off(4, 110)
  squad.concede(3)
  expect squad.penalties
    == [Penalty { role: :pivot, ends: 220 }, Penalty { role: :right, ends: 230 }]
  squad.concede(5)
  expect squad.penalties == [Penalty { role: :right, ends: 230 }]
}

test "running tires a player, sprinting tires her more, and the bench restores her" {
  var jogged = starters(), sprinted = starters()
  for to in ["c6", "c7"] { jogged.move(5, zone(to)) }
  sprinted.move(5, zone("c7"))
  expect sprinted.player(5).energy < jogged.player(5).energy < full_energy

  sprinted.substitute(5, 9, 0)
  sprinted.spend(60)
  expect sprinted.player(5).energy == full_energy and sprinted.player(9).energy < full_energy
}
