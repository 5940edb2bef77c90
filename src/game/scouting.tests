import ./engine
import ./plan { Plan, house_plan, random_plan }
import ./spectator

fn script(steps: [Step]) -> Text { steps.map(step => "{step}").join(", ") }

test "a report has the team's own patterns, as often as a spectator saw them" (
  ours: u64,
  theirs: u64,
) {
  set_time_limit(120s)
  (scouted, rival) = (random_plan(ours), random_plan(theirs))
  films = [
    Film { end: :home, replay: engine.play(scouted, rival, ours) },
    Film { end: :away, replay: engine.play(rival, scouted, theirs) },
  ]

  spectator.audit(films[0].replay, scouted, rival)
  spectator.audit(films[1].replay, rival, scouted)

  counts = count(films)
  expect counts == spectator.count(films)

  for habit in counts.patterns {
    expect scouted.patterns.any(written => written.steps == habit.steps)
  }

  for habit in counts.broken_off {
    expect scouted.patterns.any(
      written => script(written.steps).starts_with(script(habit.steps) + ", ")
    )
  }

  own = films.flat_map(film => film.replay.plays.filter(play => play.attacking == film.end))
  passes = own
    .flat_map(play => play.events)
    .filter_map(it => if it.action is :pass(pass) { pass.outcome } else { none })
  expect counts.lanes.sum(lane => lane.times) == passes.size
  expect counts.lanes.sum(lane => lane.completed) == passes.count(outcome => outcome == :completed)
  expect counts.presses.all(pressing => scouted.press.any(trigger => trigger.on == pressing.on))
}

test "the house's habits can all be found in one match" {
  played = engine.play(house_plan(), Plan { ..house_plan(), press: [] }, 1)
  counts = count([Film { end: :home, replay: played }])
  expect counts.patterns.size == house_plan().patterns.size
  expect counts.lanes.any(lane => "{lane.from} {lane.to}" == "a4 b7")

  times = played.plays.sum(play => play.events.count(event => event.action is :press(_)))
  expect counts.presses == [Pressing { on: :back_pass, times }]
  expect count([Film { end: :away, replay: played }]).presses.is_empty()
}

expect count([]) == Counts { patterns: [], broken_off: [], lanes: [], presses: [] }
