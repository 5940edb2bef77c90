import ./engine
import ./plan { Plan, house_plan, random_plan }
import ./spectator

fn script(steps: [Step]) -> Text { steps.map(step => "{step}").join(", ") }

test "a report has the team's own patterns, as often as a spectator saw them" (
  ours: u64,
  theirs: u64,
) {
  set_time_limit(120s)
  (scouted, rival) = (random_plan(ours), random_plan(theirs))
  films = [
    Film { end: :home, replay: engine.play(scouted, rival, ours) },
    Film { end: :away, replay: engine.play(rival, scouted, theirs) },
  ]

  spectator.audit(films[0].replay, scouted, rival)
  spectator.audit(films[1].replay, rival, scouted)

  expect habits(films, :pattern) == spectator.habits(films, :pattern)
  expect habits(films, :broken_off) == spectator.habits(films, :broken_off)
  expect lanes(films) == spectator.lanes(films) and presses(films) == spectator.presses(films)

  for habit in habits(films, :pattern) {
    expect scouted.patterns.any(written => written.steps == habit.steps)
  }

  for habit in habits(films, :broken_off) {
    expect scouted.patterns.any(
      written => script(written.steps).starts_with(script(habit.steps) + ", ")
    )
  }

  own = films.flat_map(film => film.replay.plays.filter(play => play.attacking == film.end))
  passes = own
    .flat_map(play => play.events)
    .filter_map(it => if it.action is :pass(pass) { pass.outcome } else { none })
  expect lanes(films).sum(lane => lane.times) == passes.size
  expect lanes(films).sum(lane => lane.completed) == passes.count(outcome => outcome == :completed)
  expect presses(films).all(pressing => scouted.press.any(trigger => trigger.on == pressing.on))
}

test "the house's habits can all be found in one match" {
  played = engine.play(house_plan(), Plan { ..house_plan(), press: [] }, 1)
  films = [Film { end: :home, replay: played }]
  expect habits(films, :pattern).size == house_plan().patterns.size
  expect lanes(films).any(lane => "{lane.from} {lane.to}" == "a4 b7")

  times = played.plays.sum(play => play.events.count(event => event.action is :press(_)))
  expect presses(films) == [Pressing { on: :back_pass, times }]
  expect presses([Film { end: :away, replay: played }]).is_empty()
}

expect habits([], :pattern).is_empty() and lanes([]).is_empty()

test "a notebook that's kept match by match reads as a report of them all" (
  ours: u64,
  theirs: u64,
) {
  set_time_limit(120s)
  films = [
    Film { end: :home, replay: engine.play(random_plan(ours), random_plan(theirs), ours) },
    Film { end: :away, replay: engine.play(random_plan(theirs), random_plan(ours), theirs) },
  ]

  var notebook = Notebook()
  for film in films { notebook.watch(film.replay, film.end) }
  expect notebook.patterns() == habits(films, :pattern)
  expect notebook.broken_off() == habits(films, :broken_off)
  expect notebook.lanes() == lanes(films) and notebook.presses() == presses(films)
}
