import ./pattern { steps }
import ./plan { house_plan, random_plan }
import ./referee

fn events_of(played: Replay) -> List<Event> { played.plays.flat_map(stretch => stretch.events) }

test "a seed decides the match" {
  played = play(house_plan(), house_plan(), 1)
  expect played == play(house_plan(), house_plan(), 1)
  expect played != play(house_plan(), house_plan(), 2)
}

test "each team kicks off a half, and play goes on for forty minutes" {
  played = play(house_plan(), house_plan(), 1)
  second_half =
    played.plays.first_where(stretch => stretch.events.any(event => event.second >= 1200))
  expect played.plays[0].attacking == :home and second_half?.attacking == :away
  expect events_of(played).last() is some(last) and 2370 <= last.second < 2400
}

// The home team's goals less the away team's, over sixty matches.
fn margin(home: Plan, away: Plan) -> Int {
  var total = 0
  for seed in 0..60 {
    played = play(home, away, u64(seed))
    total += played.goals(:home) - played.goals(:away)
  }

  total
}

test "a coach who reads a predictable rival correctly beats one who guesses wrong" {
  predictable = Plan { ..house_plan(), patterns: [house_plan().patterns[0]] }
  right = Plan { ..house_plan(), press: [Trigger { on: :pass_to_left, cut: :pivot }] }
  wrong = Plan { ..house_plan(), press: [Trigger { on: :pass_to_left, cut: :right }] }
  expect margin(right, predictable) > margin(wrong, predictable) + 60
}

test "a team that never rotates loses" {
  expect margin(Plan { ..house_plan(), rotate_below: 0 }, house_plan()) < -60
}

test "a match between any two plans keeps the laws" (home: u64, away: u64, seed: u64) {
  set_time_limit(120s)
  (ours, theirs) = (random_plan(home), random_plan(away))
  referee.audit(play(ours, theirs, seed), ours, theirs)
}

// Random plans seldom get several players sent off, so here a hard team faces one that only
// dribbles.
test "a match full of red cards keeps the laws, down to three players" {
  dribbles = Pattern {
    steps: pattern.Steps(
      steps("pivot carries to c7, pivot carries to b7, pivot carries to c7, pivot carries to d7")
    ),
  }

  triggers = plan.Triggers(Cue.all.map(on => Trigger { on }))
  rough = Plan {
    ..house_plan(),
    patterns: [dribbles],
    press: triggers,
    tackling: :hard,
    rotate_below: 0,
  }

  var fewest = 5
  for seed in 0..100 {
    played = play(rough, rough, u64(seed))
    referee.audit(played, rough, rough)
    for event in events_of(played) { fewest = min(fewest, event.positions.defence.players.size) }
  }

  expect fewest == 3
}

// The house against itself, with the home keeper on the ball and everyone in her defending zone.
fn at_second(clock: MatchTime, away: Plan = house_plan()) -> Match {
  Match {
    attack: Team.new(:home, house_plan()),
    defence: Team.new(:away, away),
    dice: random.new(1),
    recorder: Recorder.new(),
    clock,
    half_ends: 1200,
  }
}

test "a penalty that runs out as the ball is lost ends there and then" {
  var game = at_second(120)
  game.attack.squad.send_off(5, 0)
  game.defence.squad.send_off(4, 0)
  expect game.resume(:lost(2)) == :counter
  expect game.attack.squad.count_on_court() == 5 and game.defence.squad.count_on_court() == 5
}
