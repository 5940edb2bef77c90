// These tests break each rule in `State.rules` on purpose. The routes never do, so nothing else
// would notice if a rule were weakened.
import ./game/engine
import ./game/plan { house_plan }
import ./league { Result, Round, Team }
import ./season

// Ann and Bo coach in the league "l", and Ann has a plan.
fn two_coaches() -> State {
  var state = State {}
  teams: List<Team> = [
    Team { id: "a", name: "A", coach: "ann" },
    Team { id: "b", name: "B", coach: "bo" },
  ]
  state.leagues.insert("l", League { name: "L", phase: :open("code"), teams })
  state.plans.insert(("ann", "l"), Private("ann", house_plan()))
  state
}

fn is_allowed(before: State, user_id: Str, make_edit: fn(edit State)) -> Bool {
  var after = copy before, tx = saved_state.fake_tx(user_id, Moment.epoch())
  make_edit(edit after)
  saved_state.run_rules(before, after, edit tx)
  tx.broken_rule is none
}

fn write_plan(edit state: State, coach: Str) {
  state.plans.put((coach, "l"), Private(coach, Plan { ..house_plan(), tackling: :hard }))
}

test "only its coach writes a plan" {
  expect is_allowed(two_coaches(), "ann", state => write_plan(edit state, "ann"))
  expect not is_allowed(two_coaches(), each("bo", ""), state => write_plan(edit state, "ann"))
  expect not is_allowed(two_coaches(), "bo", state => state.plans.remove(("ann", "l")))
}

test "a plan belongs to a coach in its league" {
  expect not is_allowed(two_coaches(), "cy", state => write_plan(edit state, "cy"))
  gift = Private("ann", house_plan())
  expect not is_allowed(two_coaches(), "bo", state => state.plans.put(("bo", "l"), gift))
}

// Their one fixture kicks off this long after the time of `is_allowed`'s change.
fn in_season(until_kick_off: Duration) -> State {
  var state = two_coaches()
  round = Round { number: 1, kick_off: Moment.epoch() + until_kick_off }
  _ = state.leagues.update("l", league => { league.phase = :playing(round) })
  state.fixtures.insert(("l", 1), Fixture { round: 1, home: "a", away: "b" })
  state
}

fn record(edit state: State, seed: u64, kick_off: Moment = Moment.epoch(), extra_goals: Int = 0) {
  played = engine.play(house_plan(), house_plan(), seed)
  result = Result {
    kick_off,
    home_goals: played.goals(:home) + extra_goals,
    away_goals: played.goals(:away),
  }

  state.fixtures.put(("l", 1), Fixture { round: 1, home: "a", away: "b", result })
  state.replays.put(("l", 1), played)
}

test "no plan is written after kick-off" {
  expect is_allowed(in_season(1ms), "ann", state => write_plan(edit state, "ann"))
  expect not is_allowed(in_season(0s), "ann", state => write_plan(edit state, "ann"))
}

test "a result comes after kick-off, and is its replay's score" {
  expect is_allowed(in_season(0s), "", state => record(edit state, 1))
  expect not is_allowed(in_season(0s), "", state => record(edit state, 1, extra_goals: 1))
  expect not is_allowed(in_season(1s), "", state => record(edit state, 1, Moment.epoch() + 1s))
}

test "a result and its replay never change" {
  var played = in_season(0s)
  record(edit played, 1)
  expect not is_allowed(played, "", state => record(edit state, 2))
  expect not is_allowed(played, "", state => state.fixtures.remove(("l", 1)))
  expect not is_allowed(played, "", state => state.replays.remove(("l", 1)))
}

test "the organiser removes another's plan only before the season, and never writes it" {
  var open = two_coaches(), started = in_season(1h)
  write_plan(edit open, "bo")
  write_plan(edit started, "bo")
  expect is_allowed(open, "ann", state => state.plans.remove(("bo", "l")))
  expect not is_allowed(started, "ann", state => state.plans.remove(("bo", "l")))
  expect not is_allowed(two_coaches(), "ann", state => write_plan(edit state, "bo"))
}

test "a league's rows are all deleted once its last coach has gone" {
  var state = in_season(0s), tx = saved_state.fake_tx("", Moment.epoch())
  record(edit state, 1)
  for number in 2..20 {
    state.fixtures.insert(("l", number), Fixture { round: 2, home: "b", away: "a" })
  }

  for coach in ["ann", "bo"] {
    expect not state.is_abandoned("l")
    var hers = saved_state.fake_tx(coach, Moment.epoch())
    state.remove_member(edit hers, coach)
  }

  while state.leagues.has("l") {
    before = copy state
    season.tend(edit state, edit tx, "l")
    saved_state.run_rules(before, state, edit tx)
  }

  expect tx.broken_rule is none
  expect state.plans.size() + state.fixtures.size() + state.replays.size() == 0
}
