// These tests break each rule in `State.rules` on purpose. The routes never do, so nothing else
// would notice if a rule were weakened.
import ./game/engine
import ./game/plan { house_plan }
import ./league { Phase, Result, Team }
import ./season

// Ann and Bo coach in the league "l", and Ann has a plan.
fn two_coaches() -> State {
  var state = State {}
  teams: List<Team> = [
    Team { id: "a", name: "A", coach: "ann" },
    Team { id: "b", name: "B", coach: "bo" },
  ]
  state.leagues.insert("l", League { name: "L", phase: :open("code"), teams })
  state.plans.insert(("ann", "l"), Private("ann", house_plan()))
  state
}

// The first rule that the edit breaks.
fn broken_by(before: State, user_id: Str, make_edit: fn(edit State)) -> Text? {
  var after = copy before, tx = saved_state.fake_tx(user_id, Moment.epoch())
  make_edit(edit after)
  saved_state.run_rules(before, after, edit tx)
  tx.broken_rule.map(rule => "{rule.text()}")
}

fn is_allowed(before: State, user_id: Str, make_edit: fn(edit State)) -> Bool {
  broken_by(before, user_id, make_edit) is none
}

fn write_plan(edit state: State, coach: Str) {
  state.plans.put((coach, "l"), Private(coach, Plan { ..house_plan(), tackling: :hard }))
}

test "only its coach writes a plan" {
  rule = "only its coach writes a plan"
  expect is_allowed(two_coaches(), "ann", state => write_plan(edit state, "ann"))
  expect broken_by(two_coaches(), each("bo", ""), state => write_plan(edit state, "ann")) == rule
  expect broken_by(two_coaches(), "bo", state => state.plans.remove(("ann", "l"))) == rule
}

test "a plan belongs to a coach in its league" {
  rule = "a plan belongs to a coach in its league"
  expect broken_by(two_coaches(), "cy", state => write_plan(edit state, "cy")) == rule
  gift = Private("ann", house_plan())
  expect broken_by(two_coaches(), "bo", state => state.plans.put(("bo", "l"), gift)) == rule
}

// Their one fixture kicks off this long after the time of `is_allowed`'s change.
fn in_season(until_kick_off: Duration) -> State {
  var state = two_coaches()
  round = Round { number: 1, kick_off: Moment.epoch() + until_kick_off }
  _ = state.leagues.update("l", league => { league.phase = :playing(round) })
  state.fixtures.insert(("l", 1), Fixture { round: 1, home: "a", away: "b" })
  state
}

fn record(edit state: State, seed: u64, kick_off: Moment = Moment.epoch(), extra_goals: Int = 0) {
  played = engine.play(house_plan(), house_plan(), seed)
  result = Result {
    kick_off,
    home_goals: played.goals(:home) + extra_goals,
    away_goals: played.goals(:away),
  }

  state.fixtures.put(("l", 1), Fixture { round: 1, home: "a", away: "b", result })
  state.replays.put(("l", 1), played)
}

test "no plan is written after kick-off" {
  rule = "no plan is written after kick-off"
  expect is_allowed(in_season(1ms), "ann", state => write_plan(edit state, "ann"))
  expect broken_by(in_season(0s), "ann", state => write_plan(edit state, "ann")) == rule
}

test "a result comes after kick-off, and is its replay's score" {
  rule = "a result comes after kick-off, and is its replay's score"
  expect is_allowed(in_season(0s), "", state => record(edit state, 1))
  expect broken_by(in_season(0s), "", state => record(edit state, 1, extra_goals: 1)) == rule
  expect broken_by(in_season(1s), "", state => record(edit state, 1, Moment.epoch() + 1s)) == rule
}

test "a result and its replay never change" {
  rule = "a result never changes"
  var played = in_season(0s)
  record(edit played, 1)
  expect broken_by(played, "", state => record(edit state, 2)) == rule
  expect broken_by(played, "", state => state.fixtures.remove(("l", 1))) == rule
  expect broken_by(played, "", state => state.replays.remove(("l", 1))) == "a replay never changes"
}

test "the organiser removes another's plan only before the season, and never writes it" {
  rule = "only its coach writes a plan"
  var open = two_coaches(), started = in_season(1h)
  write_plan(edit open, "bo")
  write_plan(edit started, "bo")
  expect is_allowed(open, "ann", state => state.plans.remove(("bo", "l")))
  expect broken_by(started, "ann", state => state.plans.remove(("bo", "l"))) == rule
  expect broken_by(two_coaches(), "ann", state => write_plan(edit state, "bo")) == rule
}

test "a league's rows are all deleted once its last coach has gone" {
  var state = in_season(0s), tx = saved_state.fake_tx("", Moment.epoch())
  record(edit state, 1)
  for number in 2..20 {
    state.fixtures.insert(("l", number), Fixture { round: 2, home: "b", away: "a" })
  }

  for coach in ["ann", "bo"] {
    expect not state.is_abandoned("l")
    var hers = saved_state.fake_tx(coach, Moment.epoch())
    state.remove_member(edit hers, coach)
  }

  while state.leagues.has("l") {
    before = copy state
    season.tend(edit state, edit tx, "l")
    saved_state.run_rules(before, state, edit tx)

    // The job saves nothing of a step that doesn't remove its league or give it a later time.
    if state.leagues.get("l") is some(league) { expect league.due() is some(due) and due > tx.now }
  }

  expect tx.broken_rule is none
  expect state.plans.size() + state.fixtures.size() + state.replays.size() == 0
}

fn edit_league(edit state: State, change: fn(edit League)) { _ = state.leagues.update("l", change) }

test "a coach's plan leaves with her" {
  expect is_allowed(in_season(1h), "ann", state => state.remove_coach("l", "ann", Moment.epoch()))
  expect broken_by(
    in_season(1h),
    "ann",
    state => edit_league(edit state, league => league.teams[0].coach = none),
  ) == "a coach's plan leaves with her"
}

fn add_cy(edit state: State) {
  edit_league(edit state, league => league.teams.push(Team { id: "c", name: "C", coach: "cy" }))
}

test "a coach joins a league by herself, and before its season" {
  rule = "a coach joins a league by herself, and before its season"
  expect is_allowed(two_coaches(), "cy", state => add_cy(edit state))
  expect broken_by(two_coaches(), each("ann", ""), state => add_cy(edit state)) == rule
  expect broken_by(in_season(1h), "cy", state => add_cy(edit state)) == rule
}

test "a league is kept while it has a coach" {
  rule = "a league is kept while it has a coach"
  var with_bo = in_season(1h)
  with_bo.remove_coach("l", "ann", Moment.epoch())
  expect is_allowed(with_bo, "bo", state => state.remove_coach("l", "bo", Moment.epoch()))
  expect broken_by(with_bo, "bo", state => state.leagues.remove("l")) == rule
  expect broken_by(
    with_bo,
    "bo",
    state => edit_league(edit state, league => league.phase = :abandoned(Moment.epoch())),
  ) == rule
}

test "a fixture is played as drawn, in its round" {
  rule = "a fixture is played as drawn, in its round"
  (later, swapped) =
    (Fixture { round: 2, home: "a", away: "b" }, Fixture { round: 1, home: "b", away: "a" })
  expect broken_by(in_season(0s), "", state => state.fixtures.put(("l", 1), swapped)) == rule
  expect broken_by(in_season(0s), "", state => state.fixtures.remove(("l", 1))) == rule

  // Its round kicks off in an hour, so the plans may still change.
  expect broken_by(in_season(1h), "", state => record(edit state, 1)) == rule

  var drawn_otherwise = in_season(0s)
  drawn_otherwise.fixtures.put(("l", 1), each(later, swapped))
  expect broken_by(drawn_otherwise, "", state => record(edit state, 1)) == rule
}

test "a round stays next until all of it has been played" {
  put_off = Moment.epoch() + 1h
  phase: Phase = each(
    :finished,
    :open("again"),
    :playing(Round { number: 1, kick_off: put_off }),
    :playing(Round { number: 2, kick_off: put_off }),
  )

  expect broken_by(
    in_season(0s),
    "",
    state => edit_league(edit state, league => league.phase = phase),
  ) == "a round stays next until all of it has been played"

  var tx = saved_state.fake_tx("", Moment.epoch())
  expect is_allowed(in_season(0s), "", state => season.tend(edit state, edit tx, "l"))
}
