// These tests break each rule in `State.rules` on purpose. The routes never do, so nothing else
// would notice if a rule were weakened.
import ./game/plan { house_plan }
import ./league { Team }

// Ann and Bo coach in the league "l", and Ann has a plan.
fn two_coaches() -> State {
  var state = State {}
  teams: List<Team> = [
    Team { id: "a", name: "A", coach: "ann" },
    Team { id: "b", name: "B", coach: "bo" },
  ]
  state.leagues.insert("l", League { name: "L", phase: :open("code"), teams })
  state.plans.insert(("ann", "l"), Private("ann", house_plan()))
  state
}

fn is_allowed(before: State, user_id: Str, make_edit: fn(edit State)) -> Bool {
  var after = copy before, tx = saved_state.fake_tx(user_id, Moment.epoch())
  make_edit(edit after)
  saved_state.run_rules(before, after, edit tx)
  tx.broken_rule is none
}

fn write_plan(edit state: State, coach: Str) {
  state.plans.put((coach, "l"), Private(coach, Plan { ..house_plan(), tackling: :hard }))
}

test "only its coach writes a plan" {
  expect is_allowed(two_coaches(), "ann", state => write_plan(edit state, "ann"))
  expect not is_allowed(two_coaches(), each("bo", ""), state => write_plan(edit state, "ann"))
  expect not is_allowed(two_coaches(), "bo", state => state.plans.remove(("ann", "l")))
}

test "a plan belongs to a coach in its league" {
  expect not is_allowed(two_coaches(), "cy", state => write_plan(edit state, "cy"))
  gift = Private("ann", house_plan())
  expect not is_allowed(two_coaches(), "bo", state => state.plans.put(("bo", "l"), gift))
}
