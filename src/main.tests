// The two tests that try every route. The scenes for each subject are in scenes/, apart from those
// for teams' and leagues' names, which are beside their rules in team_names.tests.
import server/access_test { Customer }
import server/request_search
import server/scenarios { wait }
import ./game/plan { playing_only }
import ./scenes/helpers {
  found_league, join_league, log_in, one_two, path_of, save_plan, sign_up, start_season, team_path,
}

// Runs a scene against the real server, on a simulated network, disk and clock.
pub fn with_server(scenario: fn()) { scenarios.run(main, scenario) }

// A coach with one league that's still open, and one that has played a match against the house.
fn set_up_customer(name: Str) -> Customer {
  (coach, spare, friend) = (sign_up(name), log_in(name), sign_up("{name}-friend"))
  path = path_of(found_league(coach))
  _ = save_plan(coach, path, playing_only(one_two))
  _ = start_season(coach, path)
  wait(2m)
  _ = coach.get("{path}/matches/1/replay?limit=1")
  _ = coach.get("{team_path(coach, path)}/stand-in")

  _ = join_league(friend, found_league(coach), "{name}'s friends")
  Customer { people: [coach, friend], leavers: [(spare, spare.new_request("POST", "/logout", ""))] }
}

// This finds every route by itself, and fails if one league's coaches can see or change another's.
test "each route keeps leagues apart" with scenarios {
  set_time_limit(10m)
  access_test.run(with_server, set_up_customer, [
    :shared_input("POST /teams", "invitation"),
    :untested("/practice/*"),  // These can't reach the store.
  ])
}

// This sends generated requests, and fails if one breaks a rule in state.stet, panics or gets
// a 500.
test "no sequence of requests breaks a rule" (seed: request_search.Seed) with scenarios {
  set_time_limit(10m)
  request_search.run(with_server, seed, set_up_customer)
}
