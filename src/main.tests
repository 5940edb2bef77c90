// These tests run the real server on a simulated network, disk and clock.
import json
import tasks
import server/scenarios { Reply, TestClient, anonymous, as_user, day, kill, start, wait }

fn with_server(scenario: fn()) { scenarios.run(main, scenario) }

fn sign_up(name: Str) -> TestClient {
  as_user(name).with_login(anonymous().post("/join", "name={name}&password={name}+password", :form))
}

fn found_league(coach: TestClient) -> Reply {
  body = json.object().put("name", "{coach.name}'s league").put("team", "{coach.name}'s team")
  coach.post("/leagues", body.finish())
}

fn join_league(coach: TestClient, league: Reply, name: Str) -> Reply {
  body = json.object().put("invitation", league.text_at("invitation")).put("name", name)
  coach.post("/teams", body.finish())
}

fn path_of(league: Reply) -> Text { "/leagues/{league.text_at("id")}" }

test "a coach founds up to ten leagues, and they survive a crash" with scenarios {
  with_server(() => {
    expect found_league(anonymous()).status() == 401
    ann = sign_up("ann")
    for _ in 0..10 {
      expect found_league(ann).text_at("teams.0.name") == "ann's team"
    }

    kill()
    start([])
    expect found_league(ann).status() == 409
  })
}

test "a league is seen only by those who joined it with its invitation" with scenarios {
  with_server(() => {
    (ann, bo) = (sign_up("ann"), sign_up("bo"))
    league = found_league(ann)
    expect bo.get(path_of(league)).status() == 404
    expect bo.get("/leagues").int_at("leagues.size") == 0
    expect bo.post("/teams", `{"invitation":"a guess","name":"Simorgh"}`).status() == 404

    expect join_league(bo, league, "ANN's team ").text_at("error") == "name_taken"
    expect join_league(bo, league, "سیمرغ").json_at("is_organiser") == "false"
    expect join_league(bo, league, "Homa").text_at("error") == "already_joined"
    expect ann.get(path_of(league)).text_at("teams.1.name") == "سیمرغ"
    expect bo.get("/leagues").text_at("leagues.0.id") == league.text_at("id")
  })
}

test "when two coaches want the last place, only one gets it" with scenarios {
  with_server(() => {
    league = found_league(sign_up("ann"))
    for i in 0..10 {
      wait(1h)  // Sign-ups from one address are paced.
      expect join_league(sign_up("coach{i}"), league, "Team {i}").status() == 201
    }

    late = [sign_up("bo"), sign_up("cy")]
    statuses = simulate(only: [], () => {
      tasks.map_index(2, i => join_league(late[i], league, "Late {i}").status())
    })

    expect statuses.has(201) and statuses.has(409)
  })
}

test "an old session needs the password to delete the account" with scenarios {
  with_server(() => {
    ann = sign_up("ann")
    wait(day)
    expect ann.delete("/me").status() == 403
    expect ann.call("DELETE", "/me", `{"password":"ann password"}`).status() == 204
  })
}
