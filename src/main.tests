// These tests run the real server on a simulated network, disk and clock.
import json
import server/scenarios { Reply, TestClient, anonymous, as_user, day, kill, start, wait }

fn with_server(scenario: fn()) { scenarios.run(main, scenario) }

fn sign_up(name: Str) -> TestClient {
  as_user(name).with_login(anonymous().post("/join", "name={name}&password={name}+password", :form))
}

fn found_league(coach: TestClient) -> Reply {
  body = json.object().put("name", "{coach.name}'s league").put("team", "{coach.name}'s team")
  coach.post("/leagues", body.finish())
}

test "a coach founds up to ten leagues, and they survive a crash" with scenarios {
  with_server(() => {
    expect found_league(anonymous()).status() == 401
    ann = sign_up("ann")
    for _ in 0..10 {
      expect found_league(ann).text_at("teams.0.name") == "ann's team"
    }

    kill()
    start([])
    expect found_league(ann).status() == 409
  })
}

test "an old session needs the password to delete the account" with scenarios {
  with_server(() => {
    ann = sign_up("ann")
    wait(day)
    expect ann.delete("/me").status() == 403
    expect ann.call("DELETE", "/me", `{"password":"ann password"}`).status() == 204
  })
}
