// The steps that several scenes share. A `path` is a league's, as `path_of` gives it.
import json { Json }
import time
import server/rules
import server/saved_state
import server/saved_state_disk
import server/scenarios { Reply, TestClient, anonymous, as_user, day, kill, start, wait }
import ../game/court { zone }
import ../game/pattern { Pattern, Steps, steps }
import ../game/plan { Plan, Post, Posts, Trigger, house_plan }
import ../game/replay { Replay }
import ../game/scouting { Counts }
import ../league { Result, Round }
import ../state { State, database }
import ../team_names { Name }

// Coaches

pub fn sign_up(name: Str) -> TestClient {
  as_user(name).with_login(anonymous().post("/join", "name={name}&password={name}+password", :form))
}

pub fn log_in(name: Str) -> TestClient {
  as_user(name)
    .with_login(anonymous().post("/login", "name={name}&password={name}+password", :form))
}

// Each of her requests then has this idempotency key, which is a different one for each digit.
pub fn with_key(coach: TestClient, digit: Int) -> TestClient {
  coach.with_header("idempotency-key", "0b1f6c52-7a0e-4c11-9d57-3e8a2f64c9b{digit}")
}

// Leagues

pub fn found_league(coach: TestClient) -> Reply {
  found_named(coach, "{coach.name}'s league", "{coach.name}'s team")
}

pub fn found_named(coach: TestClient, name: Str, team: Str) -> Reply {
  coach.post("/leagues", json.object().put("name", name).put("team", team).finish())
}

pub fn join_league(coach: TestClient, league: Reply, name: Str) -> Reply {
  body = json.object().put("invitation", league.text_at("invitation")).put("name", name)
  coach.post("/teams", body.finish())
}

pub fn path_of(league: Reply) -> Text { "/leagues/{league.text_at("id")}" }

// The path of this coach's own team.
pub fn team_path(coach: TestClient, path: Str) -> Text {
  "{path}/teams/{coach.get(path).text_at("my_team")}"
}

// Plans

pub const one_two = "fixo passes to right,fixo runs to d6,right passes to fixo,fixo shoots"
pub const secret = "pivot runs to c7,left passes to pivot,pivot shoots"
pub const fast_break = "pivot carries to c6,pivot shoots"
pub const wing_run = "right carries to e6,right shoots"

pub fn save_plan(coach: TestClient, path: Str, plan: Plan) -> Reply {
  coach.put("{path}/plan", json.encode(plan))
}

pub fn simorghs_plan() -> Plan {
  house = house_plan()
  Plan {
    posts: Posts {
      ..house.posts,
      left: Post { ..house.posts.left, attack: zone("a5") },
      pivot: Post { ..house.posts.pivot, attack: zone("d6"), starter: 9, deputy: 5 },
    },
    patterns: [
      Pattern { name: "Secret", weight: 3, steps: Steps(steps(secret)) },
      Pattern { counter: true, steps: Steps(steps(fast_break)) },
    ],
    press: [Trigger { on: :pass_to_left, up_to_row: 8, cut: :pivot }],
    tackling: :careful,
    rotate_below: 70,
  }
}

// Practices

// The body of a request to any of the /practice routes. A field that's none isn't sent.
pub data Practice is Json {
  plan: Plan,
  opponent: Plan? = none,
  seed: u64? = none,
  matches: Int? = none,
}

pub fn practise(coach: TestClient, route: Str, asked: Practice) -> Reply {
  coach.post("/practice/{route}", json.encode(asked))
}

// Seasons

data NewSeason is Json { first_kick_off: Moment? }

// With none, the body is `{}`, which leaves the time to the server.
pub fn start_season_at(organiser: TestClient, path: Str, first_kick_off: Moment?) -> Reply {
  organiser.post("{path}/season", json.encode(NewSeason { first_kick_off }))
}

// Its first round kicks off in a minute.
pub fn start_season(organiser: TestClient, path: Str) -> Reply {
  start_season_at(organiser, path, Clock.now() + 1m)
}

pub fn next_kick_off(league: Reply) -> Moment {
  time.parse(league.text_at("next_round.kick_off")) else panic("it's a time")
}

// Ann's and Bo's league, whose first round kicks off in a minute. Ann is at home in it.
pub fn start_derby() -> (TestClient, TestClient, Text) {
  (ann, bo) = (sign_up("ann"), sign_up("bo"))
  league = found_league(ann)
  expect join_league(bo, league, "Homa").status() == 201
  expect start_season(ann, path_of(league)).status() == 201
  (ann, bo, path_of(league))
}

// Simorgh is alone in a league with the house, and its first round kicks off in a minute. Returns
// its coach, and the paths of its league and its stand-in.
pub fn start_simorgh() -> (TestClient, Text, Text) {
  ann = sign_up("ann")
  path = path_of(found_named(ann, "Winter break", "Simorgh"))
  expect save_plan(ann, path, simorghs_plan()).status() == 204
  expect start_season(ann, path).status() == 201
  (ann, path, "{team_path(ann, path)}/stand-in")
}

pub fn replay_of(coach: TestClient, path: Str, number: Int) -> Replay {
  json.decode<Replay>(coach.get("{path}/matches/{number}/replay?limit=2000").body)
}

pub fn matches_played(coach: TestClient, path: Str) -> Int {
  coach.get("{path}/matches").body.count(`"goals"`) / 2
}

// Reports

// The four lists in a scouting report.
pub fn counts_in(report: Reply) -> Counts { json.decode<Counts>(report.body) }

pub fn plan_in(reply: Reply) -> Plan { json.decode_strict<Plan>(reply.json_at("plan")) }

// Old data

// What an earlier build could have saved in a league, and no route would any more.
pub type OldData =
  | names(Name, List<Name>)  // the league's, and each team's
  | first_match(Replay)      // a goalless one, in place of the match that's about to kick off

// Stops the server, saves this in the league, and starts the server again.
pub fn save_old_data(id: Str, old_data: OldData) {
  kill()
  if old_data is :first_match(_) { wait(2m) }  // A result can only be saved after its kick-off.
  with saved_state.Store = saved_state_disk.open_in(database, "data") {
    database.change(rules.no_caller(), (state, _) => match old_data {
      :names(name, teams) => put_names(edit state, id, name, teams)
      :first_match(played) => put_first_match(edit state, id, played)
    })

    database.close()
  }

  start([])
}

fn put_names(edit state: State, id: Str, name: Name, teams: [Name]) {
  _ = state.leagues.update(id, league => {
    league.name = name
    for i, edit team in league.teams { team.name = teams[i] }
  })
}

fn put_first_match(edit state: State, id: Str, played: Replay) {
  Round { kick_off, .. } = state.leagues.get(id)?.next_round() else panic("it has started")
  _ = state.fixtures.update((id, 1), fixture => {
    fixture.result = Result { kick_off, home_goals: 0, away_goals: 0 }
  })

  state.replays.insert((id, 1), played)
  _ = state.leagues.update(id, league => {
    league.phase = :playing(Round { number: 2, kick_off: kick_off + day * 7 })
  })
}
