// The steps that several scenes share. A `path` is a league's, as `path_of` gives it.
import json { Json }
import server/scenarios { Reply, TestClient, anonymous, as_user }
import ../game/court { zone }
import ../game/pattern { Pattern, Steps, steps }
import ../game/plan { Plan, Post, Posts, Trigger, house_plan }
import ../game/replay { Replay }
import ../game/scouting { Habit, Lane, Pressing }

// Coaches

pub fn sign_up(name: Str) -> TestClient {
  as_user(name).with_login(anonymous().post("/join", "name={name}&password={name}+password", :form))
}

pub fn log_in(name: Str) -> TestClient {
  as_user(name)
    .with_login(anonymous().post("/login", "name={name}&password={name}+password", :form))
}

pub fn with_key(coach: TestClient, number: Int) -> TestClient {
  coach.with_header("idempotency-key", "0b1f6c52-7a0e-4c11-9d57-3e8a2f64c9b{number}")
}

// Leagues

pub fn found_league(coach: TestClient) -> Reply {
  found_named(coach, "{coach.name}'s league", "{coach.name}'s team")
}

pub fn found_named(coach: TestClient, name: Str, team: Str) -> Reply {
  coach.post("/leagues", json.object().put("name", name).put("team", team).finish())
}

pub fn join_league(coach: TestClient, league: Reply, name: Str) -> Reply {
  body = json.object().put("invitation", league.text_at("invitation")).put("name", name)
  coach.post("/teams", body.finish())
}

pub fn path_of(league: Reply) -> Text { "/leagues/{league.text_at("id")}" }

pub fn team_path(coach: TestClient, path: Str) -> Text {
  "{path}/teams/{coach.get(path).text_at("my_team")}"
}

// Plans

pub const one_two = "fixo passes to right,fixo runs to d6,right passes to fixo,fixo shoots"
pub const secret = "pivot runs to c7,left passes to pivot,pivot shoots"
pub const fast_break = "pivot carries to c6,pivot shoots"
pub const wing_run = "right carries to e6,right shoots"

// A plan with just this pattern.
pub fn plan_for(script: Str) -> Text {
  json.encode(Plan { ..house_plan(), patterns: [Pattern { steps: Steps(steps(script)) }] })
}

pub fn simorghs_plan() -> Plan {
  house = house_plan()
  Plan {
    posts: Posts {
      ..house.posts,
      left: Post { ..house.posts.left, attack: zone("a5") },
      pivot: Post { ..house.posts.pivot, attack: zone("d6"), starter: 9, deputy: 5 },
    },
    patterns: [
      Pattern { name: "Secret", weight: 3, steps: Steps(steps(secret)) },
      Pattern { counter: true, steps: Steps(steps(fast_break)) },
    ],
    press: [Trigger { on: :pass_to_left, up_to_row: 8, cut: :pivot }],
    tackling: :careful,
    rotate_below: 70,
  }
}

// Seasons

pub fn start_season(organiser: TestClient, path: Str) -> Reply {
  body = json.object().put("first_kick_off", Clock.now() + 1m).finish()
  organiser.post("{path}/season", body)
}

// Ann's and Bo's league, whose first round kicks off in a minute. Ann is at home in it.
pub fn start_derby() -> (TestClient, TestClient, Text) {
  (ann, bo) = (sign_up("ann"), sign_up("bo"))
  league = found_league(ann)
  expect join_league(bo, league, "Homa").status() == 201
  expect start_season(ann, path_of(league)).status() == 201
  (ann, bo, path_of(league))
}

// Simorgh is alone in a league with the house, and its first round kicks off in a minute. Returns
// its coach, and the paths of its league and its stand-in.
pub fn start_simorgh() -> (TestClient, Text, Text) {
  ann = sign_up("ann")
  path = path_of(found_named(ann, "Winter break", "Simorgh"))
  expect ann.put("{path}/plan", json.encode(simorghs_plan())).status() == 204
  expect start_season(ann, path).status() == 201
  (ann, path, "{team_path(ann, path)}/stand-in")
}

pub fn replay_of(coach: TestClient, path: Str, number: Int) -> Replay {
  json.decode<Replay>(coach.get("{path}/matches/{number}/replay?limit=2000").body)
}

pub fn matches_played(coach: TestClient, path: Str) -> Int {
  coach.get("{path}/matches").body.count(`"goals"`) / 2
}

// Reports

pub data Counts is Json {
  patterns: List<Habit>,
  broken_off: List<Habit>,
  lanes: List<Lane>,
  presses: List<Pressing>,
}

pub fn plan_in(reply: Reply) -> Plan { json.decode_strict<Plan>(reply.json_at("plan")) }
