// Runs the built server on real sockets and files: a match between the largest plans, which is
// played while a coach runs the longest series, and is still there after a kill.
import exec
import json { Json }
import settings
import tasks
import unix
import web

data Joined is Json { token: Text }
data League is Json { id: Text, my_team: Text }
data Report is Json { matches: List<Int>, patterns: List<json.RawJson> }
data StandIn is Json { plan: json.RawJson }
data Series is Json { scores: List<json.RawJson> }

// Starts the server, and waits until it says that it's ready.
fn start() -> exec.Child {
  program = settings.program("PROGRAM") else panic("PROGRAM isn't set")
  options = exec.Start { output: :pipe, error: :inherit, overrides: exec.any_environment() }
  :started(server) = exec.start(program, options) else panic("the server didn't start")
  if Exec.stream(server, :output)?.next() is none { panic("the server didn't start") }
  server
}

// Twelve patterns of eight steps, with the longest names, and six triggers.
fn largest_plan() -> Text {
  posts = `
    {"fixo": {"starter": 2, "deputy": 6, "attack": "c2", "defend": "c2"},
    "left": {"starter": 3, "deputy": 7, "attack": "a3", "defend": "b3"},
    "right": {"starter": 4, "deputy": 8, "attack": "e3", "defend": "d3"},
    "pivot": {"starter": 5, "deputy": 9, "attack": "c6", "defend": "c5"}}
    `

  patterns = List.filled_by(12, i => {
    steps = "fixo passes to left,left passes to fixo,".repeat(3)
      + "pivot runs to {["b", "c", "d"][i % 3]}{4 + i / 3},fixo passes to pivot"

    json.object()
      .put("name", "n".repeat(120))
      .put("steps", steps.split(',').map(step => "{step}"))
      .finish()
  })

  press = List.filled(6, `{"on":"turnover","cut":"pivot"}`).join(",")
  "\{\"posts\":{posts},\"patterns\":[{patterns.join(",")}],\"press\":[{press}]}"
}

fn sign_up(url: Url, name: Str) -> web.Client {
  var api = web.Client { site: web.site(url) }
  body = json.object().put("name", name).put("password", "a long password").finish()
  api.auth = web.bearer_from_secret(api.post_json<Joined>("/join", body).token, url)
  api
}

fn play_longest_series(api: web.Client, opponent: Str) {
  body: Text = "\{\"plan\":{largest_plan()},\"opponent\":{opponent},\"matches\":100}"
  if api.post_json<Series>("/practice/series", body).scores.size != 100 {
    panic("a series was cut short")
  }
}

fn main() {
  url = settings.url("URL") else panic("URL isn't set")
  var server = start()
  (api, rehearser) = (sign_up(url, "ann"), sign_up(url, "bo"))

  league = api.post_json<League>("/leagues", `{"name":"Winter break","team":"Simorgh"}`)
  _ = api.request("/leagues/{league.id}/plan", web.Request {
    method: "PUT",
    body: :json(largest_plan()),
  })

  kick_off = Clock.now() + 5s
  season = json.object().put("first_kick_off", kick_off).finish()
  _ = api.post_json<League>("/leagues/{league.id}/season", season)

  // Bo has eight series going at once, from just before kick-off until Ann has seen the result.
  scouting: Url = "/leagues/{league.id}/teams/{league.my_team}/scouting"
  _ = tasks.sleep(kick_off - 1s - Clock.now())
  deadline = Clock.monotonic() + 60s
  _ = tasks.map_index(8, _ => {
    while api.get_json<Report>(scouting).matches.is_empty() {
      if Clock.monotonic() > deadline { panic("the match wasn't played") }
      play_longest_series(rehearser, largest_plan())
    }
  })

  stand_in = api.get_json<StandIn>("/leagues/{league.id}/teams/{league.my_team}/stand-in")
  play_longest_series(api, stand_in.plan.text())

  if api.get_json<Report>(scouting).patterns.is_empty() { panic("no pattern was scouted") }
  replay: Url = "/leagues/{league.id}/matches/1/replay?limit=2000"
  before = api.get(replay).body
  _ = exec.stop(server, :kill, 0s)
  server = start()
  if api.get(replay).body != before { panic("the replay changed") }

  // On Windows, :term is a kill.
  stopped = exec.stop(server, :term, 10s)
  if stopped is not :exited(0) and Process.system() is not :windows {
    panic("the server didn't stop cleanly")
  }
}
