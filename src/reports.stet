// The route for scouting a team.
import error
import json { Json }
import server/http { Request, SignedIn }
import server/verbs { Verbs }
import ./access
import ./game/replay { End }
import ./game/scouting { Film, Habit, Lane, Pressing }
import ./league { Fixture }
import ./state { State, database }

pub fn add_routes(edit router: http.Router<Text>) {
  router.read("GET /leagues/:id/teams/:team/scouting", scout)
}

pub type MatchCount = Int where it >= 1

// With `last`, only that many of the team's latest matches count.
pub data Span is http.Query { last: MatchCount? = none }

pub data Report is Json {
  team: Text,
  matches: List<Int>,
  patterns: List<Habit>,
  broken_off: List<Habit>,
  lanes: List<Lane>,
  presses: List<Pressing>,
}

fn scout(caller: SignedIn<Text>, request: Request, id: Str, team: Str, span: Span) -> Report {
  database.read(request, state => report_for(state, caller.id, id, team, span))
}

pub fn report_for(state: State, coach: Str, id: Str, team: Str, span: Span) -> Report {
  seat = access.seat(state, coach, id)
  scouted = error.found(seat.league.teams.first_where(it => it.id == team))
  played = matches_played(state.fixtures.all().under(id).to_list(), team)
  chosen = played.last_items(span.last else played.size)
  films = chosen.map(((number, end)) => {
    Film { end, replay: state.replays.get((id, number)) else panic("a result has its replay") }
  })

  Report {
    team: scouted.name,
    matches: chosen.map(((number, _)) => number),
    patterns: scouting.habits(films, :pattern),
    broken_off: scouting.habits(films, :broken_off),
    lanes: scouting.lanes(films),
    presses: scouting.presses(films),
  }
}

// Each match's number, and the end that the team played at, oldest first.
fn matches_played(fixtures: [((Text, Int), Fixture)], team: Str) -> List<(Int, End)> {
  var found = List<(Int, End)>()
  for ((_, number), fixture) in fixtures {
    if fixture.result is none { continue }
    if fixture.home == team { found.push((number, :home)) }
    if fixture.away == team { found.push((number, :away)) }
  }

  found
}
