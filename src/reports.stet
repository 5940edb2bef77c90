// The routes for scouting a team, and for fetching its stand-in.
import error
import format { Flat }
import json { Json }
import server/http { Request, SignedIn }
import server/private_rows
import server/store
import server/verbs { Verbs }
import ./access
import ./game/pattern_names
import ./game/plan { Plan }
import ./game/replay { End, Replay }
import ./game/scouting { Counts, Film }
import ./game/stand_in
import ./league { Fixture }
import ./state { State, database }

pub fn add_routes(edit router: http.Router<Text>) {
  router.read("GET /leagues/:id/teams/:team/scouting", scout)
  router.read("GET /leagues/:id/teams/:team/stand-in", show_stand_in)
}

pub type MatchCount = Int where it >= 1

// With `last`, only that many of the team's latest matches count.
pub data Span is http.Query { last: MatchCount? = none }

// In JSON, the lists in `counts` are fields beside the others.
pub data Report is Json { team: Text, matches: List<Int>, counts: Flat<Counts> }

fn scout(caller: SignedIn<Text>, request: Request, id: Str, team: Str, span: Span) -> Report {
  database.read(request, state => report_for(state, caller, id, team, span))
}

pub fn report_for(state: State, caller: SignedIn<Text>, id: Str, team: Str, span: Span) -> Report {
  seat = access.seat(state, caller.id, id)
  scouted = error.found(seat.league.teams.first_where(it => it.id == team))
  chosen = latest_matches(state.fixtures, id, team, span)
  known = access.known_plan(state, caller, id, scouted)
  report(scouted.name, chosen, films_of(state.replays, id, chosen), known)
}

fn report(team_name: Str, chosen: [(Int, End)], films: [Film], known: Plan?) -> Report {
  claim pattern_names.differ_only_in_names(
    result.counts.value.patterns,
    scouting.count(films).patterns,
  )
  claim every habit in result.counts.value.patterns {
    if known is some(plan) { pattern_names.has_right_name(habit, plan) } else { habit.name is none }
  }

  claim every habit in result.counts.value.broken_off { habit.name is none }

  var counts = scouting.count(films)
  if known is some(plan) { counts.patterns = pattern_names.named(counts.patterns, plan) }
  Report { team: team_name, matches: chosen.map(((number, _)) => number), counts: Flat(counts) }
}

pub data StandIn is Json { team: Text, matches: List<Int>, plan: Plan }

fn show_stand_in(
  caller: SignedIn<Text>,
  request: Request,
  id: Str,
  team: Str,
  span: Span,
) -> StandIn {
  // Not even the caller's own saved plan can change a stand-in.
  claim never uses private_rows.read_as

  database.read(request, state => stand_in_for(state, caller.id, id, team, span))
}

pub fn stand_in_for(state: State, coach: Str, id: Str, team: Str, span: Span) -> StandIn {
  seat = access.seat(state, coach, id)
  scouted = error.found(seat.league.teams.first_where(it => it.id == team))
  chosen = latest_matches(state.fixtures, id, team, span)
  stand_in_of(scouted.name, chosen, films_of(state.replays, id, chosen)) else fail error.conflict(
    "Too little of this team's play has been seen to make a plan of.",
    code: "too_little_seen",
  )
}

fn stand_in_of(team_name: Str, chosen: [(Int, End)], films: [Film]) -> StandIn? {
  plan = try stand_in.build(films)
  StandIn { team: team_name, matches: chosen.map(((number, _)) => number), plan }
}

fn latest_matches(
  fixtures: store.Table<(Text, Int), Fixture>,
  league_id: Str,
  team: Str,
  span: Span,
) -> List<(Int, End)> {
  played = matches_played(fixtures.all().under(league_id).to_list(), team)
  copy played.last_items(span.last else played.size)
}

// Each match's number, and the end that the team played at, oldest first.
fn matches_played(fixtures: [((Text, Int), Fixture)], team: Str) -> List<(Int, End)> {
  // Each of the team's matches that has a result is there once, with its own end, and no other is.
  claim every number: Int {
    result.count(it => it.0 == number and it.1 == :home) == fixtures.count(
      ((key, it)) => key.1 == number and it.result is not none and it.home == team
    )
      and result.count(it => it.0 == number and it.1 == :away) == fixtures.count(
        ((key, it)) => key.1 == number and it.result is not none and it.away == team
      )
  }

  var found = List<(Int, End)>()
  for ((_, number), fixture) in fixtures {
    if fixture.result is none { continue }
    if fixture.home == team { found.push((number, :home)) }
    if fixture.away == team { found.push((number, :away)) }
  }

  found
}

fn films_of(
  replays: store.Table<(Text, Int), Replay, store.OnDisk>,
  league_id: Str,
  chosen: [(Int, End)],
) -> List<Film> {
  claim result == saved_films(replays, league_id, chosen)

  chosen.map(((number, end)) => {
    Film { end, replay: replays.get((league_id, number)) else panic("a result has its replay") }
  })
}

spec fn saved_films(
  replays: store.Table<(Text, Int), Replay, store.OnDisk>,
  league_id: Str,
  chosen: [(Int, End)],
) -> [Film] {
  opaque
  chosen.map(((number, end)) => Film {
    end,
    replay: replays.row((league_id, number)) else Replay { plays: [] },
  })
}
