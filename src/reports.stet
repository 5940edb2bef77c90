// The routes for scouting a team, and for fetching its stand-in.
import error
import format { Flat }
import json { Json }
import server/http { Request, SignedIn }
import server/private_rows
import server/store
import server/verbs { Verbs }
import ./access
import ./game/pattern_names
import ./game/plan { Plan }
import ./game/replay { End, Replay }
import ./game/scouting { Counts, Film }
import ./game/stand_in
import ./league { Fixture, Team }
import ./state { State, database }

pub fn add_routes(edit router: http.Router<Text>) {
  router.read("GET /leagues/:id/teams/:team/scouting", scout)
  router.read("GET /leagues/:id/teams/:team/stand-in", show_stand_in)
}

pub type MatchCount = Int where it >= 1

// With `last`, only that many of the team's latest matches count.
pub data Span is http.Query { last: MatchCount? = none }

// In JSON, the lists in `counts` are fields beside the others.
pub data Report is Json { team: Text, matches: List<Int>, counts: Flat<Counts> }

fn scout(caller: SignedIn<Text>, request: Request, id: Str, team: Str, span: Span) -> Report {
  database.read(request, state => report_for(state, caller, id, team, span))
}

pub fn report_for(state: State, caller: SignedIn<Text>, id: Str, team: Str, span: Span) -> Report {
  footage = footage_for(state, caller.id, id, team, span)
  report(footage, access.known_plan(state, caller, id, footage.team))
}

fn report(footage: Footage, known: Plan?) -> Report {
  spec listed = result.counts.value
  claim pattern_names.differ_only_in_names(listed.patterns, scouting.count(footage.films).patterns)
  claim every habit in listed.patterns {
    if known is some(plan) { pattern_names.has_right_name(habit, plan) } else { habit.name is none }
  }

  claim every habit in listed.broken_off { habit.name is none }

  var counts = scouting.count(footage.films)
  if known is some(plan) { counts.patterns = pattern_names.named(counts.patterns, plan) }
  Report { team: footage.team.name, matches: footage.matches, counts: Flat(counts) }
}

pub data StandIn is Json { team: Text, matches: List<Int>, plan: Plan }

fn show_stand_in(
  caller: SignedIn<Text>,
  request: Request,
  id: Str,
  team: Str,
  span: Span,
) -> StandIn {
  // Not even the caller's own saved plan can change a stand-in.
  claim never uses private_rows.read_as

  database.read(request, state => stand_in_for(state, caller.id, id, team, span))
}

pub fn stand_in_for(state: State, coach: Str, id: Str, team: Str, span: Span) -> StandIn {
  stand_in_of(footage_for(state, coach, id, team, span)) else fail error.conflict(
    "Too little of this team's play has been seen to make a plan of.",
    code: "too_little_seen",
  )
}

fn stand_in_of(footage: Footage) -> StandIn? {
  plan = try stand_in.build(footage.films)
  StandIn { team: footage.team.name, matches: footage.matches, plan }
}

// What both routes work from

// A team, and the numbers and films of the matches that were asked for, oldest first. It has
// nothing of any plan.
data Footage { team: Team, matches: List<Int>, films: List<Film> }

// A match that a team played, and its end in that match.
data Appearance { number: Int, end: End }

fn footage_for(state: State, coach: Str, id: Str, team_id: Str, span: Span) -> Footage {
  team = error.found(access.seat(state, coach, id).league.find_team(team_id))
  chosen = latest_matches(state.fixtures, id, team_id, span)
  Footage { team, matches: chosen.map(it => it.number), films: films_of(state.replays, id, chosen) }
}

fn latest_matches(
  fixtures: store.Table<(Text, Int), Fixture>,
  league_id: Str,
  team: Str,
  span: Span,
) -> List<Appearance> {
  played = matches_played(fixtures.all().under(league_id).to_list(), team)
  copy played.last_items(span.last else played.size)
}

// The oldest is first.
fn matches_played(fixtures: [((Text, Int), Fixture)], team: Str) -> List<Appearance> {
  // Each of the team's matches that has a result is there once, with its own end, and no other is.
  claim every number: Int {
    result.count(it => it.number == number and it.end == :home) == fixtures.count(
      ((key, it)) => key.1 == number and it.result is not none and it.home == team
    )
      and result.count(it => it.number == number and it.end == :away) == fixtures.count(
        ((key, it)) => key.1 == number and it.result is not none and it.away == team
      )
  }

  var found = List<Appearance>()
  for ((_, number), fixture) in fixtures {
    if fixture.result is none { continue }
    if fixture.home == team { found.push(Appearance { number, end: :home }) }
    if fixture.away == team { found.push(Appearance { number, end: :away }) }
  }

  found
}

fn films_of(
  replays: store.Table<(Text, Int), Replay, store.OnDisk>,
  league_id: Str,
  chosen: [Appearance],
) -> List<Film> {
  claim result == saved_films(replays, league_id, chosen)

  chosen.map(it => Film {
    end: it.end,
    replay: replays.get((league_id, it.number)) else panic("a result has its replay"),
  })
}

// This never runs. It's here for the proofs in privacy.stet, which compare a reply before and after
// a rival changes her plan. `films_of` reads the disk, and without its claim the prover can't tell
// that the same rows give the same films both times. It's opaque because those proofs need no more
// than that. The empty replay only fills in where `films_of` would have panicked.
spec fn saved_films(
  replays: store.Table<(Text, Int), Replay, store.OnDisk>,
  league_id: Str,
  chosen: [Appearance],
) -> [Film] {
  opaque
  chosen.map(it => Film {
    end: it.end,
    replay: replays.row((league_id, it.number)) else Replay { plays: [] },
  })
}
