// The routes for starting a season and following it.
import error
import json { Json }
import server/http { Request, Response, SignedIn }
import server/jobs
import server/verbs { Verbs }
import ./access
import ./game/commentary { Club }
import ./league { Fixture, League }
import ./leagues
import ./schedule
import ./season
import ./standings { Standing }
import ./state { State, database }
import ./watching { ReplayPage, Wanted }

pub fn add_routes(edit router: http.Router<Text>) {
  router.write("POST /leagues/:id/season", start)
  router.read("GET /leagues/:id/matches", list)
  router.read("GET /leagues/:id/matches/:number/replay", replay)
  router.read("GET /leagues/:id/matches/:number/commentary", tell)
  router.read("GET /leagues/:id/table", show_table)
  router.background(() => {
    jobs.when_due(database, state => state.leagues.times(it => it.due), season.tend)
  })
}

const longest_wait = 24h * 366

data NewSeason is Json { first_kick_off: Moment? = none }

fn start(caller: SignedIn<Text>, request: Request, id: Str, new: NewSeason) -> Response {
  database.write(request, caller, (state, tx) => {
    seat = access.seat(state, tx.user_id, id)
    seat.require_organiser()

    // Plans close when `tx.now` reaches the kick-off, and that counts whole milliseconds.
    asked = new.first_kick_off else tx.now + schedule.week
    kick_off = Moment.from_ms(asked.ms())
    error.check(
      tx.now <= kick_off <= tx.now + longest_wait,
      "The first kick-off has to be within the coming year.",
      code: "bad_kick_off",
    )

    started = season.start(edit state, edit tx, id, seat.league, kick_off)
    http.json_of(201, leagues.view(id, started, tx.user_id))
  })
}

pub data Entrant { id: Text, name: Text, goals: Int? }
pub data MatchView { number: Int, round: Int, kick_off: Moment, home: Entrant, away: Entrant }
pub data MatchList is Json { matches: List<MatchView> }

fn view(league: League, number: Int, fixture: Fixture) -> MatchView {
  (home, away) = (league.team(fixture.home), league.team(fixture.away))
  MatchView {
    number,
    round: fixture.round,
    kick_off: league.kick_off_of(fixture),
    home: Entrant { id: home.id, name: home.name, goals: fixture.result?.home_goals },
    away: Entrant { id: away.id, name: away.name, goals: fixture.result?.away_goals },
  }
}

fn list(caller: SignedIn<Text>, request: Request, id: Str) -> MatchList {
  database.read(request, state => list_for(state, caller.id, id))
}

pub fn list_for(state: State, coach: Str, id: Str) -> MatchList {
  seat = access.seat(state, coach, id)
  fixtures = state.fixtures.all().under(id).to_list()
  MatchList {
    matches: fixtures.map((((_, number), fixture)) => view(seat.league, number, fixture)),
  }
}

fn replay(
  caller: SignedIn<Text>,
  request: Request,
  id: Str,
  number: Int,
  wanted: Wanted,
) -> ReplayPage {
  database.read(request, state => replay_for(state, caller.id, id, number, wanted))
}

pub fn replay_for(state: State, coach: Str, id: Str, number: Int, wanted: Wanted) -> ReplayPage {
  _ = access.seat(state, coach, id)
  watching.page(error.found(state.replays.get((id, number))), wanted)
}

fn tell(caller: SignedIn<Text>, request: Request, id: Str, number: Int) -> Response {
  http.text(200, database.read(request, state => commentary_for(state, caller.id, id, number)))
}

pub fn commentary_for(state: State, coach: Str, id: Str, number: Int) -> Text {
  league = access.seat(state, coach, id).league
  fixture = error.found(state.fixtures.get((id, number)))
  played = error.found(state.replays.get((id, number)))
  commentary.tell(played, club(league, fixture.home), club(league, fixture.away))
}

fn club(league: League, team_id: Str) -> Club {
  place = league.place_of(team_id) else panic("a fixture's teams are in its league")
  Club { name: league.teams[place].name, place }
}

pub data LeagueTable is Json { teams: List<Standing> }

fn show_table(caller: SignedIn<Text>, request: Request, id: Str) -> LeagueTable {
  database.read(request, state => table_for(state, caller.id, id))
}

pub fn table_for(state: State, coach: Str, id: Str) -> LeagueTable {
  teams = access.seat(state, coach, id).league.teams
  LeagueTable { teams: standings.standings(teams, state.fixtures.all().under(id).values()) }
}
