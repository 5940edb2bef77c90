// The routes for founding, joining and leaving a league.
import error
import json { Json }
import server/http { Created, Reply, Request, Response, SignedIn }
import server/verbs { Verbs }
import ./access
import ./league { League, Round, new_invitation }
import ./state { State, database }
import ./team_names { NewName }

pub fn add_routes(edit router: http.Router<Text>) {
  router.write("POST /leagues", found)
  router.write("POST /teams", join)
  router.read("GET /leagues", list)
  router.read("GET /leagues/:id", show)
  router.write("DELETE /leagues/:id/teams/:team", leave)
}

pub data TeamView { id: Text, name: Text, has_coach: Bool }

pub data LeagueView is Json {
  id: Text,
  name: Text,
  invitation: Text?,
  my_team: Text?,
  is_organiser: Bool,
  next_round: Round?,
  teams: List<TeamView>,
}

// The league as this coach sees it.
pub fn view(id: Str, league: League, coach: Str) -> LeagueView {
  LeagueView {
    id,
    name: league.name,
    invitation: league.invitation(),
    my_team: league.team_of(coach)?.id,
    is_organiser: league.organiser() is some(organiser) and organiser == coach,
    next_round: league.next_round(),
    teams: league.teams.map(team => {
      TeamView { id: team.id, name: team.name, has_coach: team.coach is not none }
    }),
  }
}

pub data NewLeague is Json { name: NewName, team: NewName }

fn found(caller: SignedIn<Text>, request: Request, new: NewLeague) -> Response {
  database.write(request, caller, (state, tx) => {
    id = tx.new_id()
    var league = League { name: new.name, phase: :open(new_invitation()) }
    league.add_team(tx.new_id(), new.team, tx.user_id)
    state.leagues.insert(id, league)
    Created(view(id, league, tx.user_id)).respond()
  })
}

pub type Invitation = Text where it.size <= 64
pub data NewTeam is Json { invitation: Invitation, name: NewName }

fn join(caller: SignedIn<Text>, request: Request, new: NewTeam) -> Response {
  database.write(request, caller, (state, tx) => {
    (id, invited_to) = error.found(state.leagues.find(it => it.invitation, new.invitation))
    var league = copy invited_to
    league.add_team(tx.new_id(), new.name, tx.user_id)
    state.leagues.put(id, league)
    Created(view(id, league, tx.user_id)).respond()
  })
}

pub data LeagueList is Json { leagues: List<LeagueView> }

fn list(caller: SignedIn<Text>, request: Request) -> LeagueList {
  database.read(request, state => list_for(state, caller.id))
}

pub fn list_for(state: State, coach: Str) -> LeagueList {
  // She's shown only leagues that she coaches in.
  claim every shown in result.leagues {
    state.leagues.row(shown.id) is some(league)
      and league.teams.any(team => team.coach == coach)
      and shown == view(shown.id, league, coach)
  }

  mine = state.leagues.all_with_key(it => it.coach, coach).to_list()
  LeagueList { leagues: mine.map(((id, league)) => view(id, league, coach)) }
}

fn show(caller: SignedIn<Text>, request: Request, id: Str) -> LeagueView {
  database.read(request, state => view_for(state, caller.id, id))
}

pub fn view_for(state: State, coach: Str, id: Str) -> LeagueView {
  view(id, access.seat(state, coach, id).league, coach)
}

fn leave(caller: SignedIn<Text>, request: Request, id: Str, team: Str) -> Response {
  database.write(request, caller, (state, tx) => {
    seat = access.seat(state, tx.user_id, id)
    coach = seat.coach_to_remove(tx.user_id, team)
    seat.league.require_between_rounds(tx.now)
    state.remove_coach(id, coach, tx.now)
    tx.withhold_stored_responses(coach)
    http.empty(204)
  })
}
