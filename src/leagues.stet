// The routes for founding, joining and leaving a league.
import codec
import json { Json }
import server/http { Created, Reply, Request, Response, SignedIn }
import server/verbs { Verbs }
import ./league { League, Name, Team }
import ./state { database }

pub fn add_routes(edit router: http.Router<Text>) { router.write("POST /leagues", found) }

data TeamView { id: Text, name: Text }
data LeagueView is Json { id: Text, name: Text, invitation: Text, teams: List<TeamView> }

fn view(id: Str, league: League) -> LeagueView {
  teams = league.teams.map(team => TeamView { id: team.id, name: team.name })
  LeagueView { id, name: league.name, invitation: league.invitation, teams }
}

fn new_invitation() -> Text { codec.hex(Random.bytes(16)) }

data NewLeague is Json { name: Name, team: Name }

fn found(caller: SignedIn<Text>, request: Request, new: NewLeague) -> Response {
  database.write(request, caller, (state, tx) => {
    id = tx.new_id()
    team = Team { id: tx.new_id(), name: new.team, coach: tx.user_id }
    league = League { name: new.name, invitation: new_invitation(), teams: [team] }
    state.leagues.insert(id, league)
    Created(view(id, league)).respond()
  })
}
