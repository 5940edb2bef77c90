// Who may do what. Handlers reach a league or a plan only through these functions.
import error
import ./league { League, Team }
import ./state { State }

// A coach's place in a league. Only `seat` makes one.
pub check Seat { pub readonly league: League, pub readonly team: Team }

// To anyone who isn't coaching in it, a league doesn't exist.
pub fn seat(state: State, user_id: Str, league_id: Str) -> Seat {
  claim if succeeds { result.team.coach is some(coach) and coach == user_id }

  league = error.found(state.leagues.get(league_id))
  team = error.found(league.team_of(user_id))
  Seat { league, team }
}
