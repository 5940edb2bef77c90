// Who may do what. Handlers reach a league or a plan only through these functions.
import error
import server/http { SignedIn }
import server/private_rows
import ./game/plan { Plan }
import ./league { League, Team }
import ./state { State }

// A coach's place in a league. Only `seat` makes one.
pub check Seat { pub readonly league: League, pub readonly team: Team }

// To anyone who isn't coaching in it, a league doesn't exist.
pub fn seat(state: State, user_id: Str, league_id: Str) -> Seat {
  claim succeeds
    == (state.leagues.row(league_id) is some(hers)
      and hers.teams.any(team => team.coach == user_id))
  claim if succeeds { state.leagues.row(league_id) == result.league }
  claim if succeeds { result.team.coach is some(coach) and coach == user_id }

  league = error.found(state.leagues.get(league_id))
  team = error.found(league.team_of(user_id))
  Seat { league, team }
}

pub fn own_plan(state: State, caller: SignedIn<Text>, league_id: Str) -> Plan {
  claim before private_rows.read_as(owner) { owner == caller.id }

  _ = seat(state, caller.id, league_id)
  plan_of(state, caller.id, league_id)
}

// The team's plan, unless it's a rival's. A rival who has written none still keeps that to herself.
pub fn known_plan(state: State, caller: SignedIn<Text>, league_id: Str, team: Team) -> Plan? {
  coach = team.coach else return plan.house_plan()
  if coach == caller.id { own_plan(state, caller, league_id) } else { none }
}

// Only the season may call this, as package.stet says, and it gives the plan only to the engine.
pub fn plan_for_match(state: State, league_id: Str, team: Team) -> Plan {
  plan_of(state, team.coach else return plan.house_plan(), league_id)
}

// A coach who hasn't written a plan plays by the house's.
fn plan_of(state: State, coach: Str, league_id: Str) -> Plan {
  stored = state.plans.get((coach, league_id)) else return plan.house_plan()
  stored.read(private_rows.read_as(coach)) else panic("a plan belongs to the coach in its key")
}

pub fn Seat.require_organiser(self) {
  if @league.organiser() != @team.coach {
    fail error.forbidden("Only the league's organiser can do that.", code: "not_organiser")
  }
}

// The coach of a team that this seat may take out of the league: its own, or before the season any
// other, if it's the organiser's.
pub fn Seat.coach_to_remove(self, user_id: Str, team_id: Str) -> Text {
  team = error.found(@league.find_team(team_id))
  if team.coach is some(coach) and (coach == user_id or @league.may_expel(user_id)) { return coach }
  fail error.forbidden(
    "Only the organiser removes another's team, and only before the season.",
    code: "not_your_team",
  )
}
