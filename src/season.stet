// A league's season: drawing up the fixtures, and playing each round when its time comes.
import error
import server/saved_state { Tx }
import ./league { Fixture, League, Round, Team, house_team_name }
import ./schedule
import ./state { State }

// The house makes up an odd number of teams, so that nobody sits out a week.
pub fn start(
  edit state: State,
  edit tx: Tx,
  id: Str,
  take league: League,
  first_kick_off: Moment,
) -> League {
  if league.phase is not :open(_) {
    fail error.conflict("The season has already started.", code: "already_started")
  }

  if league.teams.size % 2 == 1 {
    league.teams.push(Team { id: tx.new_id(), name: house_team_name, coach: none })
  }

  for index, pairing in schedule.pairings(league.teams.size) {
    (home, away) = (league.teams[pairing.home], league.teams[pairing.away])
    fixture = Fixture { round: pairing.round, home: home.id, away: away.id }
    state.fixtures.insert((id, index + 1), fixture)
  }

  league.phase = :playing(Round { number: 1, kick_off: first_kick_off })
  state.leagues.put(id, league)
  league
}
