// The league table, which is always worked out from the results.
import ./league { Fixture, Team }

pub data Standing {
  team: Text,
  name: Text,
  played: Int,
  won: Int,
  drawn: Int,
  lost: Int,
  goals_for: Int,
  goals_against: Int,
  points: Int,
}

// By points, goal difference and goals scored. Teams that are still level stay in joining order.
pub fn standings(teams: [Team], fixtures: [Fixture]) -> List<Standing> {
  rows = teams.map(team => standing(team, fixtures))
  rows.sorted_by(row => (-row.points, row.goals_against - row.goals_for, -row.goals_for))
}

data Score { ours: Int, theirs: Int }

fn standing(team: Team, fixtures: [Fixture]) -> Standing {
  scores = fixtures.filter_map(fixture => score_for(team, fixture))
  won = scores.count(score => score.ours > score.theirs)
  drawn = scores.count(score => score.ours == score.theirs)
  Standing {
    team: team.id,
    name: team.name,
    played: scores.size,
    won,
    drawn,
    lost: scores.size - won - drawn,
    goals_for: scores.sum(score => score.ours),
    goals_against: scores.sum(score => score.theirs),
    points: 3 * won + drawn,
  }
}

fn score_for(team: Team, fixture: Fixture) -> Score? {
  result = try fixture.result
  if fixture.home == team.id {
    return Score { ours: result.home_goals, theirs: result.away_goals }
  }

  if fixture.away == team.id {
    return Score { ours: result.away_goals, theirs: result.home_goals }
  }

  none
}
