// How a replay is sent. A whole one is most of a megabyte, so it comes a page of plays at a time.
import json { Json }
import server/http
import ./game/replay { Play, Replay }

// A match has 800 beats and at most two plays begin in each, so the largest page holds all of it.
pub type PageSize = Int where 1 <= it <= 2000

pub data Wanted is http.Query { from: Size = 0, limit: PageSize = 10 }

pub data ReplayPage is Json { home_goals: Int, away_goals: Int, plays: List<Play>, next: Int? }

pub fn page(played: Replay, wanted: Wanted) -> ReplayPage {
  rest = played.plays[min(wanted.from, played.plays.size)..]
  ReplayPage {
    home_goals: played.goals(:home),
    away_goals: played.goals(:away),
    plays: copy rest.first_items(wanted.limit),
    next: if rest.size > wanted.limit { wanted.from + wanted.limit } else { none },
  }
}
