import ./pattern_names { slowly_named }
import ./plan { random_plan }
import ./scouting { Film }
import ./spectator
import ./tackling { Card }

expect seeds_from(7, 3) == [7, 8, 9]
expect seeds_from(u64.max_value() - 99, 100)?.last() == u64.max_value()
expect seeds_from(u64.max_value() - 98, 100) is none

// Adds up one side's part in some single matches, with every replay at hand and none of the
// series' code.
pub fn added_up(replays: [Replay], end: End, plan: Plan) -> Totals {
  counts = spectator.count(replays.map(replay => Film { end, replay }))
  var outcomes = List<Text>(), cards = List<Card?>()
  for play in replays.flat_map(it => it.plays) {
    for event in play.events {
      if event.action is :shot(shot) and play.attacking == end { outcomes.push(shot.outcome.name) }
      if event.action is :foul(foul) and play.attacking != end { cards.push(foul.card) }
    }
  }

  Totals {
    goals: outcomes.count(it => it == "goal"),
    shots: outcomes.size,
    fouls: cards.size,
    sent_off: cards.count(it => it is not none and it != :yellow),
    counts: Flat(Counts { ..counts, patterns: slowly_named(counts.patterns, plan) }),
  }
}

test "a series is its single matches added up" (ours: u64, theirs: u64, seeds: [u64; 3]) {
  set_time_limit(120s)
  (home, away) = (random_plan(ours), random_plan(theirs))
  replays = seeds.map(seed => engine.play(home, away, seed))
  margins = replays.map(it => (it.goals(:home) - it.goals(:away)).sign())
  expect play(home, away, seeds) == Series {
    scores: replays.map(it => Score { home_goals: it.goals(:home), away_goals: it.goals(:away) }),
    won: margins.count(it => it == 1),
    drawn: margins.count(it => it == 0),
    lost: margins.count(it => it == -1),
    home: added_up(replays, :home, home),
    away: added_up(replays, :away, away),
  }
}
