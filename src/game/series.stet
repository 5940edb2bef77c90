// Plays the same two plans on a run of seeds, and adds the matches up.
import format { Flat }
import json { Json }
import ./engine
import ./pattern_names
import ./pattern { Step }
import ./plan { Plan }
import ./replay { Action, End, Kind, Play, Replay }
import ./scouting { Counts, Habit, Notebook }

pub type Length = Int where 1 <= it <= 100

pub data Score { home_goals: Int, away_goals: Int }

// One side's totals. `fouls` are those that it committed. In JSON, the lists in `counts` are fields
// beside the others.
pub data Totals { goals: Int, shots: Int, fouls: Int, sent_off: Int, counts: Flat<Counts> }

// `won`, `drawn` and `lost` are for the home side.
pub data Series { scores: List<Score>, won: Int, drawn: Int, lost: Int, home: Totals, away: Totals }

pub Series is Json

// The seeds of that many matches, or none if they'd pass the largest.
pub fn seeds_from(first: u64, matches: Length) -> List<u64>? {
  claim (result is none) == (first + matches - 1 > 18_446_744_073_709_551_615)
  claim if result is some(seeds) {
    seeds.size == matches and every i in 0..matches { seeds[i] == first + i }
  }

  _ = try first.checked_add(u64(matches - 1))
  List.filled_by(matches, i => first + u64(i))
}

// Replays are large, so each is counted and dropped before the next is played.
pub fn play(home: Plan, away: Plan, seeds: [u64]) -> Series {
  // These are the single practices.
  spec singles = seeds.map(seed => engine.play(home, away, seed))
  claim result.scores.size == seeds.size and every i in 0..seeds.size {
    result.scores[i].home_goals == singles[i].goals(:home)
      and result.scores[i].away_goals == singles[i].goals(:away)
  }

  claim result.won == result.scores.count(it => it.home_goals > it.away_goals)
    and result.lost == result.scores.count(it => it.home_goals < it.away_goals)
    and result.won + result.drawn + result.lost == seeds.size
  claim result.home.goals == result.scores.sum(it => it.home_goals)
    and result.away.goals == result.scores.sum(it => it.away_goals)
  claim adds_up(result.home, singles, :home) and adds_up(result.away, singles, :away)
  claim is_named_from(result.home, home) and is_named_from(result.away, away)

  var scores = List<Score>(), ours = RunningTotals(), theirs = RunningTotals()
  for done, seed in seeds {
    invariant ours.has_counted(singles[..done], :home)
      and theirs.has_counted(singles[..done], :away)

    played = engine.play(home, away, seed)
    prove singles[..done + 1] == singles[..done] + [played]  // It's the next single practice.
    scores.push(Score { home_goals: played.goals(:home), away_goals: played.goals(:away) })
    ours.add(played, :home)
    theirs.add(played, :away)
  }

  Series {
    won: scores.count(score => score.home_goals > score.away_goals),
    drawn: scores.count(score => score.home_goals == score.away_goals),
    lost: scores.count(score => score.home_goals < score.away_goals),
    home: ours.totals(home, goals: scores.sum(score => score.home_goals)),
    away: theirs.totals(away, goals: scores.sum(score => score.away_goals)),
    scores,
  }
}

spec fn adds_up(totals: Totals, singles: [Replay], end: End) -> Bool {
  totals.shots == singles.sum(it => shots_by(end, it.plays))
    and totals.fouls == singles.sum(it => fouls_by(end, it.plays))
    and totals.sent_off == singles.sum(it => dismissals_of(end, it.plays))
    and lists_exactly(totals.counts.value.patterns, singles, end, :pattern)
    and lists_exactly(totals.counts.value.broken_off, singles, end, :broken_off)
}

spec fn is_named_from(totals: Totals, plan: Plan) -> Bool {
  totals.counts.value.patterns.all(habit => pattern_names.has_right_name(habit, plan))
    and totals.counts.value.broken_off.all(habit => habit.name is none)
}

// Each sequence that was played is there once, with its exact count, and no other is.
spec fn lists_exactly(habits: [Habit], singles: [Replay], end: End, kind: Kind) -> Bool {
  (every habit in habits { habit.times == times_over(singles, end, kind, habit.steps) })
    and every steps: List<Step> {
      habits.count(habit => habit.steps == steps) == min(times_over(singles, end, kind, steps), 1)
    }
}

spec fn times_over(singles: [Replay], end: End, kind: Kind, steps: [Step]) -> Int {
  singles.sum(it => scouting.times_in(it.plays, end, kind, steps))
}

spec fn shots_by(end: End, plays: [Play]) -> Int {
  plays.sum(play => if play.attacking == end {
    play.events.count(it => it.action is :shot(_))
  } else {
    0
  })
}

spec fn fouls_by(end: End, plays: [Play]) -> Int {
  plays.sum(play => if play.attacking != end {
    play.events.count(it => it.action is :foul(_))
  } else {
    0
  })
}

spec fn dismissals_of(end: End, plays: [Play]) -> Int {
  plays.sum(play => if play.attacking != end {
    play.events.count(
      it => it.action is :foul(foul) and foul.card is some(card) and card != :yellow
    )
  } else {
    0
  })
}

// What has been counted of one side so far.
type RunningTotals { shots: Int, fouls: Int, sent_off: Int, notebook: Notebook }

fn RunningTotals.new() -> RunningTotals {
  RunningTotals { shots: 0, fouls: 0, sent_off: 0, notebook: Notebook() }
}

spec fn RunningTotals.has_counted(self, singles: [Replay], end: End) -> Bool {
  @shots == singles.sum(it => shots_by(end, it.plays))
    and @fouls == singles.sum(it => fouls_by(end, it.plays))
    and @sent_off == singles.sum(it => dismissals_of(end, it.plays))
    and every steps: List<Step> {
      @notebook.times(:pattern, steps) == times_over(singles, end, :pattern, steps)
        and @notebook.times(:broken_off, steps) == times_over(singles, end, :broken_off, steps)
    }
}

fn RunningTotals.add(edit self, played: Replay, end: End) {
  claim @shots == old @shots + shots_by(end, played.plays)
  claim @fouls == old @fouls + fouls_by(end, played.plays)
  claim @sent_off == old @sent_off + dismissals_of(end, played.plays)

  for play in played.plays {
    if play.attacking == end {
      @shots += play.events.count(event => event.action is :shot(_))
    } else {
      @fouls += play.events.count(event => event.action is :foul(_))
      @sent_off += play.events.count(event => is_sending_off(event.action))
    }
  }

  @notebook.watch(played, end)
}

fn is_sending_off(action: Action) -> Bool {
  action is :foul(foul) and foul.card is some(:second_yellow | :red)
}

fn RunningTotals.totals(self, plan: Plan, goals: Int) -> Totals {
  var counts = @notebook.counts()
  counts.patterns = pattern_names.named(counts.patterns, plan)
  Totals { goals, shots: @shots, fouls: @fouls, sent_off: @sent_off, counts: Flat(counts) }
}
