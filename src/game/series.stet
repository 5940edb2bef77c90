// Plays the same two plans on a run of seeds, and adds the matches up.
import json { Json }
import ./engine
import ./plan { Plan }
import ./replay { Action, End, Replay }
import ./scouting { Habit, Lane, Notebook, Pressing }

pub type Length = Int where 1 <= it <= 100

pub data Score { home_goals: Int, away_goals: Int }

// One side's totals. `fouls` are those that it committed.
pub data Totals {
  goals: Int,
  shots: Int,
  fouls: Int,
  sent_off: Int,
  patterns: List<Habit>,
  broken_off: List<Habit>,
  lanes: List<Lane>,
  presses: List<Pressing>,
}

// `won`, `drawn` and `lost` are for the home side.
pub data Series { scores: List<Score>, won: Int, drawn: Int, lost: Int, home: Totals, away: Totals }

pub Series is Json

// The seeds of that many matches, or none if they'd pass the largest.
pub fn seeds_from(first: u64, matches: Length) -> List<u64>? {
  _ = try first.checked_add(u64(matches - 1))
  List.filled_by(matches, i => first + u64(i))
}

// Replays are large, so each is counted and dropped before the next is played.
pub fn play(home: Plan, away: Plan, seeds: [u64]) -> Series {
  var scores = List<Score>(), ours = Counter(), theirs = Counter()
  for seed in seeds {
    played = engine.play(home, away, seed)
    scores.push(Score { home_goals: played.goals(:home), away_goals: played.goals(:away) })
    ours.add(played, :home)
    theirs.add(played, :away)
  }

  Series {
    won: scores.count(score => score.home_goals > score.away_goals),
    drawn: scores.count(score => score.home_goals == score.away_goals),
    lost: scores.count(score => score.home_goals < score.away_goals),
    home: ours.totals(goals: scores.sum(score => score.home_goals)),
    away: theirs.totals(goals: scores.sum(score => score.away_goals)),
    scores,
  }
}

// What has been counted of one side so far.
type Counter { shots: Int, fouls: Int, sent_off: Int, notebook: Notebook }

fn Counter.new() -> Counter {
  Counter { shots: 0, fouls: 0, sent_off: 0, notebook: Notebook() }
}

fn Counter.add(edit self, played: Replay, end: End) {
  for play in played.plays {
    if play.attacking == end {
      @shots += play.events.count(event => event.action is :shot(_))
    } else {
      @fouls += play.events.count(event => event.action is :foul(_))
      @sent_off += play.events.count(event => is_sending_off(event.action))
    }
  }

  @notebook.watch(played, end)
}

fn is_sending_off(action: Action) -> Bool {
  action is :foul(foul) and foul.card is some(:second_yellow | :red)
}

fn Counter.totals(self, goals: Int) -> Totals {
  Totals {
    goals,
    shots: @shots,
    fouls: @fouls,
    sent_off: @sent_off,
    patterns: @notebook.patterns(),
    broken_off: @notebook.broken_off(),
    lanes: @notebook.lanes(),
    presses: @notebook.presses(),
  }
}
