// A team's habits, counted from replays. No plan comes in here, so a count can't show one.
import json { Json }
import ./court { Zone }
import ./pattern { Label, Step }
import ./plan { Cue }
import ./replay { End, Kind, Play, Replay, steps_in }

// A match, and which end the scouted team played at.
pub data Film { end: End, replay: Replay }

// A habit is counted without a name. Only `pattern_names.named` gives it one.
pub data Habit { name: Label? = none, steps: List<Step>, times: Int, goals: Int }

// The zones have the scouted team's names.
pub data Lane { from: Zone, to: Zone, times: Int, completed: Int }

// What set off some of the team's presses.
pub data Pressing { on: Cue, times: Int }

// All that scouting says of a team, in a report or in a series. Each list has the commonest first,
// and equals in the order that they were first seen.
pub data Counts is Json {
  patterns: List<Habit>,
  broken_off: List<Habit>,
  lanes: List<Lane>,
  presses: List<Pressing>,
}

pub fn count(films: [Film]) -> Counts {
  claim lists_exactly(result.patterns, films, :pattern)
  claim lists_exactly(result.broken_off, films, :broken_off)

  var notebook = Notebook()
  for done, film in films {
    invariant every steps: List<Step> {
      notebook.times(:pattern, steps) == times_played(films[..done], :pattern, steps)
        and notebook.times(:broken_off, steps) == times_played(films[..done], :broken_off, steps)
    }

    notebook.watch(film.replay, film.end)
  }

  notebook.counts()
}

// Each sequence that was played is there once, with its exact count and no name, and no other is.
spec fn lists_exactly(habits: [Habit], films: [Film], kind: Kind) -> Bool {
  (every habit in habits {
    habit.times >= 1
      and habit.times == times_played(films, kind, habit.steps)
      and habit.name is none
  })
    and every steps: List<Step> {
      habits.count(habit => habit.steps == steps) == min(times_played(films, kind, steps), 1)
    }
}

pub spec fn times_played(films: [Film], kind: Kind, steps: [Step]) -> Int {
  films.sum(film => times_in(film.replay.plays, film.end, kind, steps))
}

pub spec fn times_in(plays: [Play], end: End, kind: Kind, steps: [Step]) -> Int {
  plays.count(
    play => play.attacking == end and play.kind == kind and steps_in(play.events) == steps
  )
}

// The counts so far, not yet in order. It takes a match at a time, so a series needn't keep its
// replays.
pub type Notebook {
  patterns: List<Habit>,
  broken_off: List<Habit>,
  lanes: Map<(Zone, Zone), Lane>,
  presses: Map<Cue, Pressing>,
}
  claim is_tally(@patterns) and is_tally(@broken_off)

pub fn Notebook.new() -> Notebook {
  Notebook { patterns: [], broken_off: [], lanes: Map(), presses: Map() }
}

// How often the team has been seen to play these steps in this kind of play.
pub spec fn Notebook.times(self, kind: Kind, steps: [Step]) -> Int {
  times_listed(if kind == :pattern { @patterns } else { @broken_off }, steps)
}

pub fn Notebook.watch(edit self, played: Replay, end: End) {
  claim every steps: List<Step> {
    @times(:pattern, steps)
        == (old self).times(:pattern, steps) + times_in(played.plays, end, :pattern, steps)
      and @times(:broken_off, steps)
        == (old self).times(:broken_off, steps) + times_in(played.plays, end, :broken_off, steps)
  }

  count_habits(edit @patterns, played.plays, end, :pattern)
  count_habits(edit @broken_off, played.plays, end, :broken_off)
  count_lanes(edit @lanes, played.plays, end)
  count_presses(edit @presses, played.plays, end)
}

pub fn Notebook.counts(self) -> Counts {
  claim is_tally(result.patterns) and is_tally(result.broken_off)
  claim every steps: List<Step> {
    times_listed(result.patterns, steps) == @times(:pattern, steps)
      and times_listed(result.broken_off, steps) == @times(:broken_off, steps)
  }

  Counts {
    patterns: @patterns.sorted_by(habit => -habit.times),
    broken_off: @broken_off.sorted_by(habit => -habit.times),
    lanes: @lanes.values().sorted_by(lane => -lane.times),
    presses: @presses.values().sorted_by(pressing => -pressing.times),
  }
}

spec fn times_listed(habits: [Habit], steps: [Step]) -> Int {
  habits.sum(habit => if habit.steps == steps { habit.times } else { 0 })
}

// Each sequence of steps that has been seen has just one entry, which has all its times.
spec fn is_tally(habits: [Habit]) -> Bool {
  (every habit in habits {
    habit.times >= 1 and habit.times == times_listed(habits, habit.steps) and habit.name is none
  })
    and every steps: List<Step> {
      habits.count(habit => habit.steps == steps) == min(times_listed(habits, steps), 1)
    }
}

fn count_habits(edit found: List<Habit>, plays: [Play], end: End, kind: Kind) {
  proved require is_tally(found)
  claim is_tally(found)
  claim every steps: List<Step> {
    times_listed(found, steps) == times_listed(old found, steps) + times_in(plays, end, kind, steps)
  }

  for play in plays {
    if play.attacking != end or play.kind != kind { continue }
    is_goal = play.events.any(event => event.action.is_goal())
    count_once(edit found, steps_in(play.events), goals: if is_goal { 1 } else { 0 })
  }
}

fn count_once(edit found: List<Habit>, played: [Step], goals: Int) {
  proved require is_tally(found)
  claim is_tally(found)
  claim every steps: List<Step> {
    times_listed(found, steps)
      == times_listed(old found, steps) + if steps == played { 1 } else { 0 }
  }

  if found.find_where(habit => habit.steps == played) is some(at) {
    found[at].times += 1
    found[at].goals += goals
  } else {
    found.push(Habit { steps: played, times: 1, goals })
  }
}

fn count_lanes(edit found: Map<(Zone, Zone), Lane>, plays: [Play], end: End) {
  for play in plays {
    if play.attacking != end { continue }
    for event in play.events {
      :pass(pass) = event.action else continue
      passer = event.positions.attack.in_role(pass.from) else panic("a passer is on court")
      receiver = event.positions.attack.in_role(pass.to) else panic("a receiver is on court")
      (from, to) = (passer.zone, receiver.zone)
      edit lane = found.get_or_insert((from, to), Lane { from, to, times: 0, completed: 0 })
      lane.times += 1
      if pass.outcome == :completed { lane.completed += 1 }
    }
  }
}

fn count_presses(edit found: Map<Cue, Pressing>, plays: [Play], end: End) {
  for play in plays {
    if play.attacking == end { continue }
    for event in play.events {
      :press(press) = event.action else continue
      found.get_or_insert(press.on, Pressing { on: press.on, times: 0 }).times += 1
    }
  }
}
