// A team's habits, counted from replays. No plan comes in here, so a count can't show one.
import ./court { Zone }
import ./pattern { Label, Step }
import ./plan { Cue }
import ./replay { End, Kind, Play, Replay, steps_in }

// A match, and which end the scouted team played at.
pub data Film { end: End, replay: Replay }

// A habit is counted without a name. Only `pattern_names.named` gives it one.
pub data Habit { name: Label? = none, steps: List<Step>, times: Int, goals: Int }

// The sequences of steps that the team played in this kind of play, commonest first.
pub fn habits(films: [Film], kind: Kind) -> List<Habit> {
  claim every habit in result {
    habit.times >= 1
      and habit.times == times_played(films, kind, habit.steps)
      and habit.name is none
  }

  claim every steps: List<Step> {
    result.count(habit => habit.steps == steps) == min(times_played(films, kind, steps), 1)
  }

  tally(sightings(films, kind))
}

pub spec fn times_played(films: [Film], kind: Kind, steps: [Step]) -> Int {
  films.sum(film => times_in(film.replay.plays, film.end, kind, steps))
}

pub spec fn times_in(plays: [Play], end: End, kind: Kind, steps: [Step]) -> Int {
  plays.count(
    play => play.attacking == end and play.kind == kind and steps_in(play.events) == steps
  )
}

data Sighting { steps: List<Step>, is_goal: Bool }

spec fn times_seen(seen: [Sighting], steps: [Step]) -> Int { seen.count(it => it.steps == steps) }

fn sightings(films: [Film], kind: Kind) -> List<Sighting> {
  claim every steps: List<Step> {
    times_seen(result, steps) == times_played(films, kind, steps)
  }

  var seen = List<Sighting>()
  for film in films { seen.append(sightings_in(film.replay.plays, film.end, kind)) }

  seen
}

fn sightings_in(plays: [Play], end: End, kind: Kind) -> List<Sighting> {
  claim every steps: List<Step> {
    times_seen(result, steps) == times_in(plays, end, kind, steps)
  }

  var seen = List<Sighting>()
  for play in plays {
    if play.attacking != end or play.kind != kind { continue }
    is_goal = play.events.any(event => event.action.is_goal())
    seen.push(Sighting { steps: steps_in(play.events), is_goal })
  }

  seen
}

fn tally(seen: [Sighting]) -> List<Habit> {
  claim every habit in result {
    habit.times >= 1 and habit.times == times_seen(seen, habit.steps) and habit.name is none
  }

  claim every steps: List<Step> {
    result.count(habit => habit.steps == steps) == min(times_seen(seen, steps), 1)
  }

  var found = List<Habit>()
  for done, sighting in seen {
    // Each sequence of steps that has been seen so far has just one entry.
    invariant every steps: List<Step> {
      found.count(habit => habit.steps == steps) == min(times_seen(seen[..done], steps), 1)
    }

    if found.any(habit => habit.steps == sighting.steps) { continue }
    found.push(Habit {
      steps: sighting.steps,
      times: seen.count(it => it.steps == sighting.steps),
      goals: seen.count(it => it.steps == sighting.steps and it.is_goal),
    })
  }

  found.sorted_by(habit => -habit.times)
}

// The zones have the scouted team's names.
pub data Lane { from: Zone, to: Zone, times: Int, completed: Int }

// Every lane that the team passed along, commonest first.
pub fn lanes(films: [Film]) -> List<Lane> {
  var found = Map<(Zone, Zone), Lane>()
  for film in films { count_lanes(edit found, film.replay.plays, film.end) }
  ranked_lanes(found)
}

fn count_lanes(edit found: Map<(Zone, Zone), Lane>, plays: [Play], end: End) {
  for play in plays {
    if play.attacking != end { continue }
    for event in play.events {
      :pass(pass) = event.action else continue
      passer = event.positions.attack.in_role(pass.from) else panic("a passer is on court")
      receiver = event.positions.attack.in_role(pass.to) else panic("a receiver is on court")
      (from, to) = (passer.zone, receiver.zone)
      edit lane = found.get_or_insert((from, to), Lane { from, to, times: 0, completed: 0 })
      lane.times += 1
      if pass.outcome == :completed { lane.completed += 1 }
    }
  }
}

fn ranked_lanes(found: Map<(Zone, Zone), Lane>) -> List<Lane> {
  found.values().sorted_by(lane => -lane.times)
}

pub data Pressing { on: Cue, times: Int }

// What set off the team's presses, commonest first.
pub fn presses(films: [Film]) -> List<Pressing> {
  var found = Map<Cue, Int>()
  for film in films { count_presses(edit found, film.replay.plays, film.end) }
  ranked_presses(found)
}

fn count_presses(edit found: Map<Cue, Int>, plays: [Play], end: End) {
  for play in plays {
    if play.attacking == end { continue }
    for event in play.events {
      if event.action is :press(press) { found.increment(press.on) }
    }
  }
}

fn ranked_presses(found: Map<Cue, Int>) -> List<Pressing> {
  found.map((on, times) => Pressing { on, times }).sorted_by(pressing => -pressing.times)
}

// Counts the same things a match at a time, for when there are too many replays to keep.
pub type Notebook {
  whole: List<Sighting>,
  partial: List<Sighting>,
  passes: Map<(Zone, Zone), Lane>,
  cues: Map<Cue, Int>,
}

// How often the team has been seen to play these steps in this kind of play.
pub spec fn Notebook.times(self, kind: Kind, steps: [Step]) -> Int {
  times_seen(if kind == :pattern { @whole } else { @partial }, steps)
}

pub fn Notebook.new() -> Notebook {
  Notebook { whole: [], partial: [], passes: Map(), cues: Map() }
}

pub fn Notebook.watch(edit self, played: Replay, end: End) {
  claim every steps: List<Step> {
    @times(:pattern, steps)
        == (old self).times(:pattern, steps) + times_in(played.plays, end, :pattern, steps)
      and @times(:broken_off, steps)
        == (old self).times(:broken_off, steps) + times_in(played.plays, end, :broken_off, steps)
  }

  @whole.append(sightings_in(played.plays, end, :pattern))
  @partial.append(sightings_in(played.plays, end, :broken_off))
  count_lanes(edit @passes, played.plays, end)
  count_presses(edit @cues, played.plays, end)
}

pub fn Notebook.patterns(self) -> List<Habit> { tally(@whole) }
pub fn Notebook.broken_off(self) -> List<Habit> { tally(@partial) }
pub fn Notebook.lanes(self) -> List<Lane> { ranked_lanes(@passes) }
pub fn Notebook.presses(self) -> List<Pressing> { ranked_presses(@cues) }
