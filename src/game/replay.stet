// The record of a match. It has only what a spectator would have seen, and nothing of the plans.
import json { Json }
import ./court { Zone }
import ./passing { Pass }
import ./pattern { Role, Step }
import ./plan { Cue }
import ./positions { Positions, Seen }
import ./shooting { Shot }
import ./squad { MatchTime, Shirt, Squad }
import ./tackling { Card }

pub const half_seconds = 1200

pub type End = home | away

pub data Move { by: Role, from: Zone, to: Zone }
pub data Press { on: Cue }
pub data Tackle { shirt: Shirt }
pub data Foul { shirt: Shirt, team_fouls: Int, card: Card? }

// With nobody going off, she fills the gap that a sending-off left.
pub data Substitution { team: End, off: Shirt?, on: Shirt }

pub type Action =
  | pass(Pass)
  | run(Move)
  | carry(Move)
  | shot(Shot)
  | press(Press)
  | tackle(Tackle)
  | foul(Foul)
  | substitution(Substitution)

pub Action is Json { tag = :member("type") }

// The positions are from just before a kick or a challenge, and just after a move or a
// substitution.
pub data Event { second: MatchTime, action: Action, positions: Positions }

// A `pattern` had all its steps carried out, and a `broken_off` one had just its first few.
// Everything else is `build_up`.
pub type Kind = build_up | pattern | broken_off

// A stretch of one team's possession.
pub data Play { attacking: End, kind: Kind, events: List<Event> }

pub data Replay { plays: List<Play> }

pub Replay is Json

pub fn Action.step(self) -> Step? {
  match self {
    :pass(pass) => :pass(pass.from, pass.to)
    :run(move) => :run(move.by, move.to)
    :carry(move) => :carry(move.by, move.to)
    :shot(shot) => :shoot(shot.by)
    :press(_) | :tackle(_) | :foul(_) | :substitution(_) => none
  }
}

pub fn steps_in(events: [Event]) -> List<Step> {
  claim result == steps_shown(events)

  events.filter_map(event => event.action.step())
}

pub spec fn steps_shown(events: [Event]) -> [Step] {
  events.flat_map(event => step_shown(event.action))
}

pub spec fn step_shown(action: Action) -> [Step] {
  if action.step() is some(step) { [step] } else { [] }
}

pub fn Action.is_goal(self) -> Bool { self is :shot(shot) and shot.outcome == :goal }

pub fn Event.half(self) -> Int { @second / half_seconds + 1 }

// The defender who has the ball after this event, if she won it and it's still in play.
pub fn Event.ball_winner(self) -> Seen? {
  match @action {
    :pass(pass) => @positions.defence.wearing(try pass.taken_by)
    :shot(shot) if shot.outcome == :saved => @positions.defence.in_role(:keeper)
    :shot(shot) => @positions.defence.wearing(try shot.taken_by)
    :tackle(tackle) => @positions.defence.wearing(tackle.shirt)
    :run(_) | :carry(_) | :press(_) | :foul(_) | :substitution(_) => none
  }
}

pub fn Replay.goals(self, end: End) -> Int {
  @plays
    .filter(play => play.attacking == end)
    .sum(play => play.events.count(event => event.action.is_goal()))
}

// Writes a replay as the match goes on. Its fields are read-only, so that every event goes through
// `note`.
pub type Recorder { pub readonly plays: List<Play>, pub readonly events: List<Event> }

pub fn Recorder.new() -> Recorder { Recorder { plays: [], events: [] } }

// The steps of the play that's under way.
pub spec fn Recorder.pending(self) -> [Step] { steps_shown(@events) }

// The plays so far that scouting counts.
pub spec fn Recorder.scouted(self) -> [Play] { @plays.filter(play => play.kind != :build_up) }

// How many steps so far aren't in one of those.
pub spec fn Recorder.unscouted_steps(self) -> Int {
  @pending().size
    + @plays.sum(play => if play.kind == :build_up { steps_shown(play.events).size } else { 0 })
}

// It has all of these steps and is a `pattern`, or has just the first few and is `broken_off`.
pub spec fn Play.is_try_at(self, intended: [Step]) -> Bool {
  done = steps_shown(@events)
  done.size > 0
    and done.is_prefix_of(intended)
    and @kind == if done.size == intended.size { :pattern } else { :broken_off }
}

// The squads are here for the proof, which every caller has to give: the event shows where their
// players really stand, a pass was judged from just those positions, a kick's chances are true, and
// no penalty has overrun.
pub fn Recorder.note(edit self, take event: Event, _attack: Squad, _defence: Squad) {
  proved require positions.shows(event.positions.attack, _attack, false)
  proved require positions.shows(event.positions.defence, _defence, true)
  proved require if event.action is :pass(pass) { is_judged_from(pass, event.positions) }
  proved require if event.action is :shot(shot) { shooting.is_fair(shot) }
  proved require _attack.has_none_overdue(event.second) and _defence.has_none_overdue(event.second)
  claim @events == old @events + [event]
  claim @pending() == (old self).pending() + step_shown(event.action)

  @events.push(event)
}

spec fn is_judged_from(pass: Pass, seen: Positions) -> Bool {
  seen.attack.in_role(pass.from) is some(passer)
    and seen.attack.in_role(pass.to) is some(receiver)
    and passing.is_fair(pass, passer.zone, receiver.zone, seen.defence.players)
}

// Ends a play. `intended` is the pattern that the team was trying, if any, and what kind of play it
// was goes by what they really did.
pub fn Recorder.end_play(edit self, attacking: End, intended: [Step]? = none) {
  claim @events.is_empty()
  claim if intended is some(steps) and (old self).pending().size > 0 {
    @unscouted_steps() == (old self).unscouted_steps() - (old self).pending().size
      and @plays.last() is some(play)
      and @scouted() == (old self).scouted() + [play]
      and play.attacking == attacking
      and play.events == old @events
      and if (old self).pending().is_prefix_of(steps) { play.is_try_at(steps) }
  } else {
    @unscouted_steps() == (old self).unscouted_steps() and @scouted() == (old self).scouted()
  }

  if @events.is_empty() { return }
  events = replace(edit @events, [])
  kind: Kind = if intended is some(steps) { kind_of(events, steps) } else { :build_up }
  @plays.push(Play { attacking, kind, events })
}

fn kind_of(events: [Event], intended: [Step]) -> Kind {
  done = steps_in(events)
  if done.is_empty() { :build_up } else if done == intended { :pattern } else { :broken_off }
}

pub fn Recorder.finish(take self) -> Replay {
  require @events.is_empty()

  Replay { plays: take @plays }
}
