// Plays a match, one three-second beat at a time. The same plans and seed give the same replay.
import random
import ./contests { Roll }
import ./court { Zone }
import ./passing
import ./pattern { Pattern, Role, Step }
import ./plan { Cue, Plan, Trigger }
import ./positions { Positions, Seen }
import ./replay { Action, End, Event, Foul, Move, Play, Press, Recorder, Replay, Tackle }
import ./shooting { Kick }
import ./squad { MatchTime, Penalty, Shirt, Squad }
import ./team { Team }
import ./defending
import ./tackling

const beat_seconds = 3
const press_seconds = 12
const press_effort = 60        // for each defender, in each beat of a press
const long_spell_seconds = 30  // After this long with one team, a defender goes to the ball.
const half_time_rest = 2500

// A team this small stops tackling, so that no card can leave it with too few to play on.
const fewest_players = 3

const centre_spot = Zone { file: 3, row: 4 }
const penalty_spot = Zone { file: 3, row: 7 }
const ten_metre_spot = Zone { file: 3, row: 6 }

// What ends an attack. Each action fails with one, and `resume` then carries on from it.
type Stop =
  | lost(Shirt)  // to this defender, with the ball still in play
  | out(Zone)
  | wide
  | goal
  | foul(Kick)
  | buzzer

// How the next attack begins.
type Start = settled | counter | kick(Kick)

type Match {
  attack: Team,
  defence: Team,
  dice: random.Rng,
  recorder: Recorder,
  holder: Role = :keeper,         // the attacker who has the ball
  press: (Trigger, Int)? = none,  // what the defence is acting on, and until when
  got_ball_at: MatchTime = 0,     // when the attackers' spell on the ball began
  clock: MatchTime = 0,
  half_ends: MatchTime = 0,
}
  claim @attack.end != @defence.end
  claim every played in @recorder.plays {
    is_planned(played, if played.attacking == @attack.end { @attack.plan } else { @defence.plan })
  }

  // Each team keeps its own plan as the ball changes hands.
  claim every method {
    @plan_at(:home) == (old self).plan_at(:home) and @plan_at(:away) == (old self).plan_at(:away)
  }

  // Within a half, a spell on the ball starts when it changes hands, and at no other time.
  claim every method except [play_half] {
    @got_ball_at == if @attack.end == old @attack.end { old @got_ball_at } else { @clock }
  }

spec fn Match.plan_at(self, end: End) -> Plan {
  if @attack.end == end { @attack.plan } else { @defence.plan }
}

spec fn is_planned(played: Play, plan: Plan) -> Bool {
  played.kind == :build_up or plan.patterns.any(written => played.is_try_at(written.steps))
}

pub fn play(home: Plan, away: Plan, seed: u64) -> Replay {
  // What scouting counts for a team is all or the start of a pattern in that team's own plan.
  claim every played in result.plays {
    is_planned(played, if played.attacking == :home { home } else { away })
  }

  // Only `play_pattern` carries out a pattern's steps, and its claims say how they're counted.
  claim never uses Match.perform except [Match.play_pattern]

  // A penalty starts and ends only in these, whose claims say when.
  claim never uses Squad.send_off except [Match.whistle]
  claim never uses Squad.serve_penalties except [Match.fill_gaps]
  claim never uses Squad.concede except [Match.resume]

  var game = Match {
    attack: Team.new(:home, home),
    defence: Team.new(:away, away),
    dice: random.new(seed),
    recorder: Recorder.new(),
  }

  game.play_half()
  game.half_time()
  game.play_half()
  (take game.recorder).finish()
}

fn Match.play_half(edit self) {
  claim never uses Squad.new  // A fresh squad would forget who was sent off.

  @half_ends = @clock + replay.half_seconds
  @got_ball_at = @clock
  var start = @kick_off()
  loop {
    invariant @is_on_time()

    var stop: Stop? = none
    @build_attack(start) catch reason { stop = reason }
    @recorder.end_play(@attack.end)
    start = if stop is some(reason) { @resume(reason) else return } else { :settled }
  }
}

fn Match.half_time(edit self) {
  claim @attack.fouls == 0 and @defence.fouls == 0
  claim never uses Squad.new

  if @attack.end == :home { @change_possession() }
  @attack.fouls = 0
  @defence.fouls = 0
  for shirt in 1..=9 {
    @attack.squad.recover(shirt, half_time_rest)
    @defence.squad.recover(shirt, half_time_rest)
  }
}

// Attacks

// Returns if the team still has the ball at the end.
fn Match.build_attack(edit self, start: Start) {
  proved require @is_on_time()
  claim if succeeds { @is_on_time() }

  if start is :kick(kick) { @shoot(kick) }
  if start is :counter and @attack.choose_pattern(true, edit @dice) is some(counter) {
    return @play_pattern(counter)
  }

  @take_shape()
  chosen = @attack.choose_pattern(false, edit @dice) else return @improvise()
  @play_pattern(chosen)
}

// Everyone jogs to her attacking zone. It takes at least a beat.
fn Match.take_shape(edit self) {
  claim if succeeds { @is_on_time() }

  loop {
    var is_ready = true
    for role in @attack.roles_on_court() {
      post = @attack.plan.posts.of_role(role) else panic("an outfield role has a post")
      if not @advance(role, post.attack, 1) { is_ready = false }
    }

    @move_defenders()
    @end_beat()
    if is_ready { return }
  }
}

fn Match.play_pattern(edit self, chosen: Pattern) {
  proved require @is_on_time() and @attack.plan.patterns.has(chosen)

  // Scouting misses none of its steps. Only the pass to its starter is left out.
  claim @recorder.unscouted_steps()
    == (old @recorder).unscouted_steps() + if old @holder == chosen.starter() { 0 } else { 1 }

  // It's counted once, for this team and as far as it got, and whole if nothing stopped it.
  claim (fails and @recorder.scouted() == (old @recorder).scouted())
    or (@recorder.plays.last() is some(played)
      and @recorder.scouted() == (old @recorder).scouted() + [played]
      and played.attacking == @attack.end
      and played.is_try_at(chosen.steps)
      and (fails or played.kind == :pattern))

  if @holder != chosen.starter() { @pass(chosen.starter()) }
  @recorder.end_play(@attack.end)

  spec start = self
  for done, step in chosen.steps {
    invariant @is_on_time() and @has_recorded(start, chosen.steps[..done])
    invariant @holder == pattern.holder_after(chosen.steps[..done], chosen.starter())

    @perform(step) catch stop {
      @recorder.end_play(@attack.end, chosen.steps)
      fail stop
    }
  }

  @recorder.end_play(@attack.end, chosen.steps)
}

// With no pattern that its players can run, a team just goes for goal.
fn Match.improvise(edit self) {
  proved require @is_on_time()

  if @holder == :keeper { @pass(@attack.roles_on_court()[0]) }
  @carry(ten_metre_spot)
  @shoot(:open_play)
}

fn Match.perform(edit self, step: Step) {
  proved require @is_on_time()
  proved require step.suits(@holder)
  claim @has_recorded(old self, [step]) or (fails and @has_recorded(old self, []))
  claim if succeeds {
    @is_on_time() and @holder == if step is :pass(_, receiver) { receiver } else { old @holder }
  }

  match step {
    :pass(_, receiver) => @pass(receiver)
    :run(runner, zone) => @run(runner, zone)
    :carry(_, zone) => @carry(zone)
    :shoot(_) => @shoot(:open_play)
  }
}

// Since `before`, just these steps have been added to the play that's under way.
spec fn Match.has_recorded(self, before: Match, steps: [Step]) -> Bool {
  @recorder.plays == before.recorder.plays
    and @recorder.pending() == before.recorder.pending() + steps
}

// Actions

fn Match.pass(edit self, to: Role) {
  proved require @is_on_time()
  claim @has_recorded(old self, [:pass(old @holder, to)])
  claim if succeeds { @is_on_time() and @holder == to }

  roll = @roll()
  seen = @positions()
  passer = seen.attack.in_role(@holder) else panic("the ball is with a player on court")
  receiver = seen.attack.in_role(to) else panic("a pass is to a player on court")
  pass = passing.judge(passer, receiver, seen.defence.players, roll)
  event = Event { second: @clock, action: :pass(pass), positions: seen }
  @recorder.note(event, @attack.squad, @defence.squad)

  if pass.outcome != :completed {
    @advance_clock()
    fail if pass.taken_by is some(shirt) { Stop.lost(shirt) } else { Stop.out(receiver.zone) }
  }

  @holder = to
  @consider_press(plan.cues_of_pass(to, is_backward: receiver.zone.row < passer.zone.row))
  @move_defenders()
  @end_beat()
}

// The defenders move first, so a runner is a beat ahead of her marker, unless their press has
// singled her out.
fn Match.run(edit self, runner: Role, to: Zone) {
  proved require @is_on_time()
  claim @has_recorded(old self, [:run(runner, to)]) or (fails and @has_recorded(old self, []))

  from = @attacker(runner).zone
  loop {
    invariant @is_on_time() and @has_recorded(old self, [])

    is_expected = @active_press() is some(trigger) and trigger.cut == runner
    if not is_expected { @move_defenders() }
    has_arrived = @advance(runner, to, defending.sprint_reach(@attacker(runner)))
    if has_arrived { @note(:run(Move { by: runner, from, to })) }
    if is_expected { @move_defenders() }
    @end_beat()
    if has_arrived { return }
  }
}

fn Match.carry(edit self, to: Zone) {
  proved require @is_on_time()
  claim @has_recorded(old self, [:carry(@holder, to)]) or (fails and @has_recorded(old self, []))

  from = @attacker(@holder).zone
  loop {
    invariant @is_on_time() and @has_recorded(old self, [])

    has_arrived = @advance(@holder, to, 1)
    if has_arrived { @note(:carry(Move { by: @holder, from, to })) }
    @move_defenders()
    @end_beat()
    if has_arrived { return }
  }
}

// A shot always ends the attack.
fn Match.shoot(edit self, kick: Kick) {
  proved require @is_on_time()
  claim fails and @has_recorded(old self, [:shoot(@holder)])

  roll = @roll()
  shot = shooting.judge(@attacker(@holder), kick, @positions().defence.players, roll)
  @note(:shot(shot))
  @advance_clock()
  fail match shot.outcome {
    :goal => Stop.goal
    :wide => Stop.wide
    :saved => Stop.lost(1)
    :blocked => Stop.lost(shot.taken_by else panic("someone blocks a blocked shot"))
  }
}

// Moves an attacker toward a zone, and returns whether she's there.
fn Match.advance(edit self, role: Role, target: Zone, reach: u8) -> Bool {
  claim @attack.squad.penalties == old @attack.squad.penalties

  player = @attacker(role)
  next = player.zone.toward(target, reach)
  @attack.squad.move(player.shirt, next)
  next == target
}

// The defence

fn Match.consider_press(edit self, cues: [Cue]) {
  proved require @is_on_time()
  claim @has_recorded(old self, [])

  // A press that's under way carries on. Otherwise the first trigger that fits starts one, and the
  // ball's row is counted from the defenders' goal.
  claim if old @press is some((_, until)) and @clock < until {
    @press == old @press
  } else if @attack.squad.in_role(@holder) is some((_, ball))
      and @defence.plan.press.first_where(it => cues.has(it.on) and 9 - ball.row <= it.up_to_row)
        is some(trigger) {
    @press is some((acted_on, until)) and acted_on == trigger and until == @clock + 12
  } else {
    @press == old @press
  }

  if @active_press() is not none { return }
  trigger = @defence.plan.trigger_for(cues, @attacker(@holder).zone.flipped()) else return
  @press = (trigger, @clock + press_seconds)
  @note(:press(Press { on: trigger.on }))
}

fn Match.active_press(self) -> Trigger? {
  (trigger, until) = try @press
  if @clock < until { trigger } else { none }
}

fn Match.move_defenders(edit self) {
  claim @defence.squad.penalties == old @defence.squad.penalties

  is_long_spell = @clock - @got_ball_at >= long_spell_seconds
  moves = defending.moves(
    @positions(),
    @attacker(@holder),
    @defence.plan.posts,
    @active_press(),
    is_long_spell,
  )
  for (shirt, zone) in moves {
    @defence.squad.move(shirt, zone.flipped())
    if @active_press() is not none { @defence.squad.tire(shirt, press_effort) }
  }
}

// Each defender in the ball's zone may challenge for it. Nobody tackles the keeper.
fn Match.challenge(edit self) {
  proved require @is_on_time()
  claim @has_recorded(old self, [])
  claim if succeeds { @defence == old @defence }

  // A foul counts against the defenders, and its kick goes by their count and where the ball is.
  claim @attack == old @attack
  claim @defence.fouls == old @defence.fouls + if fails :foul(_) { 1 } else { 0 }
  claim if fails :foul(kick) {
    @attack.squad.in_role(@holder) is some((_, ball))
      and tackling.is_right_kick(kick, ball, @defence.fouls)
  }

  if @holder == :keeper or @defence.squad.count_on_court() <= fewest_players { return }
  holder = @attacker(@holder)
  is_pressing = @active_press() is not none
  for defender in @positions().defence.players.filter(player => player.zone == holder.zone) {
    if defender.role == :keeper { continue }
    match tackling.judge(defender, holder, @defence.plan.tackling, is_pressing, @roll()) {
      :evaded => {}
      :won => {
        @note(:tackle(Tackle { shirt: defender.shirt }))
        fail Stop.lost(defender.shirt)
      }
      :foul => {
        @whistle(defender.shirt)
        fail Stop.foul(tackling.award(holder.zone, @defence.fouls))
      }
    }
  }
}

fn Match.whistle(edit self, shirt: Shirt) {
  proved require @is_on_time()
  claim @has_recorded(old self, [])

  // The card that the replay shows decides whether she goes off, and a penalty starts for her role.
  claim @recorder.events.last()?.action is some(:foul(foul))
    and foul.shirt == shirt
    and if foul.card is some(:second_yellow | :red) {
      @defence.squad.player(shirt).place is :sent_off
        and (old @defence.squad).player(shirt).place is :on_court(role, _)
        and @defence.squad.penalties
          == old @defence.squad.penalties + [Penalty { role, ends: @clock + 120 }]
    } else {
      @defence.squad.penalties == old @defence.squad.penalties
    }

  @defence.fouls += 1
  card = tackling.card(@defence.plan.tackling, @defence.squad.player(shirt).is_booked, @roll())
  @note(:foul(Foul { shirt, team_fouls: @defence.fouls, card }))
  match card {
    none => {}
    some(:yellow) => @defence.squad.book(shirt)
    some(:second_yellow | :red) => @defence.squad.send_off(shirt, @clock)
  }
}

// The clock

fn Match.end_beat(edit self) {
  claim @has_recorded(old self, [])
  claim if succeeds { @is_on_time() }

  @advance_clock()
  if @clock >= @half_ends { fail Stop.buzzer }
  @fill_gaps()
  @challenge()
}

fn Match.advance_clock(edit self) {
  @clock += beat_seconds
  @attack.squad.spend(beat_seconds)
  @defence.squad.spend(beat_seconds)
}

fn Match.fill_gaps(edit self) {
  claim @has_recorded(old self, [])
  claim @attack.squad.penalties == running(old @attack.squad.penalties, @clock)
  claim @defence.squad.penalties == running(old @defence.squad.penalties, @clock)

  @attack.squad.serve_penalties(@clock)
  @defence.squad.serve_penalties(@clock)
  while @attack.fill_gap(@clock) is some(change) { @note(:substitution(change)) }
  while @defence.fill_gap(@clock) is some(change) { @note(:substitution(change)) }
}

// Neither team is still held to a penalty that has run out.
spec fn Match.is_on_time(self) -> Bool {
  @attack.squad.has_none_overdue(@clock) and @defence.squad.has_none_overdue(@clock)
}

spec fn running(penalties: [Penalty], now: Int) -> [Penalty] {
  penalties.filter(penalty => now < penalty.ends)
}

// Restarts

// Returns none if the half is over.
fn Match.resume(edit self, stop: Stop) -> Start? {
  claim if result is not none { @is_on_time() }

  // The ball changes hands, unless there was a foul or the half is over.
  spec keeps_ball = stop is :foul(_) | :buzzer or old @clock >= old @half_ends
  claim @attack.end == if keeps_ball { old @attack.end } else { old @defence.end }
  claim @defence.end == if keeps_ball { old @defence.end } else { old @attack.end }

  // A goal against an outnumbered team ends its oldest penalty, and nothing else ends one early.
  spec ours = old @attack.squad.penalties
  spec theirs = old @defence.squad.penalties
  spec is_relieved = stop is :goal
    and (old @defence.squad).count_on_court() < (old @attack.squad).count_on_court()
    and theirs.size > 0
  claim running(if keeps_ball { @attack.squad.penalties } else { @defence.squad.penalties }, @clock)
    == running(ours, @clock)
  claim running(if keeps_ball { @defence.squad.penalties } else { @attack.squad.penalties }, @clock)
    == running(if is_relieved { theirs[1..] } else { theirs }, @clock)

  if stop is :goal { @defence.squad.concede(@attack.squad.count_on_court()) }
  if @clock >= @half_ends { return none }

  match stop {
    :buzzer => none
    :lost(shirt) => @turn_over(shirt)
    :out(zone) => @kick_in(zone.flipped())
    :foul(kick) => @set_piece(kick)
    :wide => {
      @change_possession()
      @stop_play()
      :settled
    }
    :goal => {
      @change_possession()
      @kick_off()
    }
  }
}

// The other team's keeper has the ball after this.
fn Match.change_possession(edit self) {
  swap(edit @attack, edit @defence)
  @holder = :keeper
  @press = none
  @got_ball_at = @clock
}

fn Match.turn_over(edit self, winner: Shirt) -> Start {
  @change_possession()
  :on_court(role, _) = @attack.squad.player(winner).place else panic("she won the ball on court")
  @holder = role
  @fill_gaps()  // A kick that loses the ball takes a beat too, in which a penalty may have run out.
  @consider_press([:turnover])
  if role == :keeper { :settled } else { :counter }
}

// The ball went out near this zone, which has the name that the team taking the kick gives it.
fn Match.kick_in(edit self, near: Zone) -> Start {
  @change_possession()
  @bring_ball_to(Zone { file: if near.file <= 3 { 1 } else { 5 }, row: near.row })
  @stop_play()
  :settled
}

fn Match.kick_off(edit self) -> Start {
  @attack.line_up()
  @defence.line_up()
  @bring_ball_to(centre_spot)
  @stop_play()
  :settled
}

// The player who was fouled takes the kick, or her substitute does.
fn Match.set_piece(edit self, kick: Kick) -> Start {
  taker = @attacker(@holder)
  spot = match kick {
    :penalty => penalty_spot
    :ten_metres => ten_metre_spot
    :free_kick | :open_play => taker.zone
  }

  @attack.squad.walk(taker.shirt, spot)
  for defender in @positions().defence.players.filter(player => player.zone == spot) {
    @defence.squad.walk(defender.shirt, spot.toward(court.their_goal, 1).flipped())
  }

  @stop_play()
  if spot.row >= ten_metre_spot.row { :kick(kick) } else { :settled }
}

// The nearest outfield attacker walks over to restart play.
fn Match.bring_ball_to(edit self, spot: Zone) {
  outfield = @positions().attack.players.filter(player => player.role != :keeper)
  taker = defending.nearest(outfield, spot) else panic("a team always has outfield players")
  @attack.squad.walk(taker.shirt, spot)
  @holder = taker.role
}

// The ball is dead, which ends any press, and lets both teams rotate.
fn Match.stop_play(edit self) {
  claim @is_on_time()

  @press = none
  @fill_gaps()
  for role in pattern.outfield {
    if @attack.rotate(role, @clock) is some(change) { @note(:substitution(change)) }
    if @defence.rotate(role, @clock) is some(change) { @note(:substitution(change)) }
  }
}

// Helpers

fn Match.positions(self) -> Positions { Positions.new(@attack.squad, @defence.squad, @clock) }

fn Match.attacker(self, role: Role) -> Seen {
  claim @attack.squad.in_role(role) == (result.shirt, result.zone)

  @positions().attack.in_role(role) else panic("only a player on court acts")
}

fn Match.roll(edit self) -> Roll { Roll(@dice.below(100)) }

fn Match.note(edit self, take action: Action) {
  proved require @is_on_time()
  proved require action is not :pass(_)
  proved require if action is :shot(shot) { shooting.is_fair(shot) }
  claim @has_recorded(old self, replay.step_shown(action))

  event = Event { second: @clock, action, positions: @positions() }
  @recorder.note(event, @attack.squad, @defence.squad)
}
