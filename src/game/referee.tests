// A second referee, who reads a replay beside the two plans, and holds it to the laws of the game.
// It shares only the players' ratings with the engine, and its lanes are the plain geometry in
// court.tests.
import ./court { Zone, measured_cover, zone }
import ./pattern { Role }
import ./plan { Cue, Percent, Plan }
import ./positions { Seen, Side }
import ./replay { End, Event, Replay, Substitution }
import ./shooting { Kick }
import ./spectator
import ./squad { Shirt, ratings }
import ./threats { Threat }

// What the referee has noted about one team.
data Book {
  line_up: Map<Role, Int>,  // the shirt in each role that isn't empty
  sent_off: List<Int> = [],
  booked: List<Int> = [],
  empty_until: List<(Role, Int)> = [],  // each running penalty's role and end, oldest first
  fouls: List<Int> = [],                // when each was
  cold_until: Map<Int, Int> = Map(),    // by shirt
}

fn Book.new(plan: Plan) -> Book {
  var line_up = Map<Role, Int>()
  line_up[:keeper] = 1
  line_up[:fixo] = plan.posts.fixo.starter
  line_up[:left] = plan.posts.left.starter
  line_up[:right] = plan.posts.right.starter
  line_up[:pivot] = plan.posts.pivot.starter
  Book { line_up }
}

pub fn audit(played: Replay, home: Plan, away: Plan) {
  audit_events(played, home, away)
  spectator.audit(played, home, away)
  for half in halves(played) {
    audit_ball(half)
    audit_set_pieces(half)
    audit_presses(half, home, away)
    audit_long_spells(half)
  }
}

fn audit_events(played: Replay, home: Plan, away: Plan) {
  var books = [Book(home), Book(away)]
  var previous: (End, Event)? = none
  for play in played.plays {
    (us, them) = (Int(play.attacking), 1 - Int(play.attacking))
    for event in play.events {
      expect event.second < 2400
      if event.action is :substitution(change) {
        side = if change.team == play.attacking {
          event.positions.attack
        } else {
          event.positions.defence
        }

        note_substitution(change, side, event.second, edit books[Int(change.team)])
      }

      check_numbers(event.positions.attack, books[us], event)
      check_numbers(event.positions.defence, books[them], event)
      check_form(event.positions.attack, books[us], event.second)
      check_form(event.positions.defence, books[them], event.second)
      check_pass(event)
      check_shot(event)
      if previous is some((attacking, earlier)) {
        check_sequel(earlier, event, has_changed_hands: attacking != play.attacking)
      }

      note_in_book(event, edit books[them])
      previous = (play.attacking, event)
    }
  }
}

fn check_numbers(side: Side, book: Book, event: Event) {
  serving = book.empty_until.filter(((_, end)) => event.second < end).map(((role, _)) => role)
  expect side.allowed == 5 - serving.size
  expect not side.players.any(player => serving.has(player.role))
  expect 3 <= side.players.size <= side.allowed
  expect Set.of(side.players.map(player => player.shirt)).size == side.players.size
  expect side.players.size == book.line_up.size
  expect side.players.all(player => book.line_up.get(player.role) == player.shirt)
  expect not side.players.any(player => book.sent_off.has(player.shirt))

  // Nothing else happens until every gap that may be filled has been.
  is_filling_gap = event.action is :substitution(change) and change.off is none
  if not is_filling_gap {
    expect side.players.size == min(side.allowed, 9 - book.sent_off.size)
  }
}

// She takes the role of whoever went off, or else one that was empty.
fn note_substitution(change: Substitution, side: Side, now: Int, edit book: Book) {
  newcomer =
    side.players.first_where(player => player.shirt == change.on) else panic("she isn't on court")
  expect book.line_up.get(newcomer.role) == change.off.map(shirt => Int(shirt))
  book.line_up[newcomer.role] = change.on
  book.cold_until[change.on] = now + 90
}

// Tiredness takes up to half of her form, and a substitute loses a fifth while she's cold.
fn check_form(side: Side, book: Book, now: Int) {
  for player in side.players {
    is_cold = book.cold_until.get(player.shirt) is some(end) and now < end
    expect player.form == 50 + player.energy / 2 - if is_cold { 20 } else { 0 }
  }
}

fn note_in_book(event: Event, edit defence: Book) {
  defence.empty_until.retain(((_, end)) => event.second < end)
  match event.action {
    :foul(foul) => {
      defence.fouls.push(event.second)
      expect foul.team_fouls == defence.fouls.count(at => at / 1200 == event.second / 1200)
      if foul.card == :yellow {
        expect not defence.booked.has(foul.shirt)
        defence.booked.push(foul.shirt)
      }

      if foul.card == :second_yellow { expect defence.booked.has(foul.shirt) }
      if foul.card is some(:second_yellow | :red) {
        defence.sent_off.push(foul.shirt)
        defence.line_up.retain((_, shirt) => shirt != foul.shirt)
        role = wearing(event.positions.defence, foul.shirt).role
        defence.empty_until.push((role, event.second + 120))
      }
    }
    :shot(shot) => {
      is_outnumbered = event.positions.defence.players.size < event.positions.attack.players.size
      if shot.outcome == :goal and is_outnumbered and defence.empty_until.size > 0 {
        _ = defence.empty_until.remove(0)
      }
    }
    else => {}
  }
}

fn zone_of(side: Side, role: Role) -> Zone { in_role(side, role).zone }

fn in_role(side: Side, role: Role) -> Seen {
  side.players.first_where(player => player.role == role) else panic("she isn't on court")
}

// Each defender's chance goes by how she stands to the lane, and by her tackling against the
// kicker's rating, each in her present form.
fn threats_to(kicker: Seen, rating: Int, target: Zone, defenders: [Seen]) -> List<Threat> {
  alone = defenders.filter_map(defender => {
    cover = try measured_cover(kicker.zone, target, defender.zone)
    usual = match cover {
      :in_lane => 45
      :on_target => 12
      :on_ball => 6
      :beside_lane => 5
    }

    hers = 50 + ratings(defender.shirt).tackling * defender.form / 100
    chance = Percent(min(usual * hers / (50 + rating * kicker.form / 100), 100))
    Threat { shirt: defender.shirt, cover, chance }
  })

  shared(alone)
}

// If the chances add up to more than 100, each defender gets her share of 100, rounded down. The
// rolls left over go one each in the order listed, but first to anyone who has none.
fn shared(alone: [Threat]) -> List<Threat> {
  total = takers(alone).size
  if total <= 100 { return copy alone }
  shares = alone.map(it => Threat { ..it, chance: Percent(100 * it.chance / total) })
  queue = shares.filter(it => it.chance == 0) + shares.filter(it => it.chance > 0)
  lucky = queue[..100 - takers(shares).size]
  shares.map(it => Threat { ..it, chance: Percent(it.chance + if lucky.has(it) { 1 } else { 0 }) })
}

// Who takes the ball on each roll, from 0.
fn takers(threats: [Threat]) -> List<Shirt> {
  threats.flat_map(threat => List.filled(threat.chance, threat.shirt))
}

fn check_pass(event: Event) {
  :pass(pass) = event.action else return
  (attack, defence) = (event.positions.attack, event.positions.defence)
  passer = in_role(attack, pass.from)
  expect pass.threats
    == threats_to(passer, ratings(passer.shirt).passing, zone_of(attack, pass.to), defence.players)
  expect pass.taken_by == takers(pass.threats).get(pass.roll)
  expect takers(pass.threats).size + pass.stray_chance <= 100
}

// The keeper doesn't block, and nobody blocks a penalty or a ten-metre kick.
fn check_shot(event: Event) {
  :shot(shot) = event.action else return
  shooter = in_role(event.positions.attack, shot.by)
  blockers = event.positions.defence.players.filter(defender => {
    defender.shirt != 1 and shot.kick is :open_play | :free_kick
  })

  expect shot.threats == threats_to(shooter, ratings(shooter.shirt).shooting, zone("c8"), blockers)
  blocks = takers(shot.threats)
  expect shot.taken_by == blocks.get(shot.roll) and blocks.size + shot.goal_chance <= 100
  expect (shot.outcome == :blocked) == (shot.roll < blocks.size)
  expect (shot.outcome == :goal) == (blocks.size <= shot.roll < blocks.size + shot.goal_chance)
}

// The next event has to follow from this one: the ball goes where it was judged to go, and nobody
// moves faster than a sprint while it's in play.
fn check_sequel(event: Event, next: Event, has_changed_hands: Bool) {
  expect event.second <= next.second
  if event.second / 1200 != next.second / 1200 { return }

  expect has_changed_hands == loses_ball(event)
  if next.action is :substitution(change) and change.off is not none {
    expect stops_play(event) and next.second <= event.second + 3
  }

  if stops_play(event) { return }
  (attack, defence) = (next.positions.attack.players, next.positions.defence.players)
  reach = 2 * ((next.second - event.second) / 3 + 1)
  if has_changed_hands {
    check_pace(event.positions.attack.players, turned(defence), reach)
    check_pace(event.positions.defence.players, turned(attack), reach)
  } else {
    check_pace(event.positions.attack.players, attack, reach)
    check_pace(event.positions.defence.players, defence, reach)
  }
}

fn loses_ball(event: Event) -> Bool {
  match event.action {
    :pass(pass) => pass.outcome != :completed
    :shot(_) | :tackle(_) => true
    :foul(_) | :substitution(_) | :run(_) | :carry(_) | :press(_) => false
  }
}

fn stops_play(event: Event) -> Bool {
  match event.action {
    :pass(pass) => pass.outcome == :stray
    :shot(shot) => shot.outcome is :goal | :wide
    :foul(_) | :substitution(_) => true
    :tackle(_) | :run(_) | :carry(_) | :press(_) => false
  }
}

fn turned(players: [Seen]) -> List<Seen> {
  players.map(player => Seen {
    ..player,
    zone: Zone { file: 6 - player.zone.file, row: 9 - player.zone.row },
  })
}

fn check_pace(before: [Seen], after: [Seen], reach: Int) {
  for player in before {
    later = after.first_where(other => other.shirt == player.shirt) else continue
    expect (later.zone.file - player.zone.file).abs() <= reach
    expect (later.zone.row - player.zone.row).abs() <= reach
  }
}

// The ball

data Entry { attacking: End, event: Event }

// Each half's events, without the substitutions.
fn halves(played: Replay) -> List<List<Entry>> {
  all = played.plays.flat_map(play => play.events.map(event => Entry {
    attacking: play.attacking,
    event,
  }))

  List.filled_by(2, half => {
    all.filter(it => it.event.second / 1200 == half and it.event.action is not :substitution(_))
  })
}

fn wearing(side: Side, shirt: Int) -> Seen {
  side.players.first_where(player => player.shirt == shirt) else panic("she isn't on court")
}

// The defender who has the ball after this event, if it's still in play.
fn winner_of(event: Event) -> Seen? {
  shirt: Int = match event.action {
    :pass(pass) => try pass.taken_by
    :shot(shot) => if shot.outcome == :saved { 1 } else { try shot.taken_by }
    :tackle(tackle) => tackle.shirt
    else => return none
  }

  wearing(event.positions.defence, shirt)
}

// Only the player who was last judged to have the ball kicks it, carries it or is challenged.
fn audit_ball(half: [Entry]) {
  var holder: Role? = none  // The replay doesn't say who takes a kick-off or a kick-in.
  for Entry { event, .. } in half {
    match event.action {
      :pass(pass) => {
        expect holder is none or holder == pass.from
        holder = if pass.outcome == :completed { pass.to } else { none }
      }
      :shot(shot) => {
        expect holder is none or holder == shot.by
        holder = if shot.outcome == :wide { :keeper } else { none }
      }
      :carry(move) => {
        expect holder is none or holder == move.by
        expect zone_of(event.positions.attack, move.by) == move.to
        holder = move.by
      }
      :run(move) => {
        expect holder != move.by and zone_of(event.positions.attack, move.by) == move.to
      }
      :tackle(tackle) => check_challenge(event, tackle.shirt, holder)
      :foul(foul) => check_challenge(event, foul.shirt, holder)
      :press(_) | :substitution(_) => {}
    }

    if winner_of(event) is some(winner) { holder = winner.role }
    expect zone_of(event.positions.attack, :keeper) == zone("c1")
    expect zone_of(event.positions.defence, :keeper) == zone("c8")
  }
}

fn check_challenge(event: Event, shirt: Int, holder: Role?) {
  expect shirt != 1 and holder != :keeper and event.positions.defence.players.size > 3
  role = holder else return
  expect wearing(event.positions.defence, shirt).zone == zone_of(event.positions.attack, role)
}

// Set pieces

// The shot at goal that this event gives the attackers, if it does, and where it's taken from.
fn kick_given(event: Event) -> (Kick, Zone)? {
  :foul(foul) = event.action else return none
  scene = wearing(event.positions.defence, foul.shirt).zone
  if ["b8", "c8", "d8", "c7"].has("{scene}") { return (:penalty, zone("c7")) }
  if foul.team_fouls >= 6 { return (:ten_metres, zone("c6")) }
  if scene.row >= 6 { (:free_kick, scene) } else { none }
}

// Each foul is followed at once by the kick that it gives, and no other shot is a set piece.
fn audit_set_pieces(half: [Entry]) {
  var owed: (Kick, Zone)? = none, last_second = 0
  for Entry { event, .. } in half {
    var taken: (Kick, Zone)? = none
    if event.action is :shot(shot) and shot.kick != :open_play {
      spot = zone_of(event.positions.attack, shot.by)
      expect event.second == last_second
      expect not event.positions.defence.players.any(defender => defender.zone == spot)
      taken = (shot.kick, spot)
    }

    expect taken == owed
    (owed, last_second) = (kick_given(event), event.second)
  }

  expect owed is none
}

// Presses

// Something that may set off a press by `team`. `row` is the ball's, counted from that team's goal.
data Opening { team: End, second: Int, row: Int, cues: List<Text> }

fn opening_after(entry: Entry) -> Opening? {
  Entry { attacking, event } = entry
  if winner_of(event) is some(winner) {
    second = event.second + if event.action is :tackle(_) { 0 } else { 3 }
    if second / 1200 != event.second / 1200 { return none }
    return Opening { team: attacking, second, row: winner.zone.row, cues: ["turnover"] }
  }

  :pass(pass) = event.action else return none
  if pass.outcome != :completed { return none }
  (from, to) =
    (zone_of(event.positions.attack, pass.from), zone_of(event.positions.attack, pass.to))
  var cues: List<Text> = ["pass_to_{pass.to.name}"]
  if to.row < from.row { cues.push("back_pass") }
  team: End = if attacking == :home { :away } else { :home }
  Opening { team, second: event.second, row: 9 - to.row, cues }
}

// A team presses just when one of its triggers fits, and it isn't pressing already.
fn audit_presses(half: [Entry], home: Plan, away: Plan) {
  var owed: (Cue, Int)? = none, pressing_until = 0
  for entry in half {
    event = entry.event
    seen: (Cue, Int)? = if event.action is :press(press) { (press.on, event.second) } else { none }
    expect seen == owed
    owed = none

    if event.action is :press(_) { pressing_until = event.second + 12 }
    if event.action is :foul(_) or loses_ball(event) { pressing_until = 0 }

    opening = opening_after(entry) else continue
    if opening.second < pressing_until { continue }
    triggers = if opening.team == :home { home.press } else { away.press }
    fitting = triggers.filter(it => opening.cues.has(it.on.name) and opening.row <= it.up_to_row)
    if fitting.first() is some(trigger) { owed = (trigger.on, opening.second) }
  }

  expect owed is none
}

// Long spells on the ball

// A pass, a dribble or a shot. The ball was at `start` when it began, is at `shown` in the event's
// positions, and is at `end` when the defenders next move.
data Touch { event: Event, start: Zone, shown: Zone, end: Zone }

fn touch_in(event: Event) -> Touch? {
  attack = event.positions.attack
  (start, shown, end) = match event.action {
    :pass(pass) =>
      (zone_of(attack, pass.from), zone_of(attack, pass.from), zone_of(attack, pass.to))
    :carry(move) => (move.from, move.to, move.to)
    :shot(shot) => (zone_of(attack, shot.by), zone_of(attack, shot.by), zone("c8"))
    else => return none
  }

  Touch { event, start, shown, end }
}

fn zones_between(a: Zone, b: Zone) -> Int { max((a.file - b.file).abs(), (a.row - b.row).abs()) }

// How far the nearest outfield defender is from this zone.
fn gap_to(ball: Zone, event: Event) -> Int {
  outfield = event.positions.defence.players.filter(defender => defender.shirt != 1)
  outfield.map(defender => zones_between(defender.zone, ball)).min() else panic("nobody's on court")
}

// Once a team has had the ball for 30 seconds, the defence gains a zone on it in every beat, less
// however far it's carried, until someone is on it.
fn audit_long_spells(half: [Entry]) {
  var got_ball_at = (half.first() else return).event.second / 1200 * 1200, previous: Touch? = none
  for Entry { event, .. } in half {
    if touch_in(event) is some(touch) {
      if previous is some(earlier) and earlier.event.second >= got_ball_at + 30 {
        beats = (event.second - earlier.event.second) / 3
        dribbled = zones_between(touch.start, touch.shown)
        carried = zones_between(earlier.end, touch.start) + dribbled

        // A dribble is shown before the defenders have answered its last step.
        expect gap_to(touch.shown, event)
          <= max(gap_to(earlier.end, earlier.event) + carried - beats, min(dribbled, 1))
      }

      previous = touch
    }

    if stops_play(event) or loses_ball(event) { previous = none }
    if loses_ball(event) {
      got_ball_at = event.second + if event.action is :tackle(_) { 0 } else { 3 }
    }
  }
}
