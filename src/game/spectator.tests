// A spectator, who knows both plans and writes down what the players do. She works out from that
// which kind each play has to be, so she doesn't trust the `kind` that scouting counts by. She
// also counts a team's habits for herself, with none of scouting's code.
import ./court { Zone }
import ./pattern { Pattern, Role, steps }
import ./plan { Cue, Plan }
import ./positions { Side }
import ./replay { Kind, Play, Replay }
import ./scouting { Counts, Film, Habit, Lane, Pressing }

// The play's steps in words, without the code that the report uses.
pub fn notes(play: Play) -> List<Text> {
  play.events.filter_map(event => match event.action {
    :pass(pass) => some("{pass.from.name} passes to {pass.to.name}")
    :run(move) => some("{move.by.name} runs to {move.to}")
    :carry(move) => some("{move.by.name} carries to {move.to}")
    :shot(shot) => some("{shot.by.name} shoots")
    else => none
  })
}

fn script(written: Pattern) -> List<Text> { written.steps.map(step => "{step}") }

fn needs_only(written: Pattern, roles: [Role]) -> Bool {
  absent = Role.all.filter(role => not roles.has(role))
  script(written).all(line => not absent.any(role => line.contains(role.name)))
}

fn roles_of(side: Side) -> List<Role> { side.players.map(player => player.role) }

// The attackers' roles that were filled after the event before this play.
fn roles_before(plays: [Play], index: Int) -> List<Role> {
  earlier = plays.get(index - 1) else return Role.all
  event = earlier.events[earlier.events.size - 1]
  if earlier.attacking == plays[index].attacking { return roles_of(event.positions.attack) }
  staying = event.positions.defence.players.filter(player => {
    not (event.action is :foul(foul)
      and foul.shirt == player.shirt
      and foul.card is some(:second_yellow | :red))
  })

  staying.map(player => player.role)
}

pub fn audit(played: Replay, home: Plan, away: Plan) {
  for index, play in played.plays {
    patterns = if play.attacking == :home { home.patterns } else { away.patterns }
    done = notes(play)
    rest = played.plays[index + 1..]
    match play.kind {
      :pattern => { expect patterns.any(written => script(written) == done) }
      :broken_off => {
        expect not done.is_empty() and was_stopped(play, rest)
        expect patterns.any(written => {
          written.steps.size > done.size and script(written)[..done.size] == done
        })
      }
      :build_up => {
        roles = roles_before(played.plays, index)
        has_no_pattern = not patterns.any(it => not it.counter and needs_only(it, roles))
        expect done.is_empty()
          or is_set_piece(play)
          or is_lead_in(play, rest, patterns)
          or (has_no_pattern and is_improvised(done))
      }
    }
  }
}

// The team lost the ball or was fouled, or nothing more happened in the half.
fn was_stopped(play: Play, rest: [Play]) -> Bool {
  last = play.events[play.events.size - 1]
  next = rest.first() else return true
  last.action is :foul(_)
    or next.attacking != play.attacking
    or next.events[0].second / 1200 != last.second / 1200
}

fn is_set_piece(play: Play) -> Bool {
  notes(play).size == 1
    and play.events.any(event => event.action is :shot(shot) and shot.kick != :open_play)
}

// One pass to whoever starts a pattern, which begins next unless play is stopped first.
fn is_lead_in(play: Play, rest: [Play], patterns: [Pattern]) -> Bool {
  [line] = notes(play) else return false
  if not patterns.any(written => line.ends_with(" passes to {written.starter().name}")) {
    return false
  }

  if was_stopped(play, rest) { return true }
  next = rest[0]
  next.kind != :build_up or (notes(next).is_empty() and was_stopped(next, rest[1..]))
}

// The keeper plays the ball out if she has it, and then one player dribbles to c6 and shoots.
fn is_improvised(done: [Text]) -> Bool {
  match done[if done[0].starts_with("keeper passes") { 1 } else { 0 }..] {
    [] => true
    [dribble] => dribble.ends_with(" carries to c6")
    [dribble, shot] => dribble.ends_with(" carries to c6") and shot.ends_with(" shoots")
    else => false
  }
}

// Counting

pub fn count(films: [Film]) -> Counts {
  Counts {
    patterns: habits(films, :pattern),
    broken_off: habits(films, :broken_off),
    lanes: lanes(films),
    presses: presses(films),
  }
}

// Each different thing that was seen: the commonest first, and equals in the order of first sight.
fn commonest_first<T: Equal + Copy>(seen: [T]) -> List<T> {
  var different = List<T>()
  for thing in seen { different.push_unique(thing) }
  different.sorted_by(thing => -seen.count(other => other == thing))
}

fn attacks(films: [Film]) -> List<Play> {
  films.flat_map(film => film.replay.plays.filter(play => play.attacking == film.end))
}

fn habits(films: [Film], kind: Kind) -> List<Habit> {
  tries = attacks(films).filter(play => play.kind == kind).map(play => {
    goals = play.events.count(it => it.action is :shot(shot) and shot.outcome == :goal)
    (notes(play).join(","), goals)
  })

  commonest_first(tries.map(it => it.0)).map(words => {
    same = tries.filter(it => it.0 == words)
    Habit { steps: steps(words), times: same.size, goals: same.sum(it => it.1) }
  })
}

fn lanes(films: [Film]) -> List<Lane> {
  var tried = List<(Zone, Zone)>(), completed = List<(Zone, Zone)>()
  for event in attacks(films).flat_map(play => play.events) {
    :pass(pass) = event.action else continue
    zones = Map.of(event.positions.attack.players, player => (player.role, player.zone))
    lane = (zones[pass.from], zones[pass.to])
    tried.push(lane)
    if pass.outcome == :completed { completed.push(lane) }
  }

  commonest_first(tried).map(lane => Lane {
    from: lane.0,
    to: lane.1,
    times: tried.count(it => it == lane),
    completed: completed.count(it => it == lane),
  })
}

fn presses(films: [Film]) -> List<Pressing> {
  defended = films.flat_map(film => film.replay.plays.filter(play => play.attacking != film.end))
  var cues = List<Cue>()
  for event in defended.flat_map(play => play.events) {
    if event.action is :press(press) { cues.push(press.on) }
  }

  commonest_first(cues).map(on => Pressing { on, times: cues.count(it => it == on) })
}
