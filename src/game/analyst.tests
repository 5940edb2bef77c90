// An analyst, who works out a stand-in slowly, from the rules in NOTES.md. She goes forward through
// the events, and shares only the scouting report with the code that she checks.
import ./court { Row, Zone, all_zones }
import ./pattern { Pattern, Role, Steps, Weight }
import ./plan { Cue, OutfieldShirt, Patterns, Plan, Post, Posts, Trigger, Triggers }
import ./positions { Seen }
import ./replay { Event, Play }
import ./scouting { Film }
import ./spectator

const roles: List<Role> = [:fixo, :left, :right, :pivot]

// An event, and the team's players then, by the team's own names for the zones.
data Sight { event: Event, has_ball: Bool, players: List<Seen> }

fn turned(zone: Zone) -> Zone { Zone { file: 6 - zone.file, row: 9 - zone.row } }

fn sights(film: Film) -> List<Sight> {
  film.replay.plays.flat_map(play => play.events.map(event => {
    has_ball = play.attacking == film.end
    defenders = event.positions.defence.players.map(it => Seen { ..it, zone: turned(it.zone) })
    Sight {
      event,
      has_ball,
      players: if has_ball { event.positions.attack.players } else { defenders },
    }
  }))
}

// The shirt of the defender who comes away with the ball.
fn taker(event: Event) -> Int? {
  match event.action {
    :tackle(tackle) => tackle.shirt
    :pass(pass) => try pass.taken_by
    :shot(shot) => if shot.outcome == :saved { 1 } else { try shot.taken_by }
    else => none
  }
}

// One time that a pattern was played whole.
data Outing { script: List<Text>, first_step: Event, was_on_the_break: Bool }

fn outings(film: Film) -> List<Outing> {
  var found = List<Outing>(), is_on_the_break = false, is_first_half = true
  for play in film.replay.plays {
    if is_first_half and play.events[0].second >= 1200 {
      (is_first_half, is_on_the_break) = (false, false)
    }

    if play.attacking == film.end and play.kind == :pattern {
      first_step = play.events.filter(it => it.action is not :substitution(_))[0]
      found.push(Outing {
        script: spectator.notes(play),
        first_step,
        was_on_the_break: is_on_the_break,
      })
    }

    if play.kind != :build_up { is_on_the_break = false }
    for event in play.events {
      match event.action {
        :pass(pass) if pass.outcome == :completed => {}
        :pass(_) | :shot(_) | :tackle(_) | :foul(_) => is_on_the_break = (taker(event) else 1) != 1
        else => {}
      }
    }
  }

  found
}

fn script(steps: [pattern.Step]) -> List<Text> { steps.map(step => "{step}") }

fn patterns_in(films: [Film], seen: [Outing]) -> List<Pattern> {
  counted = scouting.count(films).patterns.first_items(12).map(habit => {
    its = seen.filter(it => it.script == script(habit.steps))
    (Steps(habit.steps), its.size, its.all(it => it.was_on_the_break))
  })

  counted.map(((steps, times, counter)) => {
    var weight = 1
    while not counted.any(other => other.2 == counter and weight * other.1 >= 10 * times) {
      weight += 1
    }

    Pattern { weight: Weight(weight), counter, steps }
  })
}

fn choose(score: fn(Role, Zone) -> Int) -> List<Zone> {
  var taken = List<Zone>()
  for role in roles {
    ranked = all_zones().sorted_by(zone => (-score(role, zone), zone.file, zone.row))
    taken.push(ranked.filter(zone => not taken.has(zone))[0])
  }

  taken
}

fn stood_at(first_step: Event, role: Role) -> Zone? {
  if first_step.action is :run(move) | :carry(move) and move.by == role { return move.from }
  first_step.positions.attack.players.first_where(it => it.role == role)?.zone
}

// The point nearest the average of some others has the least sum of squared distances from them.
fn defend_zones(all: [Sight]) -> List<Zone> {
  stands =
    all.filter(it => not it.has_ball and it.event.action is :pass(_)).flat_map(it => it.players)
  choose((role, zone) => -stands.sum(it => {
    if it.role == role {
      (it.zone.file - zone.file).pow(2) + (it.zone.row - zone.row).pow(2)
    } else {
      0
    }
  }))
}

fn deputies_for(starters: [Int], all: [Sight]) -> List<Int> {
  var pairs = List<(Int, Int, Int)>(), deputies: List<Int> = [0, 0, 0, 0]
  for place, role in roles {
    for shirt in 2..=9 {
      together = all.count(it => it.players.any(her => her.role == role and her.shirt == shirt))
      pairs.push((-together, place, shirt))
    }
  }

  for (_, place, shirt) in pairs.sorted() {
    if deputies[place] == 0 and not starters.has(shirt) and not deputies.has(shirt) {
      deputies[place] = shirt
    }
  }

  deputies
}

// She finds the ball in each press's own positions.
fn press_rows(all: [Sight], on: Cue) -> List<Int> {
  in_play = all.filter(it => it.event.action is not :substitution(_))
  var rows = List<Int>()
  for index, sight in in_play {
    if sight.has_ball or not (sight.event.action is :press(press) and press.on == on) { continue }
    cause = in_play[index - 1].event
    holders = sight.event.positions.attack.players.filter(player => {
      if on == :turnover {
        taker(cause) == player.shirt
      } else {
        cause.action is :pass(pass) and pass.to == player.role
      }
    })

    rows.push(9 - holders[0].zone.row)
  }

  rows
}

pub fn stand_in(films: [Film]) -> Plan? {
  (seen, all) = (films.flat_map(film => outings(film)), films.flat_map(film => sights(film)))
  patterns = patterns_in(films, seen)
  ordinary = patterns.filter(it => not it.counter).map(it => script(it.steps))
  if ordinary.is_empty() { return none }

  beginnings = seen.filter(it => ordinary.has(it.script)).map(it => it.first_step)
  attack = choose((role, zone) => beginnings.count(it => stood_at(it, role) == zone))
  defend = defend_zones(all)
  line_up = sights(films[films.size - 1])[0].players
  starters = roles.map(role => Int(line_up.filter(it => it.role == role)[0].shirt))
  deputies = deputies_for(starters, all)
  posts = List.filled_by(4, i => Post {
    starter: OutfieldShirt(starters[i]),
    deputy: OutfieldShirt(deputies[i]),
    attack: attack[i],
    defend: defend[i],
  })

  press = scouting.count(films).presses.map(it => {
    Trigger { on: it.on, up_to_row: Row(press_rows(all, it.on).max() else panic("it was seen")) }
  })

  Plan {
    posts: Posts { fixo: posts[0], left: posts[1], right: posts[2], pivot: posts[3] },
    patterns: Patterns(patterns),
    press: Triggers(press),
    tackling: :firm,
    rotate_below: 60,
  }
}
