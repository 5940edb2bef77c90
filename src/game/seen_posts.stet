// Works out from replays who played in each of a team's roles, and where. Zones here have that
// team's names.
import ./court { File, Row, Zone }
import ./pattern { Role, Step }
import ./plan { OutfieldShirt, Post, Posts }
import ./positions { Side }
import ./replay { Event, Play, steps_in }
import ./scouting { Film }

// The films are oldest first. The attacking zones go by the `ordinary` patterns.
pub fn posts(films: [Film], ordinary: [List<Step>]) -> Posts {
  starters = starters_in(films.last() else panic("a pattern was played in some match"))
  deputies = deputies_in(films, starters.values())
  (attack, defend) = (attack_zones(films, ordinary), defend_zones(films))
  found = pattern.outfield.map(role => Post {
    starter: starters[role],
    deputy: deputies[role],
    attack: attack[role],
    defend: defend[role],
  })

  Posts { fixo: found[0], left: found[1], right: found[2], pivot: found[3] }
}

// Shirts

fn side_of(film: Film, play: Play, event: Event) -> read Side {
  if play.attacking == film.end { event.positions.attack } else { event.positions.defence }
}

// Nobody leaves the court before a match's first event.
fn starters_in(film: Film) -> Map<Role, OutfieldShirt> {
  opening = film.replay.plays[0]
  side = side_of(film, opening, opening.events[0])
  Map.of(pattern.outfield, role => {
    (role, OutfieldShirt((side.in_role(role) else panic("a team starts with every role")).shirt))
  })
}

fn deputies_in(films: [Film], starters: [OutfieldShirt]) -> Map<Role, OutfieldShirt> {
  // By role and shirt. It's added to for every player in every event, so a Map would be slow.
  var events: [[Int; 10]; 5] = [[0; 10]; 5]
  for film in films {
    for play in film.replay.plays {
      for event in play.events {
        for player in side_of(film, play, event).players {
          events[Int(player.role)][player.shirt] += 1
        }
      }
    }
  }

  // These are in the order that settles ties.
  bench = List.filled_by(8, i => OutfieldShirt(i + 2)).filter(shirt => not starters.has(shirt))
  var free = pattern.outfield.flat_map(role => bench.map(shirt => (role, shirt)))
  var deputies = Map<Role, OutfieldShirt>()
  while free.max_by(((role, shirt)) => events[Int(role)][shirt]) is some((role, shirt)) {
    deputies[role] = shirt
    free.retain(pair => pair.0 != role and pair.1 != shirt)
  }

  deputies
}

// Zones

fn attack_zones(films: [Film], ordinary: [List<Step>]) -> Map<Role, Zone> {
  var times = Map<(Role, Zone), Int>()
  for film in films {
    for play in film.replay.plays {
      if play.attacking != film.end or play.kind != :pattern { continue }
      if not ordinary.has(steps_in(play.events)) { continue }
      first = play.events.first_where(event => event.action.step() is not none)
        else panic("a pattern has a step")
      for player in first.positions.attack.players {
        zone = match first.action {
          :run(move) | :carry(move) if move.by == player.role => move.from
          else => player.zone
        }

        times.increment((player.role, zone))
      }
    }
  }

  choose_zones((role, zone) => -(times.get((role, zone)) else 0))
}

// The sum of some positions, whose average is these totals divided by `count`.
data Total { count: Int = 0, files: Int = 0, rows: Int = 0 }

// The square of the distance from the average, times the square of `count`. That keeps it whole, so
// ties are exact. With no positions it's 0 everywhere.
fn Total.remoteness(self, zone: Zone) -> Int {
  (zone.file * @count - @files).pow(2) + (zone.row * @count - @rows).pow(2)
}

fn defend_zones(films: [Film]) -> Map<Role, Zone> {
  var totals = Map.of(Role.all, role => (role, Total {}))
  for film in films {
    for play in film.replay.plays {
      if play.attacking == film.end { continue }
      for event in play.events {
        if event.action is not :pass(_) { continue }
        for player in event.positions.defence.players {
          zone = player.zone.flipped()
          edit total = totals[player.role]
          total.count += 1
          total.files += zone.file
          total.rows += zone.row
        }
      }
    }
  }

  choose_zones((role, zone) => totals[role].remoteness(zone))
}

// Each role in turn takes the free zone that costs it least. Ties go to the first of a1, a2, … e8.
fn choose_zones(cost: fn(Role, Zone) -> Int) -> Map<Role, Zone> {
  var free = List.filled_by(40, i => Zone { file: File(i / 8 + 1), row: Row(i % 8 + 1) })
  var chosen = Map<Role, Zone>()
  for role in pattern.outfield {
    best = free.find_min_by(zone => cost(role, zone)) else panic("there are more zones than roles")
    chosen[role] = free.remove(best)
  }

  chosen
}
