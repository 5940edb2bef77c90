// A plan that plays as a team was seen to play. It's built from replays, and no coach's plan comes
// in here.
import ./court { Row }
import ./pattern { Pattern, Step, Steps, Weight }
import ./plan { Cue, Patterns, Plan, Trigger, Triggers }
import ./replay { Event, Play, steps_in }
import ./scouting { Film, Habit, Pressing }
import ./seen_posts

const most_patterns = 12

// The films are oldest first. Returns none if they show only counters, or nothing.
pub fn build(films: [Film]) -> Plan? {
  // It has only patterns that the team played whole in these films, and none has a name.
  claim if result is some(built) {
    every written in built.patterns {
      scouting.times_played(films, :pattern, written.steps) >= 1 and written.name == ""
    }
  }

  counts = scouting.count(films)
  commonest = counts.patterns.first_items(most_patterns)
  patterns = try Patterns.of(weighed(commonest, ordinary_steps(films)))
  ordinary = patterns.filter(it => not it.counter).map(it => copy it.steps[..])

  // Replays don't record these two.
  Plan { tackling, rotate_below, .. } = plan.house_plan()
  Plan {
    posts: seen_posts.posts(films, ordinary),
    patterns,
    press: Triggers(triggers(counts.presses, films)),
    tackling,
    rotate_below,
  }
}

// Patterns

// A habit is a counter unless its steps are among the `ordinary` ones.
fn weighed(habits: [Habit], ordinary: Set<List<Step>>) -> List<Pattern> {
  habits.map(habit => {
    counter = not ordinary.has(habit.steps)
    same_sort = habits.filter(other => ordinary.has(other.steps) != counter)
    highest = same_sort.map(other => other.times).max() else panic("a habit is of its own sort")
    weight = Weight((10 * habit.times).ceil_div(highest))
    Pattern { weight, counter, steps: Steps(habit.steps) }
  })
}

// The patterns that the team played at least once when it couldn't have been countering.
fn ordinary_steps(films: [Film]) -> Set<List<Step>> {
  var found = Set<List<Step>>()
  for film in films {
    for index, play in film.replay.plays {
      if play.attacking != film.end or play.kind != :pattern { continue }
      if not may_be_counter(play, film.replay.plays[..index]) { found.add(steps_in(play.events)) }
    }
  }

  found
}

// Whether an outfield player won the ball in play in this half, and there has been no other pattern
// and no foul since.
fn may_be_counter(play: Play, earlier_plays: [Play]) -> Bool {
  for earlier in reverse earlier_plays {
    ending = earlier.events.last() else panic("a play has events")
    if ending.half() != play.events[0].half() { return false }
    if earlier.attacking != play.attacking {
      return ending.ball_winner() is some(winner) and winner.role != :keeper
    }

    if earlier.kind != :build_up or ending.action is :foul(_) { return false }
  }

  false
}

// The press

// Replays don't record whose lane was cut.
fn triggers(presses: [Pressing], films: [Film]) -> List<Trigger> {
  rows = furthest_rows(films)
  presses.map(pressing => Trigger { on: pressing.on, up_to_row: rows[pressing.on] })
}

// How far from the team's goal the ball has been when a press began, for each cue.
fn furthest_rows(films: [Film]) -> Map<Cue, Row> {
  var furthest = Map<Cue, Row>()
  for film in films {
    // A press doesn't show who has the ball, so that comes from the event that set it off.
    var ball: Row? = none
    for play in film.replay.plays {
      for event in play.events {
        if ball_row_after(event) is some(row) { ball = row }
        if play.attacking != film.end and event.action is :press(press) {
          row = ball else panic("a press follows a pass or a turnover")
          furthest[press.on] = max(row, furthest.get(press.on) else row)
        }
      }
    }
  }

  furthest
}

// Where a turnover or a pass leaves the ball, from the goal of the team that's then without it.
fn ball_row_after(event: Event) -> Row? {
  if event.ball_winner() is some(winner) { return winner.zone.row }
  :pass(pass) = event.action else return none
  receiver = event.positions.attack.in_role(pass.to) else panic("a receiver is on court")
  receiver.zone.flipped().row
}
