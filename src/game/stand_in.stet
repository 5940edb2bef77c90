// A plan that plays as a team was seen to play. It's built from replays, and no coach's plan comes
// in here.
import ./pattern { Pattern, Step, Steps, Weight }
import ./plan { Patterns, Plan }
import ./replay { Play, steps_in }
import ./scouting { Film, Habit }
import ./seen_posts

const most_patterns = 12

// The films are oldest first. Returns none if they show only counters, or nothing.
pub fn build(films: [Film]) -> Plan? {
  habits = scouting.habits(films, :pattern)
  patterns = try Patterns.of(weighed(habits.first_items(most_patterns), ordinary_steps(films)))
  ordinary = patterns.filter(it => not it.counter).map(it => copy it.steps[..])
  Plan { ..plan.house_plan(), posts: seen_posts.posts(films, ordinary), patterns }
}

// Patterns

// A habit is a counter unless its steps are among the `ordinary` ones.
fn weighed(habits: [Habit], ordinary: Set<List<Step>>) -> List<Pattern> {
  habits.map(habit => {
    counter = not ordinary.has(habit.steps)
    same_sort = habits.filter(other => ordinary.has(other.steps) != counter)
    highest = same_sort.map(other => other.times).max() else panic("a habit is of its own sort")
    weight = Weight((10 * habit.times).ceil_div(highest))
    Pattern { weight, counter, steps: Steps(habit.steps) }
  })
}

// The patterns that the team played at least once when it couldn't have been countering.
fn ordinary_steps(films: [Film]) -> Set<List<Step>> {
  var found = Set<List<Step>>()
  for film in films {
    for index, play in film.replay.plays {
      if play.attacking != film.end or play.kind != :pattern { continue }
      if not may_be_counter(play, film.replay.plays[..index]) { found.add(steps_in(play.events)) }
    }
  }

  found
}

// Whether an outfield player won the ball in play in this half, and there has been no other pattern
// and no foul since.
fn may_be_counter(play: Play, earlier_plays: [Play]) -> Bool {
  for earlier in reverse earlier_plays {
    ending = earlier.events.last() else panic("a play has events")
    if ending.half() != play.events[0].half() { return false }
    if earlier.attacking != play.attacking {
      return ending.ball_winner() is some(winner) and winner.role != :keeper
    }

    if earlier.kind != :build_up or ending.action is :foul(_) { return false }
  }

  false
}
