import ./engine
import ./plan { random_plan }

expect Set.of(given_names.words().list()).size == 12 * 9

test "every event gets a line, and the score is the replay's" (home: u64, away: u64) {
  set_time_limit(120s)
  played = engine.play(random_plan(home), random_plan(away), home)
  text = tell(played, Club { name: "Homa", place: 0 }, Club { name: "Simorgh", place: 11 })
  timed = text.lines().count(line => line.get(2) == ':')
  expect timed == played.plays.sum(play => play.events.size)
  expect text.ends_with("Full time: Homa {played.goals(:home)}, Simorgh {played.goals(:away)}\n")
}
