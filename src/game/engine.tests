import ./plan { house_plan }

fn events_of(played: Replay) -> List<Event> { played.plays.flat_map(stretch => stretch.events) }

test "a seed decides the match" {
  played = play(house_plan(), house_plan(), 1)
  expect played == play(house_plan(), house_plan(), 1)
  expect played != play(house_plan(), house_plan(), 2)
}

test "each team kicks off a half, and play goes on for forty minutes" {
  played = play(house_plan(), house_plan(), 1)
  second_half =
    played.plays.first_where(stretch => stretch.events.any(event => event.second >= 1200))
  expect played.plays[0].attacking == :home and second_half?.attacking == :away
  expect events_of(played).last() is some(last) and 2370 <= last.second < 2400
}
