test "in a league of any size, each team hosts each other once, and plays once a round" {
  teams: Size = each(2, 4, 6, 8, 10, 12)
  all = pairings(teams)
  expect all.size == teams * (teams - 1) and all.map(pairing => pairing.round).is_sorted()
  for team in 0..teams {
    for other in 0..teams {
      hosted = all.count(pairing => pairing.home == team and pairing.away == other)
      expect hosted == if team == other { 0 } else { 1 }
    }

    for round in 1..=2 * (teams - 1) {
      expect all.count(it => it.round == round and (it.home == team or it.away == team)) == 1
    }
  }
}

test "rounds are a week apart, and a late one still leaves a day to scout" {
  last = Moment.epoch()
  expect next_kick_off(last, last + each(0s, 1s, 144h)) == last + week
  expect next_kick_off(last, last + each(145h, 168h, 312h)) == last + week * 2
}
