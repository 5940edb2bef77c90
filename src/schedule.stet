// Who plays whom in each round, and when.

pub const week = 168h

// Teams go by their place in the league's list, and rounds count from 1.
pub data Pairing { round: Int, home: Size, away: Size }

// Every team plays every other, at home and away, and has one match in each round. The last team
// stays put while the others turn around it in a circle.
pub fn pairings(teams: Size) -> List<Pairing> {
  require teams >= 2 and teams % 2 == 0

  circle = teams - 1
  var first_leg = List<Pairing>()
  for turn in 0..circle {
    for offset in 0..teams / 2 {
      one = Size((turn + offset) % circle)
      other = Size(if offset == 0 { circle } else { (turn - offset + circle) % circle })
      (home, away) = if turn % 2 == 0 { (one, other) } else { (other, one) }
      first_leg.push(Pairing { round: turn + 1, home, away })
    }
  }

  second_leg =
    first_leg.map(leg => Pairing { round: leg.round + circle, home: leg.away, away: leg.home })
  first_leg + second_leg
}

// A week after the last one. If that round was played very late, as after an outage, the next is
// put off by whole weeks, so that the coaches still have a day to scout it.
pub fn next_kick_off(last: Moment, now: Moment) -> Moment {
  // The coaches have a day to scout, and wait no longer than it takes to give them that.
  claim result >= last + 168h and result >= now + 24h
  claim result == last + 168h or result - 168h < now + 24h

  var next = last + week
  while next < now + 24h { next += week }
  next
}
