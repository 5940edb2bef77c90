// Judges a pass from the players' positions and one roll of the dice.
import ./court { Cover, Zone }
import ./pattern { Role }
import ./plan { Percent }
import ./positions { Seen }
import ./squad { Shirt, ratings }

pub type Roll = Int where 0 <= it <= 99

// A defender who could reach the ball, and how many of the hundred rolls she does so on.
pub data Threat { shirt: Shirt, cover: Cover, chance: Percent }

pub type Outcome = completed | stray | intercepted

// The lowest rolls go to the threats in order, the next ones to a stray ball, and the rest complete
// the pass. So anyone can check the outcome from the replay.
pub data Pass {
  from: Role,
  to: Role,
  threats: List<Threat>,
  stray_chance: Percent,
  roll: Roll,
  outcome: Outcome,
  taken_by: Shirt?,
}

// What a rating is worth in the player's present form.
pub fn skill(rating: Percent, player: Seen) -> Percent { Percent(rating * player.form / 100) }

// Scales a chance by how the defender's tackling compares with her opponent's skill.
pub fn contest(chance: Percent, defender: Seen, opposing_skill: Percent) -> Percent {
  claim if chance >= 4 { result >= 1 }

  min(
    chance * (50 + skill(ratings(defender.shirt).tackling, defender)) / (50 + opposing_skill),
    100,
  )
}

table usual_chance(cover: Cover) -> Percent {
  :in_lane     => 45
  :on_target   => 12
  :on_ball     => 6
  :beside_lane => 5
}

pub fn threats(ball: Zone, target: Zone, kicker_skill: Percent, defenders: [Seen]) -> List<Threat> {
  claim are_the_threats(result, ball, target, defenders)

  defenders.filter_map(defender => {
    cover = try court.cover(ball, target, defender.zone)
    chance = contest(usual_chance(cover), defender, kicker_skill)
    Threat { shirt: defender.shirt, cover, chance }
  })
}

// Every threat is a defender who covers the lane, and every such defender is a threat that counts.
spec fn are_the_threats(found: [Threat], ball: Zone, target: Zone, defenders: [Seen]) -> Bool {
  (every threat in found {
    defenders.any(defender => {
      defender.shirt == threat.shirt and court.cover(ball, target, defender.zone) == threat.cover
    })
  })
    and (every defender in defenders {
      if court.cover(ball, target, defender.zone) is some(cover) {
        found.any(
          threat => threat.shirt == defender.shirt and threat.cover == cover and threat.chance >= 1
        )
      }
    })
}

// The defender whose share of the rolls this one falls in.
pub fn taker(found: [Threat], roll: Roll) -> Shirt? {
  claim is_taker(result, found, roll)

  var left: Int = roll
  for threat in found {
    if left < threat.chance { return threat.shirt }
    left -= threat.chance
  }

  none
}

// The lowest rolls go to the threats in order, as many to each as her chance, and they get no
// others.
pub spec fn is_taker(taken_by: Shirt?, found: [Threat], roll: Int) -> Bool {
  (taken_by is not none) == (roll < rolls_of(found))
    and (if taken_by is some(shirt) { found.any(threat => threat.shirt == shirt) })
    and (every i in 0..found.size {
      if 0 <= roll - rolls_of(found[..i]) < found[i].chance { taken_by == found[i].shirt }
    })
}

pub spec fn rolls_of(found: [Threat]) -> Int { found.sum(threat => threat.chance) }

// Every threat has a roll, and the dice have all the rolls that they and this other chance are
// shown.
pub spec fn fit_the_dice(found: [Threat], other_chance: Int) -> Bool {
  (every threat in found { threat.chance >= 1 }) and rolls_of(found) + other_chance <= 100
}

pub fn judge(passer: Seen, receiver: Seen, defenders: [Seen], roll: Roll) -> Pass {
  claim result.from == passer.role and result.to == receiver.role and result.roll == roll
  claim is_fair(result, passer.zone, receiver.zone, defenders)

  passing = skill(ratings(passer.shirt).passing, passer)
  found = threats(passer.zone, receiver.zone, passing, defenders)
  stray_chance = Percent(passer.zone.distance(receiver.zone) * (110 - passing) / 30)
  taken_by = taker(found, roll)
  outcome: Outcome = if taken_by is not none {
    :intercepted
  } else if roll < found.sum(threat => threat.chance) + stray_chance {
    :stray
  } else {
    :completed
  }

  Pass {
    from: passer.role,
    to: receiver.role,
    threats: found,
    stray_chance,
    roll,
    outcome,
    taken_by,
  }
}

// The pass was judged from these defenders: its threats are theirs, and each outcome comes on just
// as many rolls as its chance says.
pub spec fn is_fair(pass: Pass, ball: Zone, target: Zone, defenders: [Seen]) -> Bool {
  danger = rolls_of(pass.threats)
  are_the_threats(pass.threats, ball, target, defenders)
    and fit_the_dice(pass.threats, pass.stray_chance)
    and is_taker(pass.taken_by, pass.threats, pass.roll)
    and (pass.outcome == :intercepted) == (pass.roll < danger)
    and (pass.outcome == :completed) == (pass.roll >= danger + pass.stray_chance)
}
