// Judges a pass from the players' positions and one roll of the dice.
import ./contests { Roll, skill }
import ./court { Zone }
import ./pattern { Role }
import ./plan { Percent }
import ./positions { Seen }
import ./squad { Shirt, ratings }
import ./threats { Threat }

pub type Outcome = completed | stray | intercepted

// The lowest rolls go to the threats in order, the next ones to a stray ball, and the rest complete
// the pass. So anyone can check the outcome from the replay.
pub data Pass {
  from: Role,
  to: Role,
  threats: List<Threat>,
  stray_chance: Percent,
  roll: Roll,
  outcome: Outcome,
  taken_by: Shirt?,
}

pub fn judge(passer: Seen, receiver: Seen, defenders: [Seen], roll: Roll) -> Pass {
  claim result.from == passer.role and result.to == receiver.role and result.roll == roll
  claim is_fair(result, passer.zone, receiver.zone, defenders)

  passing = skill(ratings(passer.shirt).passing, passer)
  found = threats.to_kick(passer.zone, receiver.zone, passing, defenders)
  danger = threats.total_chance(found)
  inaccuracy = passer.zone.distance(receiver.zone) * (110 - passing) / 30
  stray_chance = Percent(min(inaccuracy, 100 - danger))
  taken_by = threats.taker(found, roll)
  outcome: Outcome = if taken_by is not none {
    :intercepted
  } else if roll < danger + stray_chance {
    :stray
  } else {
    :completed
  }

  Pass {
    from: passer.role,
    to: receiver.role,
    threats: found,
    stray_chance,
    roll,
    outcome,
    taken_by,
  }
}

// The pass was judged from these defenders: its threats are theirs, and each outcome comes on just
// as many rolls as its chance says.
pub spec fn is_fair(pass: Pass, ball: Zone, target: Zone, defenders: [Seen]) -> Bool {
  danger = threats.rolls_of(pass.threats)
  threats.are_the_threats(pass.threats, ball, target, defenders)
    and threats.fit_the_dice(pass.threats, pass.stray_chance)
    and threats.is_taker(pass.taken_by, pass.threats, pass.roll)
    and (pass.outcome == :intercepted) == (pass.roll < danger)
    and (pass.outcome == :completed) == (pass.roll >= danger + pass.stray_chance)
}
