// Judges a shot. Defenders block it just as they cut out a pass, and the keeper faces what's left.
import ./contests { Roll, skill }
import ./court { Zone }
import ./pattern { Role }
import ./plan { Percent }
import ./positions { Seen }
import ./squad { Shirt, ratings }
import ./threats { Threat }

pub type Kick = open_play | free_kick | penalty | ten_metres
pub type Finish = goal | blocked | saved | wide

// The lowest rolls go to the threats, and the next ones are goals.
pub data Shot {
  by: Role,
  kick: Kick,
  threats: List<Threat>,
  goal_chance: Percent,
  roll: Roll,
  outcome: Finish,
  taken_by: Shirt?,
}

// How often an ordinary player scores from here, with only the keeper to beat.
fn open_chance(zone: Zone) -> Percent {
  from_centre: Percent = match zone.row {
    8 => 55
    7 => 48
    6 => 30
    5 => 10
    else => 1
  }

  match zone.file {
    3 => from_centre
    2 | 4 => from_centre * 4 / 5
    else => from_centre * 2 / 5
  }
}

pub fn judge(shooter: Seen, kick: Kick, defenders: [Seen], roll: Roll) -> Shot {
  claim result.roll == roll and is_fair(result)

  shooting = skill(ratings(shooter.shirt).shooting, shooter)
  is_unopposed = kick is :penalty | :ten_metres
  blockers = defenders.filter(defender => not is_unopposed and defender.role != :keeper)
  found = threats.to_kick(shooter.zone, court.their_goal, shooting, blockers)
  blocked = threats.total_chance(found)

  usual = match kick {
    :penalty => 70
    :ten_metres => 40
    :open_play | :free_kick => {
      is_hurried = blockers.any(defender => defender.zone == shooter.zone)
      open_chance(shooter.zone) / if is_hurried { 3 } else { 1 }
    }
  }

  goal_chance = Percent(usual * (50 + shooting) / 120 * (100 - blocked) / 100)
  taken_by = threats.taker(found, roll)
  outcome: Finish = if taken_by is not none {
    :blocked
  } else if roll < blocked + goal_chance {
    :goal
  } else if roll % 2 == 0 {
    :saved
  } else {
    :wide
  }

  Shot { by: shooter.role, kick, threats: found, goal_chance, roll, outcome, taken_by }
}

// Each block, and a goal, comes on just as many rolls as its chance says.
pub spec fn is_fair(shot: Shot) -> Bool {
  blocks = threats.rolls_of(shot.threats)
  threats.fit_the_dice(shot.threats, shot.goal_chance)
    and threats.is_taker(shot.taken_by, shot.threats, shot.roll)
    and (shot.outcome == :blocked) == (shot.roll < blocks)
    and (shot.outcome == :goal) == (blocks <= shot.roll < blocks + shot.goal_chance)
}
