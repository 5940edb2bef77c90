// Which defenders can stop a pass or a shot, and on which of the hundred rolls each does.
import ./contests { Roll, contest }
import ./court { Cover, Zone }
import ./plan { Percent }
import ./positions { Seen }
import ./squad { Shirt }

// A defender who could reach the ball, and how many of the hundred rolls she does so on.
pub data Threat { shirt: Shirt, cover: Cover, chance: Percent }

// Before you change these, read the notes on `widest_ratio` and `ordinary_skill`. A crowd can only
// share the rolls if its chances are close, and `stet prove` refuses `to_kick` if they may not be.
table usual_chance(cover: Cover) -> Percent {
  :in_lane     => 45
  :on_target   => 12
  :on_ball     => 6
  :beside_lane => 5
}

// The defenders who cover this kick's lane, in their order, with chances that fit on the dice.
pub fn to_kick(ball: Zone, target: Zone, kicker_skill: Percent, defenders: [Seen]) -> List<Threat> {
  require defenders.size <= 5
  claim are_the_threats(result, ball, target, defenders) and fit_the_dice(result, 0)

  found = defenders.filter_map(defender => {
    cover = try court.cover(ball, target, defender.zone)
    chance = contest(usual_chance(cover), defender, kicker_skill)
    Threat { shirt: defender.shirt, cover, chance }
  })

  // This is why the chances are close, as `share_rolls` needs.
  prove are_close(found, least: if kicker_skill > ordinary_skill { 1 } else { 2 })
  share_rolls(found)
}

// Every threat is a defender who covers the lane, and every such defender is a threat that counts.
pub spec fn are_the_threats(found: [Threat], ball: Zone, target: Zone, defenders: [Seen]) -> Bool {
  (every threat in found {
    defenders.any(defender => {
      defender.shirt == threat.shirt and court.cover(ball, target, defender.zone) == threat.cover
    })
  })
    and (every defender in defenders {
      if court.cover(ball, target, defender.zone) is some(cover) {
        found.any(
          threat => threat.shirt == defender.shirt and threat.cover == cover and threat.chance >= 1
        )
      }
    })
}

// How many rolls these defenders have between them.
pub fn total_chance(found: [Threat]) -> Int {
  claim result == rolls_of(found)

  found.sum(threat => Int(threat.chance))
}

// The defender whose share of the rolls this one falls in.
pub fn taker(found: [Threat], roll: Roll) -> Shirt? {
  claim is_taker(result, found, roll)

  var left: Int = roll
  for threat in found {
    if left < threat.chance { return threat.shirt }
    left -= threat.chance
  }

  none
}

// The lowest rolls go to the threats in order, as many to each as her chance, and they get no
// others.
pub spec fn is_taker(taken_by: Shirt?, found: [Threat], roll: Int) -> Bool {
  (taken_by is not none) == (roll < rolls_of(found))
    and (if taken_by is some(shirt) { found.any(threat => threat.shirt == shirt) })
    and (every i in 0..found.size {
      if 0 <= roll - rolls_of(found[..i]) < found[i].chance { taken_by == found[i].shirt }
    })
}

pub spec fn rolls_of(found: [Threat]) -> Int { found.sum(threat => threat.chance) }

// Every threat has a roll, and the dice have all the rolls that they and this other chance are
// shown.
pub spec fn fit_the_dice(found: [Threat], other_chance: Int) -> Bool {
  (every threat in found { threat.chance >= 1 }) and rolls_of(found) + other_chance <= 100
}

// Sharing the rolls in a crowded lane

// Chances that add up to more than 100 become shares of 100, rounded down. A defender whose share
// is 0 gets the first of the rolls left over, and the rest go one each to the others in order.
fn share_rolls(take found: List<Threat>) -> List<Threat> {
  proved require found.size <= 5 and (are_close(found, least: 1) or are_close(found, least: 2))
  claim fit_the_dice(result, 0) and result.size == (old found).size
  claim every i, threat in old found {
    result[i].shirt == threat.shirt and result[i].cover == threat.cover
  }

  total = total_chance(found)
  if total <= 100 { return found }

  proof leaves_a_roll_each(found, total, if are_close(found, least: 1) { 1 } else { 2 })
  var shares = found.map(threat => Threat { ..threat, chance: max(share_of(threat, total), 1) })
  var spare = 100 - total_chance(shares)
  for i, threat in found {
    invariant spare >= 0 and fit_the_dice(shares, spare)

    has_had_a_spare = share_of(threat, total) == 0
    if spare > 0 and not has_had_a_spare {
      shares[i].chance += 1
      spare -= 1
    }
  }

  shares
}

// Her share of the hundred rolls, rounded down.
inline fn share_of(threat: Threat, total: Int) -> Int { threat.chance * 100 / total }

// Rounding down doesn't always leave a roll for each defender whose share is 0. The chances 66, 66,
// 66, 1 and 1 would need 33 + 33 + 33 + 1 + 1 rolls, which is 101. It does leave enough if no
// chance is more than this many times another, as `leaves_a_roll_each` proves.
const widest_ratio = 50

// Over all kickers, a chance can be anything from 1 to 100, which is too wide. But the defenders at
// one kick all face the same kicker, and by `usual_chance`, `contest` and the ratings:
// - Up to this skill, even a spent defender beside the lane has 5 * 50 / (50 + 75), which is 2. So
//   the chances are from 2 to 100.
// - Above it, even the best tackler in the lane has at most 45 * (50 + 90) / (50 + 76), which
//   is 50. So they're from 1 to 50.
const ordinary_skill = 75

// Each chance is from `least` to `widest_ratio` times that.
spec fn are_close(found: [Threat], least: Int) -> Bool {
  every threat in found { least <= threat.chance <= widest_ratio * least }
}

// Among five defenders whose chances are close, rounding down leaves a roll for each who would have
// none.
proof fn leaves_a_roll_each(found: [Threat], total: Int, least: Int) {
  require found.size <= 5, total == rolls_of(found), total > 100
  require 1 <= least <= 2, are_close(found, least)

  claim found.sum(threat => max(threat.chance * 100 / total, 1)) <= 100

  // `left_out` defenders round down to 0. The more there are, the smaller the total has to be, and
  // so the less it costs to give each a roll.
  left_out = found.count(threat => threat.chance * 100 < total)
  bounds_by_left_out(found, total, least)
  prove left_out * (total - 100 * least) < total
}

// A defender who's left out has a chance of at most 4, since it's under a hundredth of at most 500.
// That bounds the total, and the second claim bounds the rolls that are handed out.
proof fn bounds_by_left_out(found: [Threat], total: Int, least: Int) {
  require 100 < total <= 500, 1 <= least <= 2, are_close(found, least)

  spec left_out = found.count(threat => threat.chance * 100 < total)
  claim rolls_of(found) <= 4 * left_out + widest_ratio * least * (found.size - left_out)
  claim total * found.sum(threat => max(threat.chance * 100 / total, 1))
    <= 100 * rolls_of(found) + left_out * (total - 100 * least)

  if found.size > 0 { bounds_by_left_out(found[..found.size - 1], total, least) }
}
