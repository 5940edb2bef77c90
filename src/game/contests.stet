// What passes, shots and tackles have in common: each sets one player's skill against another's,
// and is settled by a roll of the dice.
import ./plan { Percent }
import ./positions { Seen }
import ./squad { ratings }

pub type Roll = Int where 0 <= it <= 99

// What a rating is worth in the player's present form.
pub fn skill(rating: Percent, player: Seen) -> Percent { Percent(rating * player.form / 100) }

// Scales a chance by how the defender's tackling compares with her opponent's skill. The 50s
// keep the chances at a kick close together, which the sharing of rolls in threats.stet needs.
pub fn contest(chance: Percent, defender: Seen, opposing_skill: Percent) -> Percent {
  claim if chance >= 4 { result >= 1 }

  min(
    chance * (50 + skill(ratings(defender.shirt).tackling, defender)) / (50 + opposing_skill),
    100,
  )
}
