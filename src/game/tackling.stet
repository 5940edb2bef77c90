// Judges a challenge for the ball, and what a foul leads to.
import ./contests { Roll, contest, skill }
import ./court { Zone }
import ./plan { Percent, Tackling }
import ./positions { Seen }
import ./shooting { Kick }
import ./squad { ratings }

pub type Challenge = won | foul | evaded
pub type Card = yellow | second_yellow | red

// The chances of winning the ball and of fouling, and of a foul's getting each card.
data Odds { win: Percent, foul: Percent, yellow: Percent, red: Percent }

table odds(style: Tackling) -> Odds {
  :careful => Odds { win: 4, foul: 1, yellow: 10, red: 0 }
  :firm    => Odds { win: 9, foul: 3, yellow: 18, red: 1 }
  :hard    => Odds { win: 15, foul: 6, yellow: 25, red: 3 }
}

// A tired defender arrives late, so she wins less and fouls more.
pub fn judge(
  defender: Seen,
  holder: Seen,
  style: Tackling,
  is_pressing: Bool,
  roll: Roll,
) -> Challenge {
  control = skill(ratings(holder.shirt).passing, holder)
  usual = Percent(odds(style).win + if is_pressing { 8 } else { 0 })
  win = contest(usual, defender, control)
  foul = odds(style).foul * (200 - defender.energy) / 100
  if roll < win { :won } else if roll < win + foul { :foul } else { :evaded }
}

pub fn card(style: Tackling, is_booked: Bool, roll: Roll) -> Card? {
  if roll < odds(style).red { return :red }
  if roll >= odds(style).red + odds(style).yellow { return none }
  if is_booked { :second_yellow } else { :yellow }
}

// What the attackers get for a foul in this zone, which is the defenders' `count`th of the half.
pub fn award(zone: Zone, count: Int) -> Kick {
  claim is_right_kick(result, zone, count)

  is_in_area = (zone.row == 8 and 2 <= zone.file <= 4) or (zone.row == 7 and zone.file == 3)
  if is_in_area { :penalty } else if count >= 6 { :ten_metres } else { :free_kick }
}

// The penalty area is the zones at or beside the goal, not counting diagonals.
pub spec fn is_right_kick(kick: Kick, zone: Zone, count: Int) -> Bool {
  if (zone.file - 3).abs() + (8 - zone.row) <= 1 { return kick == :penalty }
  kick == if count > 5 { :ten_metres } else { :free_kick }
}
