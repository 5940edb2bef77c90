// Where the defenders go in one beat of play. Zones here have the attacking team's names.
import ./court { Row, Zone }
import ./pattern { Role }
import ./plan { Posts, Trigger }
import ./positions { Positions, Seen }
import ./squad { Shirt }

// With less energy than this, a player can't sprint.
const sprint_energy = 35

// From this row on, someone always goes to the ball.
const danger_row = 6

// How many zones a player covers in a beat when she sprints.
pub fn sprint_reach(player: Seen) -> u8 {
  if player.energy >= sprint_energy { 2 } else { 1 }
}

// Each outfield defender's next zone. `press` is the trigger that they're acting on, if any. In a
// long spell, the attackers have had the ball for so long that someone goes to it wherever it is.
pub fn moves(
  positions: Positions,
  holder: Seen,
  posts: Posts,
  press: Trigger?,
  is_long_spell: Bool,
) -> List<(Shirt, Zone)> {
  // In a long spell, an outfield defender ends up on the ball, or nearer than any of them was.
  claim if is_long_spell {
    any (shirt, to) in result {
      positions.defence.players.any(chaser => chaser.shirt == shirt and chaser.role != :keeper)
        and closes_in(to, holder.zone, positions.defence.players)
    }
  }

  defenders = positions.defence.players.filter(player => player.role != :keeper)
  receivers =
    positions.attack.players.filter(player => player.role != :keeper and player.role != holder.role)
  first = nearest(defenders, holder.zone) else panic("a team always has outfield players")
  others = defenders.filter(player => player.shirt != first.shirt)

  if press is some(trigger) {
    return [(first.shirt, first.zone.toward(holder.zone, sprint_reach(first)))]
      + back_up_press(others, holder.zone, receivers, trigger.cut)
  }

  defenders.map(defender => {
    post = post_zone(posts, defender.role)
    goes_to_ball = defender.shirt == first.shirt
      and (is_long_spell or holder.zone.row >= danger_row or holder.zone.distance(post) <= 1)

    target = if goes_to_ball { holder.zone } else { zonal_target(post, holder.zone, receivers) }
    (defender.shirt, defender.zone.toward(target, 1))
  })
}

spec fn closes_in(to: Zone, ball: Zone, defenders: [Seen]) -> Bool {
  to == ball or every defender in defenders {
    defender.role == :keeper or to.distance(ball) < defender.zone.distance(ball)
  }
}

pub fn nearest(players: [Seen], zone: Zone) -> Seen? {
  players.min_by(player => player.zone.distance(zone))
}

fn post_zone(posts: Posts, role: Role) -> Zone {
  (posts.of_role(role) else panic("an outfield role has a post")).defend.flipped()
}

// She marks the most advanced opponent next to her post. With nobody there, she slides toward the
// ball's side. Either way, she drops back once the ball has gone past.
fn zonal_target(post: Zone, ball: Zone, receivers: [Seen]) -> Zone {
  base = Zone { file: post.file, row: Row(max(post.row, ball.row - 1)) }
  nearby = receivers.filter(receiver => receiver.zone.distance(base) <= 1)
  if nearby.max_by(receiver => receiver.zone.row) is some(marked) { return marked.zone }
  base.toward(Zone { file: ball.file, row: base.row }, 1)
}

// One player sprints into the lane that the trigger names. The rest leave their posts for the
// receivers nearest the ball, which opens the court behind them. One with nobody to mark stays put.
fn back_up_press(
  defenders: [Seen],
  ball: Zone,
  receivers: [Seen],
  cut: Role?,
) -> List<(Shirt, Zone)> {
  var free = copy defenders, next = List<(Shirt, Zone)>()
  for receiver in receivers.sorted_by(it => (cut != it.role, it.zone.distance(ball))) {
    is_cut = cut == receiver.role
    target = if is_cut { court.blocking_spot(ball, receiver.zone) } else { receiver.zone }
    defender = nearest(free, target) else break
    reach = if is_cut { sprint_reach(defender) } else { 1 }
    next.push((defender.shirt, defender.zone.toward(target, reach)))
    free.retain(other => other.shirt != defender.shirt)
  }

  next + free.map(spare => (spare.shirt, spare.zone))
}
