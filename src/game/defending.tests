import ./court { zone }
import ./positions { Side, fresh }
import ./engine
import ./squad { Squad }
import ./plan { Percent, Post, random_plan }

// Where the defenders go, in order of shirt, when the attacking left has the ball in this zone.
// Their posts are c7, d6, b6 and c4.
fn next_zones(
  ball: Str,
  press: Trigger?,
  energy: Percent = 100,
  is_long_spell: Bool = false,
) -> Text {
  holder = fresh(3, :left, ball)
  attackers = [fresh(2, :fixo, "c2"), holder, fresh(4, :right, "e3"), fresh(5, :pivot, "c6")]
  defenders = [
    fresh(1, :keeper, "c8"),
    fresh(2, :fixo, "c7"),
    fresh(3, :left, "d6"),
    fresh(4, :right, "b6"),
    fresh(5, :pivot, "c4"),
  ]

  positions = Positions {
    attack: Side { allowed: 5, players: attackers },
    defence: Side { allowed: 5, players: defenders.map(player => Seen { ..player, energy }) },
  }

  next = moves(positions, holder, plan.house_plan().posts, press, is_long_spell)
  next.sorted_by(move => move.0).map(move => "{move.1}").join(" ")
}

test "without a press they mark near their posts, and leave a harmless ball alone" {
  expect next_zones("a2", none) == "c6 c6 c6 b4"
}

test "the nearest goes to a ball that's near the goal, and the others drop back" {
  expect next_zones("a7", none) == "c6 c6 a7 c5"
}

test "in a long spell the nearest goes one zone toward even a harmless ball, and nobody else does" {
  expect next_zones("a2", none, is_long_spell: true) == "c6 c6 c6 b3"
}

test "a long spell makes no difference to a press" (press: Trigger, ball: Zone, energy: Percent) {
  expect next_zones("{ball}", press, energy, is_long_spell: true)
    == next_zones("{ball}", press, energy)
}

test "in a press the nearest sprints to the ball, unless she's exhausted" {
  expect next_zones("a2", Trigger { on: :back_pass }).ends_with("a2")
  expect next_zones("a2", Trigger { on: :back_pass }, energy: 34).ends_with("b3")
}

test "a second player closes the lane that the trigger names" {
  expect next_zones("a2", Trigger { on: :back_pass, cut: :pivot }).contains("b4")
  expect not next_zones("a2", Trigger { on: :back_pass }).contains("b4")
}

test "a player sprints if her energy is 35 or more" {
  player = fresh(2, :fixo, "c2")
  expect sprint_reach(Seen { ..player, energy: 35 }) == 2
  expect sprint_reach(Seen { ..player, energy: 34 }) == 1
}

test "the lane is closed on the right wing, as it is on the left" {
  (ball, pivot) = each(("a4", "b7"), ("e4", "d7"))
  holder = fresh(3, :left, ball)
  defenders = [fresh(2, :fixo, "c6"), fresh(5, :pivot, "c4")]
  positions = Positions {
    attack: Side { allowed: 3, players: [holder, fresh(5, :pivot, pivot)] },
    defence: Side { allowed: 3, players: defenders },
  }

  press = Trigger { on: :pass_to_left, cut: :pivot }
  next = moves(positions, holder, plan.house_plan().posts, press, is_long_spell: false)
  expect next.any(((_, at)) => court.cover(zone(ball), zone(pivot), at) == :in_lane)
}

test "each outfield defender gets one move, however many players either team has" (
  home: u64,
  away: u64,
  press: Trigger?,
  is_long_spell: Bool,
) {
  (ours, theirs) = (random_plan(home), random_plan(away))
  var attack = Squad.new(ours.posts), defence = Squad.new(theirs.posts)
  for post in [ours.posts.left, ours.posts.pivot][..each(0..3)] { attack.send_off(post.starter, 0) }
  for post in [theirs.posts.fixo, theirs.posts.right][..each(0..3)] {
    defence.send_off(post.starter, 0)
  }

  seen = Positions.new(attack, defence, 0)
  outfield = seen.defence.players.map(player => player.shirt).filter(shirt => shirt != 1)
  for holder in seen.attack.players {
    expect moves(seen, holder, theirs.posts, press, is_long_spell).map(move => move.0).sorted()
      == outfield
  }
}

fn Zone.mirrored(self) -> Zone { Zone { file: 6 - @file, row: @row } }
fn Seen.mirrored(self) -> Seen { Seen { ..self, zone: @zone.mirrored() } }

fn Side.mirrored(self) -> Side {
  Side { ..self, players: @players.map(player => player.mirrored()) }
}

fn Post.mirrored(self) -> Post { Post { ..self, defend: @defend.mirrored() } }

fn Posts.mirrored(self) -> Posts {
  Posts {
    fixo: @fixo.mirrored(),
    left: @left.mirrored(),
    right: @right.mirrored(),
    pivot: @pivot.mirrored(),
  }
}

test "the defenders favour neither wing, in any position of a match" (
  home: u64,
  away: u64,
  press: Trigger?,
  is_long_spell: Bool,
) {
  set_time_limit(120s)
  posts = random_plan(away).posts
  for play in engine.play(random_plan(home), random_plan(away), home).plays {
    seen = play.events[0].positions
    mirror = Positions { attack: seen.attack.mirrored(), defence: seen.defence.mirrored() }
    for holder in seen.attack.players {
      expect moves(mirror, holder.mirrored(), posts.mirrored(), press, is_long_spell)
        == moves(seen, holder, posts, press, is_long_spell)
          .map(((shirt, to)) => (shirt, to.mirrored()))
    }
  }
}
