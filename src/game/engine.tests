import ./court { zone }
import ./pattern { steps }
import ./plan { Post, Posts, Tackling, house_plan, playing_only, random_plan }
import ./referee
import ./scouting { Film }
import ./threats { Threat }

fn events_of(played: Replay) -> List<Event> { played.plays.flat_map(stretch => stretch.events) }

test "a seed decides the match" {
  played = play(house_plan(), house_plan(), 1)
  expect played == play(house_plan(), house_plan(), 1)
  expect played != play(house_plan(), house_plan(), 2)
}

test "each team kicks off a half, and play goes on for forty minutes" {
  played = play(house_plan(), house_plan(), 1)
  second_half =
    played.plays.first_where(stretch => stretch.events.any(event => event.second >= 1200))
  expect played.plays[0].attacking == :home and second_half?.attacking == :away
  expect events_of(played).last() is some(last) and 2370 <= last.second < 2400
}

// The home team's goals less the away team's, over sixty matches.
fn margin(home: Plan, away: Plan) -> Int {
  var total = 0
  for seed in 0..60 {
    played = play(home, away, u64(seed))
    total += played.goals(:home) - played.goals(:away)
  }

  total
}

test "a coach who reads a predictable rival correctly beats one who guesses wrong" {
  predictable = Plan { ..house_plan(), patterns: [house_plan().patterns[0]] }
  right = Plan { ..house_plan(), press: [Trigger { on: :pass_to_left, cut: :pivot }] }
  wrong = Plan { ..house_plan(), press: [Trigger { on: :pass_to_left, cut: :right }] }
  expect margin(right, predictable) > margin(wrong, predictable) + 60
}

test "a team that never rotates loses" {
  expect margin(Plan { ..house_plan(), rotate_below: 0 }, house_plan()) < -60
}

test "a match between any two plans keeps the laws" (home: u64, away: u64, seed: u64) {
  set_time_limit(120s)
  (ours, theirs) = (random_plan(home), random_plan(away))
  referee.audit(play(ours, theirs, seed), ours, theirs)
}

// Random plans seldom get several players sent off, so here a hard team faces one that only
// dribbles.
test "a match full of red cards keeps the laws, down to three players" {
  dribbles = Pattern {
    steps: pattern.Steps(
      steps("pivot carries to c7, pivot carries to b7, pivot carries to c7, pivot carries to d7")
    ),
  }

  triggers = plan.Triggers(Cue.all.map(on => Trigger { on }))
  rough = Plan {
    ..house_plan(),
    patterns: [dribbles],
    press: triggers,
    tackling: :hard,
    rotate_below: 0,
  }

  var fewest = 5
  for seed in 0..100 {
    played = play(rough, rough, u64(seed))
    referee.audit(played, rough, rough)
    for event in events_of(played) { fewest = min(fewest, event.positions.defence.players.size) }
  }

  expect fewest == 3
}

// Sitting on the ball

fn shielding_at_c1() -> Plan {
  var shielding = playing_only("fixo carries to c1")
  shielding.posts.fixo.attack = zone("c1")
  shielding
}

// What `count` adds up to over the matches with seeds 0 to 199.
fn total_of(home: Plan, away: Plan, count: fn(Replay) -> Int) -> Int {
  var total = 0
  for seed in 0..200 { total += count(play(home, away, u64(seed))) }
  total
}

fn goalless_draws(home: Plan, away: Plan) -> Int {
  total_of(home, away, played => if played.goals(:home) + played.goals(:away) == 0 { 1 } else { 0 })
}

fn events_in_attack(played: Replay, end: End) -> List<Event> {
  played.plays.filter(stretch => stretch.attacking == end).flat_map(stretch => stretch.events)
}

test "a team that shields the ball at c1 doesn't keep the house from playing" {
  set_time_limit(120s)
  expect goalless_draws(shielding_at_c1(), house_plan()) < 40
  shots = total_of(shielding_at_c1(), house_plan(), played => {
    events_in_attack(played, :away).count(event => event.action is :shot(_))
  })

  expect shots >= 15 * 200
}

test "nor does one that passes between b1 and c1" {
  set_time_limit(120s)
  var passing_about = playing_only("left passes to right, right passes to left")
  passing_about.posts.left.attack = zone("b1")
  passing_about.posts.right.attack = zone("c1")
  expect goalless_draws(passing_about, house_plan()) < 40
}

fn is_tackle_on_fixo_at_c1(event: Event) -> Bool {
  :tackle(tackle) = event.action else return false
  event.positions.attack.in_role(:fixo)?.zone == zone("c1")
    and event.positions.defence.players.any(
      it => it.shirt == tackle.shirt and it.zone == zone("c1")
    )
}

test "a team that never presses still wins the ball at c1, and isn't shown pressing" {
  set_time_limit(120s)
  matches = total_of(shielding_at_c1(), Plan { ..house_plan(), press: [] }, played => {
    defended = events_in_attack(played, :home)
    expect not defended.any(event => event.action is :press(_))
    expect scouting.count([Film { end: :away, replay: played }]).presses.is_empty()
    if defended.any(is_tackle_on_fixo_at_c1) { 1 } else { 0 }
  })

  expect matches > 100
}

test "the house scores three to five goals a match against itself" {
  set_time_limit(120s)
  end = each(End.all)
  expect 3 * 200 <= total_of(house_plan(), house_plan(), played => played.goals(end)) <= 5 * 200
}

// Random plans mostly end in a shot, so these teams only keep the ball, from random posts.
test "a team that keeps the ball is chased, wherever it stands and whoever it plays" (
  home: u64,
  away: u64,
  spot: Zone,
) {
  set_time_limit(120s)
  script = each(
    "fixo carries to {spot}",
    "left passes to right, right passes to left",
    "fixo passes to pivot, fixo runs to {spot}, pivot passes to fixo",
  )

  (ours, theirs) =
    (Plan { ..playing_only(script), posts: random_plan(home).posts }, random_plan(away))
  referee.audit(play(ours, theirs, home), ours, theirs)
}

// Crowded lanes

fn pressing_on_turnovers() -> Plan {
  Plan { ..house_plan(), press: [Trigger { on: :turnover, cut: :pivot }] }
}

// The pass or the shot at this second, when the house plays that plan.
fn kick_at(second: Int, seed: u64) -> Action {
  events = events_of(play(house_plan(), pressing_on_turnovers(), seed))
  kick = events.first_where(it => it.second == second and it.action is :pass(_) | :shot(_))
  kick?.action else panic("the ball was kicked then")
}

fn chances(threats: [Threat]) -> List<(Int, Int)> {
  threats.map(threat => (Int(threat.shirt), Int(threat.chance)))
}

test "defenders who crowd a pass share the hundred rolls" {
  :pass(pass) = kick_at(2088, seed: 2) else panic("it's a pass")
  expect chances(pass.threats) == [(2, 38), (3, 29), (4, 4), (5, 29)]
  expect pass.stray_chance == 0 and pass.roll == 0 and pass.taken_by == 2
}

test "so do those who crowd a shot, and the last of them can block it" {
  :shot(shot) = kick_at(1470, seed: 10) else panic("it's a shot")
  expect chances(shot.threats) == [(2, 31), (4, 25), (7, 23), (9, 21)]
  expect shot.goal_chance == 0 and shot.roll == 87 and shot.taken_by == 9
}

test "a pass goes astray only on the rolls that the defenders leave" {
  :pass(pass) = kick_at(1062, seed: 8) else panic("it's a pass")
  expect chances(pass.threats) == [(3, 44), (4, 48), (5, 5)]
  expect pass.stray_chance == 3 and pass.roll == 42 and pass.taken_by == 3
}

fn has_false_chance(event: Event) -> Bool {
  (threats, other) = match event.action {
    :pass(pass) => (pass.threats, pass.stray_chance)
    :shot(shot) => (shot.threats, shot.goal_chance)
    else => return false
  }

  threats.sum(it => Int(it.chance)) + other > 100 or threats.any(it => it.chance == 0)
}

test "against a press, no kick's chances add up to more than 100, and no defender's is 0" {
  set_time_limit(120s)
  false_chances = total_of(house_plan(), pressing_on_turnovers(), played => {
    events_of(played).count(has_false_chance)
  })

  expect false_chances == 0
}

// Scenes

// The house attacks, with its keeper on the ball, and everyone is in her defending zone.
fn at_second(clock: MatchTime, away: Plan = house_plan()) -> Match {
  Match {
    attack: Team.new(:home, house_plan()),
    defence: Team.new(:away, away),
    dice: random.new(1),
    recorder: Recorder.new(),
    clock,
    half_ends: 1200,
  }
}

test "a penalty that runs out as the ball is lost ends there and then" {
  var game = at_second(120)
  game.attack.squad.send_off(5, 0)
  game.defence.squad.send_off(4, 0)
  expect game.resume(:lost(2)) == :counter
  expect game.attack.squad.count_on_court() == 5 and game.defence.squad.count_on_court() == 5
}

test "after a fifth sending-off the bench is empty, and the team stays short" {
  stop: Stop = each(:wide, :goal)
  var game = at_second(0), on_court = List<Int>()
  for _ in 0..6 {
    (shirt, _) = game.defence.squad.in_role(game.defence.roles_on_court()[0]) else panic("she's on")
    game.defence.squad.send_off(shirt, game.clock)
    game.clock += if stop is :goal { 3 } else { 120 }
    _ = game.resume(stop)
    game.change_possession()
    on_court.push(game.defence.squad.count_on_court())
  }

  expect on_court == [5, 5, 5, 5, 4, 3]
}

// A rival whose posts are all unlike the house's, so that a mix-up of the two plans shows.
fn rival(tackling: Tackling = :careful) -> Plan {
  posts = Posts {
    fixo: Post { starter: 6, deputy: 2, attack: zone("a1"), defend: zone("a2") },
    left: Post { starter: 7, deputy: 3, attack: zone("b1"), defend: zone("a3") },
    right: Post { starter: 8, deputy: 4, attack: zone("d1"), defend: zone("e2") },
    pivot: Post { starter: 9, deputy: 5, attack: zone("e1"), defend: zone("e6") },
  }

  Plan { ..house_plan(), posts, press: [], tackling }
}

// The zones of the fixo, left, right and pivot, by their own team's names.
fn Team.zones(self) -> Text {
  pattern.outfield.filter_map(role => @squad.in_role(role)).map(((_, at)) => "{at}").join(" ")
}

fn Team.energies(self) -> List<Int> { @squad.players.map(player => Int(player.energy)) }

fn Team.exhaust(edit self) {
  for (shirt, _) in pattern.outfield.filter_map(role => @squad.in_role(role)) {
    @squad.tire(shirt, 20_000)
  }
}

test "the attackers jog to their own plan's zones, while the defenders keep to theirs" {
  var game = at_second(0, rival())
  game.take_shape()
  expect game.attack.zones() == "c3 a4 e4 c6" and game.clock == 3
  expect game.defence.zones() == "b2 b3 d2 e5"

  game.attack.squad.walk(5, zone("c2"))
  game.take_shape()
  expect game.attack.zones() == "c3 a4 e4 c6" and game.clock == 3 + 4 * 3
}

test "the defenders move in every beat that the ball is in play" {
  var game = at_second(0, rival())
  game.holder = :fixo
  before = game.defence.zones()
  game.perform(steps(each("fixo passes to left", "fixo carries to c3", "left runs to b2"))[0])
  expect game.clock == 3 and game.defence.zones() != before
}

test "a dribble covers one zone in a beat, and a run two unless she's exhausted" {
  (step, is_exhausted, beats) = each(
    ("left carries to b1", false, 2),
    ("right runs to d1", false, 1),
    ("right runs to d1", true, 2),
  )

  var game = at_second(0, rival())
  game.holder = :left
  if is_exhausted { game.attack.exhaust() }
  game.perform(steps(step)[0])
  expect game.clock == 3 * beats
}

test "a runner is a beat ahead of the defenders, unless their press singles her out" {
  cut: Role = each(:left, :right)
  var game = at_second(0, rival())
  game.holder = :fixo
  game.press = (Trigger { on: :turnover, cut }, 12)
  before = game.positions().defence
  game.run(:left, zone("b2"))
  expect (game.recorder.events[0].positions.defence == before) == (cut == :left)
  expect game.positions().defence != before
}

test "a team with no pattern to play dribbles to c6 and shoots" {
  var game = at_second(0, rival())
  game.holder = :left
  game.attack.plan.patterns = [house_plan().patterns[0]]
  game.attack.squad.send_off(5, 0)
  expect game.build_attack(:settled) fails _
  expect replay.steps_in(game.recorder.events) == steps("left carries to c6, left shoots")
}

test "a beat tires both teams alike, and a press tires just the four who press" {
  var game = at_second(0)
  game.advance_clock()
  expect game.attack.energies() == game.defence.energies()
  expect game.attack.energies() == [10_000, 9979, 9979, 9984, 9977, 10_000, 10_000, 10_000, 10_000]

  // With everyone in the ball's zone, nobody has to move.
  for shirt in 2..=5 {
    game.attack.squad.walk(shirt, zone("c4"))
    game.defence.squad.walk(shirt, zone("c5"))
  }

  game.holder = :fixo
  game.press = (Trigger { on: :turnover }, 12)
  game.move_defenders()
  expect game.attack.energies()[..5] == [10_000, 9979, 9979, 9984, 9977]
  expect game.defence.energies()[1..4] == [9919, 9919, 9936]
}

test "half time rests both teams, and wipes out their fouls" {
  var game = at_second(1200)
  game.attack.exhaust()
  game.defence.exhaust()
  (game.attack.fouls, game.defence.fouls) = (6, 7)
  game.half_time()
  for side in [game.attack, game.defence] {
    expect side.fouls == 0 and side.energies()[1..5] == [2500, 2500, 2500, 2500]
  }
}

test "a challenge and its card go by the defenders' own tackling and their press, in any spell" {
  style: Tackling = each(:careful, :hard)
  is_pressing = each(false, true)
  var start = at_second(each(0, 60), rival(style))
  start.holder = :pivot
  start.defence.squad.walk(6, zone("c4"))
  if is_pressing { start.press = (Trigger { on: :turnover }, start.clock + 12) }
  defender = start.positions().defence.in_role(:fixo) else panic("she's on court")

  for seed in 0..1000 {
    var game = Match { ..start, dice: random.new(u64(seed)) }, dice = random.new(u64(seed))
    (roll, card_roll) = (Roll(dice.below(100)), Roll(dice.below(100)))
    game.challenge() catch _ {}
    action = game.recorder.events.first()?.action
    match tackling.judge(defender, start.attacker(:pivot), style, is_pressing, roll) {
      :evaded => { expect action is none }
      :won => { expect action is some(:tackle(_)) }
      :foul => {
        expect action is some(:foul(foul)) and foul.card == tackling.card(style, false, card_roll)
      }
    }
  }
}

test "both teams rotate at every stoppage, and never while the ball is in play" {
  stop: Stop = each(:goal, :wide, :out(zone("a4")), :foul(:free_kick), :lost(6))
  var game = at_second(600, rival())
  game.holder = :fixo
  game.attack.exhaust()
  game.defence.exhaust()
  _ = game.resume(stop)
  for side in [game.attack, game.defence] {
    came_on = side.squad.players.count(player => player.came_on == 600)
    expect came_on == if stop is :lost(_) { 0 } else { 4 }
  }
}

test "the other team restarts from the centre, the nearer touchline or its keeper" {
  (stop, spot): (Stop, Str) = each(
    (:goal, "c4"),
    (:wide, "c1"),
    (:out(zone("b2")), "e7"),
    (:out(zone("c6")), "a3"),
    (:out(zone("d8")), "a1"),
  )

  var game = at_second(600, rival())
  expect game.resume(stop) == :settled
  expect game.attack.end == :away and game.attacker(game.holder).zone == zone(spot)
}

test "a defender on the spot of a free kick steps back toward her goal" {
  var game = at_second(600, rival())
  game.holder = :pivot
  game.defence.squad.walk(6, zone("c4"))
  expect game.resume(:foul(:free_kick)) == :settled
  expect game.defence.zones() == "c3 a3 e2 e6"
}

test "a goal ends a penalty only for a team that conceded it while outnumbered" {
  (scorers_short, others_short, scorers_after, others_after) =
    each((0, 1, 5, 5), (0, 2, 5, 4), (1, 2, 4, 4), (1, 1, 4, 4), (1, 0, 4, 5), (2, 1, 3, 4))

  var game = at_second(60)
  for i in 0..scorers_short { game.attack.squad.send_off(Shirt(2 + i), 0) }
  for i in 0..others_short { game.defence.squad.send_off(Shirt(2 + i), 0) }
  _ = game.resume(:goal)
  expect game.defence.squad.count_on_court() == scorers_after
  expect game.attack.squad.count_on_court() == others_after
}

test "with two players off, the role that's filled first is the one that was emptied first" {
  (clock, stop): (MatchTime, Stop) = each((120, :wide), (60, :goal))
  var game = at_second(clock)
  game.defence.squad.send_off(5, 0)
  game.defence.squad.send_off(2, 51)
  _ = game.resume(stop)
  expect game.attack.roles_on_court() == [:left, :right, :pivot]
}

test "a press on a team that's a player short still tires all four" {
  var game = at_second(0)
  game.attack.squad.send_off(5, 0)
  game.holder = :fixo
  game.press = (Trigger { on: :turnover }, 12)
  game.move_defenders()
  expect game.defence.energies()[1..5].all(energy => energy < squad.full_energy)
}

// The fixo has had the ball at c1 since second 0. The nearest defender is their pivot, whose post
// is c4, and who marks our left at b3.
fn shielding_at_second(clock: MatchTime) -> Match {
  var game = at_second(clock)
  game.holder = :fixo
  game.attack.squad.walk(2, zone("c1"))
  game.attack.squad.walk(5, zone("c7"))
  game
}

test "the nearest defender sets off at 30 seconds and no sooner, and covers one zone a beat" {
  var game = shielding_at_second(24), path = List<Text>()
  for _ in 0..6 {
    game.move_defenders()
    game.advance_clock()
    path.push("{game.positions().defence.in_role(:pivot)?.zone else panic("she's on court")}")
  }

  expect path == ["b3", "b3", "c2", "c1", "c1", "c1"]
}

test "going to the ball in a long spell isn't a press, so it costs only the step" {
  var game = shielding_at_second(30)
  expected = game.defence.squad.player(5).energy - 25 * (170 - squad.ratings(5).stamina) / 100
  game.move_defenders()
  expect game.defence.squad.player(5).energy == expected
  expect game.press is none and game.recorder.events.is_empty()
}

test "a spell starts whenever the ball changes hands, and goes on through a foul" {
  stop: Stop = each(:goal, :wide, :out(zone("a4")), :lost(1), :lost(2), :foul(:free_kick))
  var game = shielding_at_second(600)
  _ = game.resume(stop)
  expect game.got_ball_at == if stop is :foul(_) { 0 } else { 600 }
}

test "a spell starts afresh in the second half, even for the team that had the ball" {
  var start = at_second(1200)
  start.attack.plan = shielding_at_c1()
  halves = [0, 1200].map(got_ball_at => {
    var game = Match { ..start, got_ball_at: MatchTime(got_ball_at) }
    game.play_half()
    game.recorder.plays
  })

  expect halves[0] == halves[1]
}
