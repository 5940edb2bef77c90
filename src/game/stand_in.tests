import json
import ./analyst
import ./court { all_zones, zone }
import ./engine
import ./passing { Outcome, Pass }
import ./pattern { Role, steps }
import ./plan { Post, Posts, house_plan, random_plan }
import ./positions { Positions, Seen }
import ./replay { Action, End, Event, Foul, Kind, Move, Press, Replay, Substitution, Tackle }
import ./shooting { Finish, Shot }
import ./squad { MatchTime, Shirt, Squad }

// These helpers make up a match, in which the scouted team is at home. Everyone stands in the house
// plan's defending zones, unless a test moves her.

fn event(action: Action, second: MatchTime = 0) -> Event {
  squad = Squad.new(house_plan().posts)
  Event { second, action, positions: Positions.new(squad, squad, second) }
}

fn pass(from: Role, to: Role, outcome: Outcome = :completed, taken_by: Shirt? = none) -> Action {
  :pass(Pass { from, to, threats: [], stray_chance: 0, roll: 0, outcome, taken_by })
}

fn shot(by: Role, outcome: Finish, taken_by: Shirt? = none) -> Action {
  :shot(Shot { by, kick: :open_play, threats: [], goal_chance: 0, roll: 0, outcome, taken_by })
}

const gap_filled: Action = :substitution(Substitution { team: :away, off: none, on: 6 })
const tackle: Action = :tackle(Tackle { shirt: 2 })
const foul: Action = :foul(Foul { shirt: 2, team_fouls: 1, card: none })

fn build_up(attacking: End, action: Action, second: MatchTime = 0) -> Play {
  Play { attacking, kind: :build_up, events: [event(action, second)] }
}

// The scouted team carries out these steps.
fn played(script: Str, kind: Kind = :pattern, second: MatchTime = 0) -> Play {
  actions: List<Action> = steps(script).map(step => match step {
    :pass(from, to) => pass(from, to)
    :run(by, to) => :run(Move { by, from: zone("c5"), to })
    :carry(by, to) => :carry(Move { by, from: zone("c5"), to })
    :shoot(by) => shot(by, :wide)
  })

  Play { attacking: :home, kind, events: actions.map(action => event(action, second)) }
}

fn settled(script: Str, times: Size = 1) -> List<Play> {
  List.filled(times, [build_up(:away, shot(:pivot, :wide)), played(script)]).flat_map(it => it)
}

fn countered(script: Str, times: Size = 1) -> List<Play> {
  List.filled(times, [build_up(:away, tackle), played(script)]).flat_map(it => it)
}

fn film(plays: List<Play>) -> Film { Film { end: :home, replay: Replay { plays } } }

fn built_from(plays: List<Play>) -> Plan { build([film(plays)]) else panic("too little was seen") }

test "a weight goes by the highest count of the pattern's own sort, rounded up" {
  built = built_from(
    settled("left shoots", 13)
      + countered("pivot carries to c6", 3)
      + settled("right shoots", 1)
      + settled("fixo shoots", 40)
      + countered("pivot shoots", 7)
  )

  expect built.patterns == [
    Pattern { weight: 10, steps: Steps(steps("fixo shoots")) },
    Pattern { weight: 4, steps: Steps(steps("left shoots")) },
    Pattern { weight: 10, counter: true, steps: Steps(steps("pivot shoots")) },
    Pattern { weight: 5, counter: true, steps: Steps(steps("pivot carries to c6")) },
    Pattern { weight: 1, steps: Steps(steps("right shoots")) },
  ]
}

// Whether "pivot shoots" is a counter, if it's played just once, after these plays.
fn is_counter_after(plays: List<Play>, second: MatchTime = 0) -> Bool {
  built = built_from(settled("left shoots", 2) + plays + [played("pivot shoots", second: second)])
  built.patterns.any(it => it.counter and it.steps == steps("pivot shoots"))
}

test "a counter follows a ball that an outfield player won in play" {
  for won in [tackle, pass(:fixo, :left, :intercepted, 3), shot(:left, :blocked, 4)] {
    expect is_counter_after([build_up(:away, won)])
  }

  for given in [
    pass(:fixo, :left, :intercepted, 1),
    pass(:fixo, :left, :stray),
    shot(:left, :saved),
    shot(:left, :wide),
    shot(:left, :goal),
  ] {
    expect not is_counter_after([build_up(:away, given)])
  }
}

test "a counter is its spell's first pattern, with no foul before it" {
  won = build_up(:away, tackle)
  expect is_counter_after([won, build_up(:home, pass(:fixo, :pivot))])
  expect is_counter_after([won, build_up(:home, gap_filled)])
  expect not is_counter_after([won, build_up(:home, foul)])
  expect not is_counter_after([won, build_up(:home, foul), build_up(:home, pass(:fixo, :pivot))])
  expect not is_counter_after([won, played("fixo passes to pivot", each(:pattern, :broken_off))])
}

test "half time ends a spell" {
  won = build_up(:away, tackle, 1194)
  expect is_counter_after([won], second: 1197)
  expect not is_counter_after([won], second: 1200)
  expect is_counter_after([build_up(:away, tackle, 1200)], second: 1200)
}

test "a pattern that was played once from a settled start, in any match, isn't a counter" {
  films = [film(countered("pivot shoots", 9)), film([played("pivot shoots")])]
  expect build(films)?.patterns.map(it => it.counter) == [false]
}

test "a longer pattern that was broken off doesn't stop a counter from being one" {
  built = built_from(
    [played("pivot carries to c6", :broken_off)]
      + countered("pivot carries to c6", 2)
      + settled("left shoots")
  )

  expect built.patterns.map(it => it.counter) == [true, false]
}

test "only the first 12 patterns count, and one of them has to be ordinary" {
  counters = List.filled_by(12, i => countered("left carries to {["a", "b"][i % 2]}{i / 2 + 1}", 2))
  expect build([]) is none
  expect build([film([played("left shoots", :broken_off)])]) is none
  expect build([film(counters[0])]) is none
  expect build([film(settled("left shoots") + counters.flat_map(it => it))]) is none

  built = built_from(settled("left shoots", 3) + counters.flat_map(it => it))
  expect built.patterns.size == 12 and built.patterns[11].steps == steps("left carries to a6")
}

// Posts

// The scouted team's players are changed in each of the play's events.
fn changed(take play: Play, change: fn(edit List<Seen>)) -> Play {
  for edit shown in play.events {
    edit side = if play.attacking == :home {
      shown.positions.attack
    } else {
      shown.positions.defence
    }

    change(edit side.players)
  }

  play
}

// Fixo, left, right and pivot stand in these zones, by their own names. A "-" isn't on court.
fn standing(take play: Play, zones: Str) -> Play {
  (names, is_defending) = (zones.words().list(), play.attacking == :away)
  changed(play, players => {
    players.retain(player => player.role == :keeper or names[player.shirt - 2] != "-")
    for edit player in players[1..] {
      hers = zone(names[player.shirt - 2])
      player.zone = if is_defending { hers.flipped() } else { hers }
    }
  })
}

fn wearing(take play: Play, shirts: [Shirt]) -> Play {
  changed(play, players => {
    for i, shirt in shirts { players[i + 1].shirt = shirt }
  })
}

fn listed(posts: Posts, part: fn(Post) -> Text) -> Text {
  [posts.fixo, posts.left, posts.right, posts.pivot].map(part).join(" ")
}

fn attack_after(plays: List<Play>) -> Text { listed(built_from(plays).posts, it => "{it.attack}") }

fn defence_after(stands: [Str]) -> Text {
  passes = stands.map(zones => standing(build_up(:away, pass(:fixo, :left)), zones))
  listed(built_from(settled("left shoots") + passes).posts, it => "{it.defend}")
}

test "a role attacks from where it most often began an ordinary pattern that was played whole" {
  usual = standing(played("left shoots"), "c3 a5 e4 d6")
  odd = standing(played("left shoots"), "a1 a2 a3 a4")
  counter = [build_up(:away, tackle), standing(played("pivot shoots"), "a1 a2 a3 a4")]
  broken = Play { ..odd, kind: :broken_off }
  expect attack_after([usual, odd, usual, broken, broken] + counter + counter) == "c3 a5 e4 d6"
}

test "a runner or carrier counts where she set off, at the first step" {
  var play =
    standing(played(each("pivot runs to c7,left shoots", "pivot carries to c7")), "c3 a4 e4 c7")
  play.events.insert(0, event(gap_filled))
  expect attack_after([play]) == "c3 a4 e4 c5"
}

test "a pattern past the first 12 doesn't move a role's attacking zone" {
  scripts = List.filled_by(40, i => "left passes to right,left runs to {all_zones()[i]}")
  plays = scripts[..12].map(it => standing(played(it), "c3 a5 e4 d6"))
    + scripts[12..].map(it => standing(played(it), "a1 a2 a3 a4"))
  expect attack_after(plays) == "c3 a5 e4 d6"
}

test "roles choose in turn, and ties go to the first of a1, a2, … e8" {
  plays = ["c3 c3 b1 -", "c3 c3 a8 -", "c3 e5 c3 -"].map(it => standing(played("left shoots"), it))
  full_strength = build_up(:away, shot(:pivot, :wide))
  expect attack_after([full_strength] + plays) == "c3 e5 a8 a1"
  expect defence_after([]) == "a1 a2 a3 a4"
}

test "a role defends from the free zone nearest its average position" {
  expect defence_after(["c2 c2 d3 c5"]) == "c2 b2 d3 c5"
  expect defence_after(["c1 b2 e1 -", "c3 d2 e2 -"]) == "c2 b2 e1 a1"

  // The pivot's average is nearest b3 in a straight line, though she never stood there.
  expect defence_after(["e1 e2 e3 a1", "e1 e2 e3 a1", "e1 e2 e3 e8"]) == "e1 e2 e3 b3"
}

test "the starters began the latest match, and the deputies are paired by the most events" {
  spell = build_up(:away, foul)
  earlier = settled("left shoots").map(it => wearing(it, [9, 8, 7, 6]))
  latest = [spell]
    + List.filled(4, wearing(spell, [6, 3, 4, 5]))
    + List.filled(5, wearing(build_up(:home, foul), [2, 3, 6, 5]))

  posts = (build([film(earlier), film(latest)]) else panic("too little was seen")).posts
  expect listed(posts, it => "{it.starter}/{it.deputy}") == "2/9 3/8 4/6 5/7"
}

test "deputies who tie go by the order of roles, and then the lowest shirt" {
  spell = build_up(:away, foul)
  plays = settled("left shoots") + [wearing(spell, [2, 9, 4, 5]), wearing(spell, [2, 3, 4, 9])]
  expect listed(built_from(plays).posts, it => "{it.deputy}") == "6 9 7 8"
}

// The press

fn press(on: Cue) -> Action { :press(Press { on }) }

// The other team's fixo is on the scouted team's row 7, its left on row 6 and its pivot on row 4.
test "a trigger reaches as far as the ball was when such a press began" {
  built = built_from(
    settled("left shoots") + [
      build_up(:away, pass(:fixo, :pivot)),
      build_up(:away, press(:pass_to_pivot)),
      build_up(:away, pass(:left, :fixo)),
      build_up(:away, press(:back_pass)),
      build_up(:away, pass(:pivot, :left)),
      build_up(:away, press(:back_pass)),
      build_up(:home, pass(:left, :fixo)),
      build_up(:home, press(:pass_to_fixo)),
    ]
  )

  expect built.press
    == [Trigger { on: :back_pass, up_to_row: 7 }, Trigger { on: :pass_to_pivot, up_to_row: 4 }]
}

test "after a turnover, the ball is with whoever won it" {
  losses: List<(Action, Row)> = [
    (tackle, 7),
    (pass(:fixo, :left, :intercepted, 5), 4),
    (shot(:left, :blocked, 3), 6),
    (shot(:left, :saved), 8),
  ]

  for (loss, up_to_row) in losses {
    plays = [build_up(:home, loss), build_up(:away, gap_filled), build_up(:away, press(:turnover))]
    expect built_from(settled("left shoots") + plays).press
      == [Trigger { on: :turnover, up_to_row }]
  }
}

// Real matches

test "a stand-in is the analyst's, and a practice takes it as it's written" (
  earlier: u64,
  later: u64,
  theirs: u64,
) {
  set_time_limit(120s)
  films = [
    Film { end: :home, replay: engine.play(random_plan(earlier), random_plan(theirs), later) },
    Film { end: :away, replay: engine.play(random_plan(theirs), random_plan(later), earlier) },
  ]

  expect build(films) == analyst.stand_in(films)
  built = build(films) else return
  expect json.decode_strict<Plan>(json.encode(built)) == built
  expect not engine.play(house_plan(), built, theirs).plays.is_empty()
}

test "a stand-in never does what the real plan couldn't have" (ours: u64, theirs: u64) {
  set_time_limit(120s)
  real = random_plan(ours)
  replay = engine.play(random_plan(theirs), real, theirs)
  built = build([Film { end: :away, replay }]) else return

  for guess in built.patterns {
    expect real.patterns.any(it => it.steps == guess.steps and (guess.counter or not it.counter))
  }

  for guess in built.press {
    expect real.press.any(it => it.on == guess.on and it.up_to_row >= guess.up_to_row)
  }

  expect listed(built.posts, it => "{it.starter}") == listed(real.posts, it => "{it.starter}")
}
