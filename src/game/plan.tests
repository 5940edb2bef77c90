import random
import ./court { all_zones, zone }
import ./pattern { Label, Step, Steps, Weight, steps }

fn house_plan_with(old_text: Str, new_text: Str) -> Plan {
  json.decode_strict<Plan>(json.encode(house_plan()).replace(old_text, new_text))
}

expect json.decode_strict<Plan>(json.encode(house_plan())) == house_plan()

test "a plan that can't be played is refused, and the error says where" {
  expect house_plan_with(`"deputy":6`, `"deputy":2`) fails json.Error { path: "posts", .. }
  expect house_plan_with(`"deputy":6`, `"deputy":1`) fails json.Error {
    path: "posts.fixo.deputy",
    ..,
  }

  expect house_plan_with(`"attack":"a4"`, `"attack":"e4"`) fails json.Error { path: "posts", .. }
  expect house_plan_with(`"defend":"b3"`, `"defend":"d3"`) fails json.Error { path: "posts", .. }
  expect house_plan_with(`"counter":false`, `"counter":true`) fails json.Error {
    path: "patterns",
    ..,
  }

  expect house_plan_with("right shoots", "left shoots") fails json.Error {
    path: "patterns[2].steps",
    ..,
  }
}

test "a plan has up to 12 patterns and 6 triggers" {
  (written, trigger) = (house_plan().patterns[0], Trigger { on: :turnover })
  expect Patterns.of(List.filled(12, written)) is not none
  expect Patterns.of(List.filled(13, written)) is none
  expect Triggers.of(List.filled(6, trigger)) is not none
  expect Triggers.of(List.filled(7, trigger)) is none
}

test "the first trigger that fits the cue and the row is the one that fires" {
  deep = Trigger { on: :pass_to_left, up_to_row: 3, cut: :pivot }
  anywhere = Trigger { on: :back_pass }
  plan = Plan { ..house_plan(), press: [deep, anywhere] }
  expect plan.trigger_for([:back_pass, :pass_to_left], zone("a3")) == deep
  expect plan.trigger_for([:back_pass, :pass_to_left], zone("a4")) == anywhere
  expect plan.trigger_for([:pass_to_left], zone("a4")) is none
}

// The house plan, but with just this pattern.
pub fn playing_only(script: Str) -> Plan {
  Plan { ..house_plan(), patterns: [Pattern { steps: Steps(steps(script)) }] }
}

// Any plan that a coach could send, for the tests of other modules.
pub fn random_plan(seed: u64) -> Plan {
  var dice = random.new(seed), shirts: List<OutfieldShirt> = [2, 3, 4, 5, 6, 7, 8, 9]
  dice.shuffle(edit shirts)
  attack = dice.sample(all_zones(), 4)
  defend = dice.sample(all_zones(), 4)
  posts = List.filled_by(4, i => {
    Post { starter: shirts[i], deputy: shirts[i + 4], attack: attack[i], defend: defend[i] }
  })

  var patterns: List<Pattern> = [Pattern { steps: random_steps(edit dice) }]
  for _ in 0..dice.below(12) {
    (weight, counter) = (Weight(dice.between(1, 10)), dice.chance(0.3))
    patterns.push(Pattern { weight, counter, steps: random_steps(edit dice) })
  }

  var press = List<Trigger>()
  for _ in 0..dice.below(7) {
    (on, up_to_row) = (Cue.all[dice.below(6)], Row(dice.between(1, 8)))
    press.push(Trigger { on, up_to_row, cut: Role.all.get(dice.below(7)) })
  }

  (tackling, rotate_below) = (Tackling.all[dice.below(3)], Percent(dice.below(101)))
  names: List<Label> = ["", "", "Lay-off", "Break", "پرواز", "Wing"]
  for edit written in patterns { written.name = names[dice.below(6)] }

  Plan {
    posts: Posts { fixo: posts[0], left: posts[1], right: posts[2], pivot: posts[3] },
    patterns: Patterns(patterns),
    press: Triggers(press),
    tackling,
    rotate_below,
  }
}

fn random_steps(edit dice: random.Rng) -> Steps {
  var holder = pattern.outfield[dice.below(4)], drawn = List<Step>()
  for _ in 0..dice.below(8) {
    other = pattern.outfield.filter(role => role != holder)[dice.below(3)]
    to = all_zones()[dice.below(40)]
    choices: [Step; 3] = [:pass(holder, other), :run(other, to), :carry(holder, to)]
    drawn.push(choices[dice.below(3)])
    if drawn.last() is some(:pass(_, _)) { holder = other }
  }

  drawn.push(
    if dice.chance(0.7) { :shoot(holder) } else { :carry(holder, all_zones()[dice.below(40)]) }
  )
  Steps(drawn)
}
