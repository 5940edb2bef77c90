// The short passing and running patterns that coaches write.
import json { Json }
import ./court { Zone }

// The fixo plays at the back, left and right on the wings, and the pivot up front.
pub type Role = keeper | fixo | left | right | pivot

pub const outfield: List<Role> = [:fixo, :left, :right, :pivot]

pub type Step = pass(Role, Role) | run(Role, Zone) | carry(Role, Zone) | shoot(Role)

pub Step is Shown, FromText {
  misfit =
    "must be like 'fixo passes to left', 'pivot runs to c7', 'left carries to a6' or 'left shoots'"

  fn text(self) -> Text {
    match self {
      :pass(passer, receiver) => "{passer.name} passes to {receiver.name}"
      :run(runner, zone) => "{runner.name} runs to {zone}"
      :carry(carrier, zone) => "{carrier.name} carries to {zone}"
      :shoot(shooter) => "{shooter.name} shoots"
    }
  }

  fn read(text: Str) -> Step? {
    words = text.words().list()
    actor = try Role.from_name(try words.first())
    match words[1..] {
      ["passes", "to", receiver] => :pass(actor, try Role.from_name(receiver))
      ["runs", "to", zone] => :run(actor, try Zone.read(zone))
      ["carries", "to", zone] => :carry(actor, try Zone.read(zone))
      ["shoots"] => :shoot(actor)
      else => none
    }
  }
}

pub fn Step.involves(self, role: Role) -> Bool {
  match self {
    :pass(passer, receiver) => role == passer or role == receiver
    :run(actor, _) | :carry(actor, _) | :shoot(actor) => role == actor
  }
}

// Who needs to have the ball for this step.
fn Step.ball_player(self) -> Role? {
  match self {
    :pass(actor, _) | :carry(actor, _) | :shoot(actor) => actor
    :run(_, _) => none
  }
}

// Who has the ball as these steps begin.
fn first_on_ball(steps: [Step]) -> Role? { steps.filter_map(step => step.ball_player()).first() }

// Whether the ball is always with the player who needs it, and nothing follows a shot.
fn follows_the_ball(steps: [Step]) -> Bool {
  claim if result {
    first_on_ball(steps) is some(first) and is_playable(steps, first)
  }

  var holder = first_on_ball(steps) else return false
  spec first = holder
  for index, step in steps {
    invariant holder == holder_after(steps[..index], first)

    is_possible = match step {
      :pass(passer, receiver) => passer == holder and receiver != holder
      :run(runner, _) => runner != holder
      :carry(carrier, _) => carrier == holder
      :shoot(shooter) => shooter == holder and index == steps.size - 1
    }

    if not is_possible { return false }
    if step is :pass(_, receiver) { holder = receiver }
  }

  true
}

// Each step that needs the ball names whoever has it by then.
pub spec fn is_playable(steps: [Step], first: Role) -> Bool {
  every i in 0..steps.size { steps[i].suits(holder_after(steps[..i], first)) }
}

pub spec fn Step.suits(self, holder: Role) -> Bool {
  match self {
    :pass(actor, _) | :carry(actor, _) | :shoot(actor) => actor == holder
    :run(_, _) => true
  }
}

pub spec fn holder_after(steps: [Step], first: Role) -> Role {
  last = steps.last() else return first
  if last is :pass(_, receiver) { receiver } else { holder_after(steps[..steps.size - 1], first) }
}

pub type Steps = List<Step>
  where 1 <= it.size <= 8, "must be 1 to 8 steps",
    not it.any(step => step.involves(:keeper)), "are for fixo, left, right and pivot",
    follows_the_ball(it),
    "must follow the ball: only its holder passes, carries or shoots, only the others run, and a shot comes last"

pub type Label = Text where it.size <= 120
pub type Weight = Int where 1 <= it <= 10

pub data Pattern {
  name: Label = "",
  weight: Weight = 1,     // how often it's chosen, against the plan's other patterns
  counter: Bool = false,  // It's played straight after winning the ball, and only then.
  steps: Steps,
}

pub Pattern is Json

pub fn Pattern.starter(self) -> Role {
  claim is_playable(@steps, result)

  first_on_ball(@steps) else panic("a pattern's steps follow the ball")
}
