// A coach's plan: who plays where, what they try with the ball, and when they press and rotate.
import json { Json }
import ./court { Row, Zone }
import ./pattern { Pattern, Role }

// Number 1 is the keeper.
pub type OutfieldShirt = Int where 2 <= it <= 9

// Two players share each role, and take turns as they tire.
pub data Post { starter: OutfieldShirt, deputy: OutfieldShirt, attack: Zone, defend: Zone }

pub data Posts { fixo: Post, left: Post, right: Post, pivot: Post }
  where uses_each_shirt_once([fixo, left, right, pivot]), "must use each shirt from 2 to 9 once",
    Set.of([fixo.attack, left.attack, right.attack, pivot.attack]).size == 4
      and Set.of([fixo.defend, left.defend, right.defend, pivot.defend]).size == 4,
    "must put the four players in four different zones"

fn uses_each_shirt_once(posts: [Post]) -> Bool {
  Set.of(posts.map(post => post.starter) + posts.map(post => post.deputy)).size == 8
}

// The keeper has no post, since she stays in her goal.
pub fn Posts.of_role(self, role: Role) -> Post? {
  match role {
    :keeper => none
    :fixo => @fixo
    :left => @left
    :right => @right
    :pivot => @pivot
  }
}

// What the other team does that sets off a press. The roles are theirs.
pub type Cue = turnover | back_pass | pass_to_fixo | pass_to_left | pass_to_right | pass_to_pivot

pub data Trigger {
  on: Cue,
  up_to_row: Row = 8,  // The ball has to be this near our goal, or nearer.
  cut: Role? = none,   // A second player closes the lane to this opponent.
}

pub type Tackling = careful | firm | hard
pub type Percent = Int where 0 <= it <= 100

pub type Patterns = List<Pattern>
  where it.size <= 12, "must be at most 12",
    it.any(pattern => not pattern.counter), "must include one that isn't a counter"

pub type Triggers = List<Trigger> where it.size <= 6, "must be at most 6"

pub data Plan {
  posts: Posts,
  patterns: Patterns,
  press: Triggers = [],
  tackling: Tackling = :firm,
  rotate_below: Percent = 60,  // of a player's energy
}

pub Plan is Json

// The plan that every team starts with, and that a team with no coach plays by.
pub fn house_plan() -> Plan {
  // allow(mass-assignment): the text is our own.
  json.decode<Plan>(house_plan_json) catch _ { panic("the house plan is valid") }
}

const house_plan_json: [u8] = embed "house_plan.json"

// The first of the plan's triggers that one of these cues sets off, with the ball in this zone.
pub fn Plan.trigger_for(self, cues: [Cue], ball: Zone) -> Trigger? {
  @press.first_where(trigger => cues.has(trigger.on) and ball.row <= trigger.up_to_row)
}

pub fn cues_of_pass(receiver: Role, is_backward: Bool) -> List<Cue> {
  var cues: List<Cue> = match receiver {
    :keeper => []
    :fixo => [:pass_to_fixo]
    :left => [:pass_to_left]
    :right => [:pass_to_right]
    :pivot => [:pass_to_pivot]
  }

  if is_backward { cues.push(:back_pass) }
  cues
}
