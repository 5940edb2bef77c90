// One team during a match, and the decisions that its plan makes from the bench.
import random
import ./court { Zone }
import ./pattern { Pattern, Role }
import ./plan { Plan }
import ./replay { End, Substitution }
import ./squad { MatchTime, Shirt, Squad }

// Where a player comes on to fill a gap.
const bench_zone = Zone { file: 1, row: 3 }

// A deputy has to be this many points of energy fresher to be worth bringing on.
const fresher_by = 10

pub data Team { end: End, plan: Plan, squad: Squad, fouls: Int = 0 }

pub fn Team.new(end: End, take plan: Plan) -> Team {
  squad = Squad.new(plan.posts)
  Team { end, plan, squad }
}

pub fn Team.roles_on_court(self) -> List<Role> {
  pattern.outfield.filter(role => @squad.in_role(role) is not none)
}

// Draws by weight from the patterns that have all their players on court.
pub fn Team.choose_pattern(self, counter: Bool, edit dice: random.Rng) -> Pattern? {
  claim if result is some(chosen) { @plan.patterns.has(chosen) and chosen.counter == counter }

  missing = pattern.outfield.filter(role => @squad.in_role(role) is none)
  playable = @plan.patterns.filter(candidate => {
    candidate.counter == counter
      and not candidate.steps.any(step => missing.any(role => step.involves(role)))
  })

  playable[try dice.weighted(playable.map(candidate => F64(candidate.weight)))]
}

// Replaces the player in this role, if she's as tired as the plan says and her partner is fresher.
pub fn Team.rotate(edit self, role: Role, now: MatchTime) -> Substitution? {
  (off, _) = try @squad.in_role(role)
  on = try @freshest_on_bench(@shirts_for(role))
  energy = @squad.player(off).energy_percent()
  if energy >= @plan.rotate_below or @squad.player(on).energy_percent() < energy + fresher_by {
    return none
  }

  @squad.substitute(off, on, now)
  Substitution { team: @end, off, on }
}

// Brings someone on in a role whose penalty is over.
pub fn Team.fill_gap(edit self, now: MatchTime) -> Substitution? {
  role = try pattern.outfield.first_where(role => @squad.is_open(role))
  on = try (@freshest_on_bench(@shirts_for(role)) else @freshest_on_bench([2, 3, 4, 5, 6, 7, 8, 9]))
  if not @squad.enter(on, role, bench_zone, now) { panic("a team with an open role has room") }
  Substitution { team: @end, off: none, on }
}

fn Team.shirts_for(self, role: Role) -> List<Shirt> {
  post = @plan.posts.of_role(role) else return []
  [post.starter, post.deputy]
}

fn Team.freshest_on_bench(self, shirts: [Shirt]) -> Shirt? {
  benched = shirts.filter(shirt => @squad.player(shirt).place is :bench)
  benched.max_by(shirt => @squad.player(shirt).energy)
}

// Everyone goes to her defending zone for a kick-off, or as near as she can in her own half.
pub fn Team.line_up(edit self) {
  for role in @roles_on_court() {
    (shirt, _) = @squad.in_role(role) else panic("she's on court")
    post = @plan.posts.of_role(role) else panic("an outfield role has a post")
    @squad.walk(shirt, Zone { file: post.defend.file, row: min(post.defend.row, 4) })
  }
}
