// The route for trying a plan out. Nothing is saved, so nobody can scout a practice.
import json { Json }
import server/http { Request, SignedIn }
import server/verbs { Verbs }
import ./game/engine
import ./game/plan { Plan }
import ./game/replay { Replay }
import ./watching { ReplayPage, Wanted }

pub fn add_routes(edit router: http.Router<Text>) {
  // allow(mass-assignment): these plans are only played, and never stored.
  router.read("POST /practice/replay", show_replay)
}

// `plan` is at home. The opponent is the house, or the coach's own guess at a rival's plan.
data Practice is Json { plan: Plan, opponent: Plan? = none, seed: u64 = 0 }

fn Practice.play(self) -> Replay { engine.play(@plan, @opponent else plan.house_plan(), @seed) }

// Its list of ports leaves out the store, so a practice can't show anyone's saved plan.
fn show_replay(
  _: SignedIn<Text>,
  request: Request,
  practice: Practice,
  wanted: Wanted,
) -> ReplayPage uses tasks {
  request.compute(() => watching.page(practice.play(), wanted))
}
