// The routes for writing a plan, and trying it out in private.
import server/http { Request, Response, SignedIn }
import server/private_rows { Private }
import server/verbs { Verbs }
import ./access
import ./game/engine
import ./game/plan { Plan }
import ./game/replay { Replay }
import ./state { database }
import ./watching { ReplayPage, Wanted }

pub fn add_routes(edit router: http.Router<Text>) {
  router.read("GET /leagues/:id/plan", show)

  // allow(mass-assignment): a coach sets every field of her plan.
  router.write("PUT /leagues/:id/plan", save)
  router.read("GET /leagues/:id/practice", practice)
}

fn show(caller: SignedIn<Text>, request: Request, id: Str) -> Plan {
  database.read(request, state => access.own_plan(state, caller, id))
}

fn save(caller: SignedIn<Text>, request: Request, id: Str, new: Plan) -> Response {
  database.write(request, caller, (state, tx) => {
    access.seat(state, tx.user_id, id).league.require_between_rounds(tx.now)
    state.plans.put((tx.user_id, id), Private(tx.user_id, new))
    http.empty(204)
  })
}

data Dice is http.Query { seed: u64 = 0 }

// The coach's team is at home to the house plan. Nothing is saved, so nobody can scout it.
fn play_practice(caller: SignedIn<Text>, request: Request, id: Str, dice: Dice) -> Replay {
  database.read(request, state => {
    engine.play(access.own_plan(state, caller, id), plan.house_plan(), dice.seed)
  })
}

fn practice(
  caller: SignedIn<Text>,
  request: Request,
  id: Str,
  dice: Dice,
  wanted: Wanted,
) -> ReplayPage {
  watching.page(play_practice(caller, request, id, dice), wanted)
}
