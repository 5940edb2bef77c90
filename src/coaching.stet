// The routes for reading and writing a coach's own plan.
import server/http { Request, Response, SignedIn }
import server/private_rows { Private }
import server/verbs { Verbs }
import ./access
import ./game/plan { Plan }
import ./state { database }

pub fn add_routes(edit router: http.Router<Text>) {
  router.read("GET /leagues/:id/plan", show)

  // allow(mass-assignment): a coach sets every field of her plan.
  router.write("PUT /leagues/:id/plan", save)
}

fn show(caller: SignedIn<Text>, request: Request, id: Str) -> Plan {
  database.read(request, state => access.own_plan(state, caller, id))
}

fn save(caller: SignedIn<Text>, request: Request, id: Str, new: Plan) -> Response {
  database.write(request, caller, (state, tx) => {
    access.seat(state, tx.user_id, id).league.require_between_rounds(tx.now)
    state.plans.put((tx.user_id, id), Private(tx.user_id, new))
    http.empty(204)
  })
}
