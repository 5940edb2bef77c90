// The routes for trying a plan out. Nothing is saved, so nobody can scout a practice.
import error
import json { Json }
import server/http { Request, Response, SignedIn }
import server/verbs { Verbs }
import ./game/commentary { Club }
import ./game/engine
import ./game/plan { Plan }
import ./game/replay { Replay }
import ./game/series { Series }
import ./watching { ReplayPage, Wanted }

pub fn add_routes(edit router: http.Router<Text>) {
  // allow(mass-assignment): these plans are only played, and never stored.
  router.read("POST /practice/replay", show_replay)

  // allow(mass-assignment): the same.
  router.read("POST /practice/commentary", show_commentary)

  // allow(mass-assignment): the same.
  router.read("POST /practice/series", show_series)
}

// `plan` is at home. The opponent is the house, or the coach's own guess at a rival's plan.
data Practice is Json { plan: Plan, opponent: Plan? = none, seed: u64 = 0 }

fn Practice.play(self) -> Replay { engine.play(@plan, @opponent else plan.house_plan(), @seed) }

// These handlers' lists of ports leave out the store, so a practice can't show anyone's saved plan.
fn show_replay(
  _: SignedIn<Text>,
  request: Request,
  practice: Practice,
  wanted: Wanted,
) -> ReplayPage uses tasks {
  request.compute(() => watching.page(practice.play(), wanted))
}

fn show_commentary(_: SignedIn<Text>, request: Request, practice: Practice) -> Response uses tasks {
  (home, away) = (Club { name: "Reds", place: 0 }, Club { name: "Blues", place: 1 })
  http.text(200, request.compute(() => commentary.tell(practice.play(), home, away)))
}

// That many practices, with seeds counting up from `seed`.
data Practices is Json {
  plan: Plan,
  opponent: Plan? = none,
  seed: u64 = 0,
  matches: series.Length = 50,
}

fn show_series(_: SignedIn<Text>, request: Request, asked: Practices) -> Series uses tasks {
  seeds = error.check_field(
    "seed",
    series.seeds_from(asked.seed, asked.matches),
    "must leave a seed for each match, up to 18446744073709551615",
  )

  request.compute(() => series.play(asked.plan, asked.opponent else plan.house_plan(), seeds))
}
