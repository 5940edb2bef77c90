// Nobody learns anything of a rival's plan, or of a league that she isn't in.
import server/scenarios { anonymous, wait }
import server/two_worlds
import ../game/plan { playing_only }
import ../main { with_server }
import ./helpers {
  Practice, found_league, join_league, one_two, path_of, practise, save_plan, sign_up, start_derby,
  start_season,
}

// two_worlds can't try these routes, since varying a whole plan is too much for it.
test "a practice needs an account, and is the same whoever asks and whatever is saved"
    with scenarios {
  route = each("replay", "commentary", "series")
  with_server(() => {
    (ann, bo, path) = start_derby()
    body = Practice { plan: playing_only("left shoots") }
    before = practise(bo, route, body)
    expect before.status() == 200 and practise(anonymous(), route, body).status() == 401

    expect save_plan(ann, path, playing_only(one_two)).status() == 204
    wait(2m)
    for coach in [ann, bo, sign_up("cy")] {
      expect practise(coach, route, body).body == before.body
    }
  })
}

// This runs in two worlds, and Ann writes her plan in only one. Then a rival and a guest try every
// route, and the test fails if they're sent anything different.
test "a rival can't tell anything about a plan that hasn't been played" with scenarios {
  set_time_limit(5m)
  two_worlds.run(with_server, worlds => {
    (ann, bo) = (sign_up("ann"), sign_up("bo"))
    league = found_league(ann)
    _ = join_league(bo, league, "Homa")
    _ = worlds.secretly(
      owner: ann,
      outsiders: [bo, anonymous()],
      () => save_plan(ann, path_of(league), playing_only(one_two)),
    )
  })
}

// Ann has a league in only one world. Bo has his own in both, so he may call every route.
// Each outsider has a test of her own, since one test can't hold the replies to both.
fn hide_league_from(is_guest: Bool) {
  two_worlds.run(with_server, worlds => {
    (ann, bo, cy) = (sign_up("ann"), sign_up("bo"), sign_up("cy"))
    _ = start_season(bo, path_of(found_league(bo)))
    wait(2m)
    outsider = if is_guest { anonymous() } else { bo }
    hidden = worlds.secretly(owner: ann, outsiders: [outsider], () => {
      league = found_league(ann)
      _ = join_league(cy, league, "bo's team")
      _ = start_season(ann, path_of(league))
      wait(2m)
      league
    })

    _ = save_plan(bo, path_of(hidden), playing_only(one_two))
  })
}

test "an outsider can't tell that a league was founded, joined or played" with scenarios {
  set_time_limit(5m)
  hide_league_from(is_guest: false)
}

test "a guest can't tell that a league was founded, joined or played" with scenarios {
  set_time_limit(5m)
  hide_league_from(is_guest: true)
}
