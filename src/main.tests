// These tests run the real server on a simulated network, disk and clock.
import json
import tasks
import server/access_test { Customer }
import server/request_search
import server/scenarios { anonymous, day, kill, start, wait }
import server/two_worlds
import ./game/pattern { Pattern, Steps, steps }
import ./game/plan { Plan, playing_only, random_plan }
import ./game/referee
import ./game/scouting { Film }
import ./league { Name }
import ./scenes/helpers {
  Counts, Practice, fast_break, found_league, found_named, join_league, log_in, matches_played,
  one_two, path_of, plan_in, practise, replay_of, save_old_data, save_plan, secret, sign_up,
  simorghs_plan, start_derby, start_season, start_simorgh, team_path, wing_run,
}

pub fn with_server(scenario: fn()) { scenarios.run(main, scenario) }

// The escapes are the Arabic yeh, the tatweel, the Arabic kaf and the Arabic five.
test "a name that passes for a rival's, or for the house's, is taken" with scenarios {
  with_server(() => {
    league = found_named(sign_up("ann"), "Winter break", "سیمرغ")
    for i, name in ["کاوه", "شیر زنان", "تیم ۵"] {
      expect join_league(sign_up("coach{i}"), league, name).status() == 201
    }

    wait(1h)  // Sign-ups from one address are paced.
    bo = sign_up("bo")
    look_alikes = ["س\u{64a}مرغ", "سی\u{640}مرغ", "\u{643}اوه", "شیرزنان", "تیم \u{665}"]
    refusals = look_alikes.map(name => join_league(bo, league, name))
      + ["HouseFive", "House Five\u{200c}"].map(team => found_named(bo, "Spring", team))

    for refused in refusals {
      expect refused.status() == 409 and refused.text_at("error") == "name_taken"
    }

    expect join_league(bo, league, "تیم ۶").status() == 201
  })
}

test "when two coaches want names that read the same, only one gets hers" with scenarios {
  with_server(() => {
    league = found_league(sign_up("ann"))
    (coaches, names) = ([sign_up("bo"), sign_up("cy")], ["سیمرغ", "س\u{64a}مرغ"])
    statuses = simulate(only: [], () => {
      tasks.map_index(2, i => join_league(coaches[i], league, names[i]).status())
    })

    expect statuses.has(201) and statuses.has(409)
  })
}

test "a new name needs a letter or a digit that can be seen" with scenarios {
  with_server(() => {
    (ann, bo) = (sign_up("ann"), sign_up("bo"))
    league = found_league(bo)
    for blank in ["\u{200c}", "\u{200b}", "\u{3164}", "\u{2800}", "\u{640}", "⚽"] {
      refusals = [
        (found_named(ann, "Winter break", blank), "team"),
        (found_named(ann, blank, "Simorgh"), "name"),
        (join_league(ann, league, blank), "name"),
      ]

      for (refused, field) in refusals {
        expect refused.status() == 400 and refused.text_at("field") == field
      }
    }

    expect ann.get("/leagues").int_at("leagues.size") == 0
    expect found_named(ann, "Winter break", "⚽ 5").status() == 201
  })
}

test "a name is kept and shown as it was typed" with scenarios {
  name = each("شیر\u{200c}زنان", " \u{643}\u{640}اوه \u{665} FC")
  with_server(() => {
    ann = sign_up("ann")
    league = found_named(ann, name, "Homa")
    expect join_league(sign_up("bo"), league, name).status() == 201
    shown = ann.get(path_of(league))
    expect shown.text_at("name") == name and shown.text_at("teams.1.name") == name
  })
}

// The escapes are the left-to-right, right-to-left and Arabic letter marks.
test "a pasted name keeps its direction mark, which makes it no different" with scenarios {
  with_server(() => {
    (ann, bo) = (sign_up("ann"), sign_up("bo"))
    league = found_named(ann, "زمستان\u{200e}", "هما\u{200f}")
    expect league.status() == 201
    kill()
    start([])
    for shown in [league, ann.get(path_of(league))] {
      expect shown.text_at("name") == "زمستان\u{200e}"
      expect shown.text_at("teams.0.name") == "هما\u{200f}"
    }

    for name in ["هما", "\u{61c}هما"] {
      refused = join_league(bo, league, name)
      expect refused.status() == 409 and refused.text_at("error") == "name_taken"
    }

    expect join_league(bo, league, "کاوه\u{61c}").status() == 201
  })
}

test "a direction mark counts among the 60 characters, and isn't a letter" with scenarios {
  with_server(() => {
    ann = sign_up("ann")
    for team in ["\u{200f}", "ه".repeat(60) + "\u{200f}", "Ho\nma"] {
      refused = found_named(ann, "Winter break", team)
      expect refused.status() == 400 and refused.text_at("field") == "team"
    }

    expect found_named(ann, "Winter break", "ه".repeat(59) + "\u{200f}").status() == 201
    taken = found_named(ann, "Winter break", "House Five\u{200f}")
    expect taken.status() == 409 and taken.text_at("error") == "name_taken"
  })
}

test "a name with a direction control is refused, and the reply says why" with scenarios {
  with_server(() => {
    (ann, bo) = (sign_up("ann"), sign_up("bo"))
    league = found_named(ann, "Winter break", "Homa")
    refusals = [
      join_league(bo, league, "\u{202e}amoH"),
      found_named(bo, "\u{2067}زمستان\u{2069}", "Simorgh"),
    ]

    for refused in refusals {
      expect refused.status() == 400 and refused.text_at("field") == "name"
      expect refused.text_at("message").contains("direction")
    }

    expect ann.get(path_of(league)).int_at("teams.size") == 1
    expect bo.get("/leagues").int_at("leagues.size") == 0
  })
}

test "names that are already saved stay, and their league goes on working" with scenarios {
  names: List<Name> = ["سیمرغ", "س\u{64a}مرغ", "\u{200c}"]
  with_server(() => {
    ann = sign_up("ann")
    league = found_league(ann)
    path = path_of(league)
    for name in ["bo", "cy"] {
      expect join_league(sign_up(name), league, name).status() == 201
    }

    save_old_data(league.text_at("id"), :names("\u{200b}", names))

    expect join_league(sign_up("di"), league, "Homa").status() == 201
    expect start_season(ann, path).status() == 201
    wait(2m)
    expect matches_played(ann, path) == 2

    shown = ann.get(path)
    expect shown.text_at("name") == "\u{200b}"
    for i, name in names { expect shown.text_at("teams.{i}.name") == name }
  })
}

// two_worlds can't try these routes, since varying a whole plan is too much for it.
test "a practice needs an account, and is the same whoever asks and whatever is saved"
    with scenarios {
  route = each("replay", "commentary", "series")
  with_server(() => {
    (ann, bo, path) = start_derby()
    body = Practice { plan: playing_only("left shoots") }
    before = practise(bo, route, body)
    expect before.status() == 200 and practise(anonymous(), route, body).status() == 401

    expect save_plan(ann, path, playing_only(one_two)).status() == 204
    wait(2m)
    for coach in [ann, bo, sign_up("cy")] {
      expect practise(coach, route, body).body == before.body
    }
  })
}

// This runs in two worlds, and Ann writes her plan in only one. Then a rival and a guest try every
// route, and the test fails if they're sent anything different.
test "a rival can't tell anything about a plan that hasn't been played" with scenarios {
  set_time_limit(5m)
  two_worlds.run(with_server, worlds => {
    (ann, bo) = (sign_up("ann"), sign_up("bo"))
    league = found_league(ann)
    _ = join_league(bo, league, "Homa")
    _ = worlds.secretly(
      owner: ann,
      outsiders: [bo, anonymous()],
      () => save_plan(ann, path_of(league), playing_only(one_two)),
    )
  })
}

// Ann has a league in only one world. Bo has his own in both, so he may call every route.
// Each outsider has a test of her own, since one test can't hold the replies to both.
fn hide_league_from(is_guest: Bool) {
  two_worlds.run(with_server, worlds => {
    (ann, bo, cy) = (sign_up("ann"), sign_up("bo"), sign_up("cy"))
    _ = start_season(bo, path_of(found_league(bo)))
    wait(2m)
    outsider = if is_guest { anonymous() } else { bo }
    hidden = worlds.secretly(owner: ann, outsiders: [outsider], () => {
      league = found_league(ann)
      _ = join_league(cy, league, "bo's team")
      _ = start_season(ann, path_of(league))
      wait(2m)
      league
    })

    _ = save_plan(bo, path_of(hidden), playing_only(one_two))
  })
}

test "an outsider can't tell that a league was founded, joined or played" with scenarios {
  set_time_limit(5m)
  hide_league_from(is_guest: false)
}

test "a guest can't tell that a league was founded, joined or played" with scenarios {
  set_time_limit(5m)
  hide_league_from(is_guest: true)
}

test "a rival scouts what was played, and never what was only planned" with scenarios {
  with_server(() => {
    (ann, bo, path) = start_derby()
    scouting = "{team_path(ann, path)}/scouting"
    expect save_plan(ann, path, playing_only(one_two)).status() == 204
    expect bo.get(scouting).int_at("patterns.size") == 0

    wait(2m)
    expect save_plan(ann, path, playing_only("left carries to b6,left shoots")).status() == 204
    report = bo.get(scouting)
    times =
      replay_of(bo, path, 1).plays.count(play => play.attacking == :home and play.kind == :pattern)
    expect report.int_at("patterns.size") == 1 and report.int_at("patterns.0.times") == times
    expect report.json_at("patterns.0.steps") == json.encode(steps(one_two))
    expect not report.contains("left carries")

    // Ann is away in the second match.
    wait(day * 7)
    expect bo.get(scouting).int_at("patterns.size") == 2
    latest = bo.get("{scouting}?last=1")
    expect latest.json_at("matches") == "[2]" and latest.int_at("patterns.size") == 1
    expect latest.text_at("patterns.0.steps.0") == "left carries to b6"
    expect bo.get("{path}/teams/nobody/scouting").status() == 404
    expect sign_up("cy").get(scouting).status() == 404
  })
}

test "each team plays by its own coach's plan for that league, and is scouted from its own end"
    with scenarios {
  with_server(() => {
    (ann, bo, path) = start_derby()
    (hers, theirs) = (random_plan(1), random_plan(2))
    expect save_plan(ann, path, hers).status() == 204
    expect save_plan(bo, path, theirs).status() == 204

    // Ann's other league plays at the same time, and none of it may get into this one.
    other = path_of(found_league(ann))
    expect save_plan(ann, other, playing_only(one_two)).status() == 204
    expect start_season(ann, other).status() == 201

    wait(day * 8)
    (first, second) = (replay_of(bo, path, 1), replay_of(bo, path, 2))
    referee.audit(first, hers, theirs)
    referee.audit(second, theirs, hers)

    films = [Film { end: :home, replay: first }, Film { end: :away, replay: second }]
    report = bo.get("{team_path(ann, path)}/scouting")
    expect report.text_at("team") == "ann's team" and report.json_at("matches") == "[1,2]"
    expect json.decode<Counts>(report.body) == Counts {
      patterns: scouting.habits(films, :pattern),
      broken_off: scouting.habits(films, :broken_off),
      lanes: scouting.lanes(films),
      presses: scouting.presses(films),
    }

    listed = bo.get("{path}/matches")
    expect listed.int_at("matches.size") == 2
    for index, played in [first, second] {
      expect listed.int_at("matches.{index}.home.goals") == played.goals(:home)
      expect listed.int_at("matches.{index}.away.goals") == played.goals(:away)
    }

    table = bo.get("{path}/table")
    place = if table.text_at("teams.0.name") == "ann's team" { 0 } else { 1 }
    expect table.int_at("teams.{place}.goals_for") == first.goals(:home) + second.goals(:away)
    expect table.int_at("teams.{place}.goals_against") == first.goals(:away) + second.goals(:home)
  })
}

test "a stand-in needs a match, and is refused as scouting is" with scenarios {
  with_server(() => {
    (ann, path, stand_in) = start_simorgh()
    unseen = ann.get(stand_in)
    expect unseen.status() == 409 and unseen.text_at("error") == "too_little_seen"
    expect anonymous().get(stand_in).status() == 401
    expect sign_up("cy").get(stand_in).status() == 404
    expect ann.get("{path}/teams/nobody/stand-in").status() == 404
    refused = ann.get("{stand_in}?last=0")
    expect refused.status() == 400 and refused.text_at("field") == "last"
  })
}

test "a stand-in has what the team did on court" with scenarios {
  with_server(() => {
    (ann, path, stand_in) = start_simorgh()
    wait(2m)
    reply = ann.get(stand_in)
    expect reply.text_at("team") == "Simorgh" and reply.json_at("matches") == "[1]"

    built = plan_in(reply)
    expect built.patterns.sorted_by(it => it.counter) == [
      Pattern { name: "", weight: 10, steps: Steps(steps(secret)) },
      Pattern { name: "", weight: 10, counter: true, steps: Steps(steps(fast_break)) },
    ]

    report = json.decode<Counts>(ann.get("{team_path(ann, path)}/scouting").body)
    expect built.patterns.map(it => copy it.steps[..]) == report.patterns.map(it => it.steps)

    posts = [built.posts.fixo, built.posts.left, built.posts.right, built.posts.pivot]
    expect posts.map(it => "{it.attack}") == ["c3", "a5", "e4", "d6"]
    expect posts.map(it => (it.starter, it.deputy)) == [(2, 6), (3, 7), (4, 8), (9, 5)]
    expect reply.json_at("plan.press") == `[{"on":"pass_to_left","up_to_row":5}]`
    expect built.tackling == :firm and built.rotate_below == 60

    // A practice takes it, just as it was returned.
    expect json.encode(built) == reply.json_at("plan")
    body = Practice { plan: playing_only(one_two), opponent: built }
    for route in ["replay", "series"] { expect practise(ann, route, body).status() == 200 }
  })
}

test "a new plan changes a stand-in only once it has been played" with scenarios {
  with_server(() => {
    (ann, path, stand_in) = start_simorgh()
    wait(2m)
    before = ann.get(stand_in)
    solo = Steps(steps(wing_run))
    new = Plan { ..simorghs_plan(), patterns: [Pattern { steps: solo }], press: [] }
    expect save_plan(ann, path, new).status() == 204
    expect before.status() == 200 and ann.get(stand_in).body == before.body
    kill()
    start([])
    expect ann.get(stand_in).body == before.body

    wait(day * 7)
    both = plan_in(ann.get(stand_in))
    expect both.patterns.size == 3 and both.press == plan_in(before).press
    for (script, counter) in [(secret, false), (fast_break, true)] {
      expect both.patterns.any(it => it.steps == steps(script) and it.counter == counter)
    }

    expect both.patterns.any(it => it.steps == solo and not it.counter)

    latest = ann.get("{stand_in}?last=1")
    expect latest.json_at("matches") == "[2]" and latest.json_at("plan.press") == "[]"
    expect plan_in(latest).patterns == [Pattern { weight: 10, steps: solo }]
  })
}

// A coach with one league that's still open, and one that has played a match against the house.
fn set_up_customer(name: Str) -> Customer {
  (coach, spare, friend) = (sign_up(name), log_in(name), sign_up("{name}-friend"))
  path = path_of(found_league(coach))
  _ = save_plan(coach, path, playing_only(one_two))
  _ = start_season(coach, path)
  wait(2m)
  _ = coach.get("{path}/matches/1/replay?limit=1")
  _ = coach.get("{team_path(coach, path)}/stand-in")

  _ = join_league(friend, found_league(coach), "{name}'s friends")
  Customer { people: [coach, friend], leavers: [(spare, spare.new_request("POST", "/logout", ""))] }
}

// This finds every route by itself, and fails if one league's coaches can see or change another's.
test "each route keeps leagues apart" with scenarios {
  set_time_limit(10m)
  access_test.run(with_server, set_up_customer, [
    :shared_input("POST /teams", "invitation"),
    :untested("/practice/*"),  // These can't reach the store.
  ])
}

// This sends generated requests, and fails if one breaks a rule in state.stet, panics or gets
// a 500.
test "no sequence of requests breaks a rule" (seed: request_search.Seed) with scenarios {
  set_time_limit(10m)
  request_search.run(with_server, seed, set_up_customer)
}
