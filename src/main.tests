// These tests run the real server on a simulated network, disk and clock.
import tasks
import server/access_test { Customer }
import server/request_search
import server/scenarios { kill, start, wait }
import ./game/plan { playing_only }
import ./league { Name }
import ./scenes/helpers {
  found_league, found_named, join_league, log_in, matches_played, one_two, path_of, save_old_data,
  save_plan, sign_up, start_season, team_path,
}

pub fn with_server(scenario: fn()) { scenarios.run(main, scenario) }

// The escapes are the Arabic yeh, the tatweel, the Arabic kaf and the Arabic five.
test "a name that passes for a rival's, or for the house's, is taken" with scenarios {
  with_server(() => {
    league = found_named(sign_up("ann"), "Winter break", "سیمرغ")
    for i, name in ["کاوه", "شیر زنان", "تیم ۵"] {
      expect join_league(sign_up("coach{i}"), league, name).status() == 201
    }

    wait(1h)  // Sign-ups from one address are paced.
    bo = sign_up("bo")
    look_alikes = ["س\u{64a}مرغ", "سی\u{640}مرغ", "\u{643}اوه", "شیرزنان", "تیم \u{665}"]
    refusals = look_alikes.map(name => join_league(bo, league, name))
      + ["HouseFive", "House Five\u{200c}"].map(team => found_named(bo, "Spring", team))

    for refused in refusals {
      expect refused.status() == 409 and refused.text_at("error") == "name_taken"
    }

    expect join_league(bo, league, "تیم ۶").status() == 201
  })
}

test "when two coaches want names that read the same, only one gets hers" with scenarios {
  with_server(() => {
    league = found_league(sign_up("ann"))
    (coaches, names) = ([sign_up("bo"), sign_up("cy")], ["سیمرغ", "س\u{64a}مرغ"])
    statuses = simulate(only: [], () => {
      tasks.map_index(2, i => join_league(coaches[i], league, names[i]).status())
    })

    expect statuses.has(201) and statuses.has(409)
  })
}

test "a new name needs a letter or a digit that can be seen" with scenarios {
  with_server(() => {
    (ann, bo) = (sign_up("ann"), sign_up("bo"))
    league = found_league(bo)
    for blank in ["\u{200c}", "\u{200b}", "\u{3164}", "\u{2800}", "\u{640}", "⚽"] {
      refusals = [
        (found_named(ann, "Winter break", blank), "team"),
        (found_named(ann, blank, "Simorgh"), "name"),
        (join_league(ann, league, blank), "name"),
      ]

      for (refused, field) in refusals {
        expect refused.status() == 400 and refused.text_at("field") == field
      }
    }

    expect ann.get("/leagues").int_at("leagues.size") == 0
    expect found_named(ann, "Winter break", "⚽ 5").status() == 201
  })
}

test "a name is kept and shown as it was typed" with scenarios {
  name = each("شیر\u{200c}زنان", " \u{643}\u{640}اوه \u{665} FC")
  with_server(() => {
    ann = sign_up("ann")
    league = found_named(ann, name, "Homa")
    expect join_league(sign_up("bo"), league, name).status() == 201
    shown = ann.get(path_of(league))
    expect shown.text_at("name") == name and shown.text_at("teams.1.name") == name
  })
}

// The escapes are the left-to-right, right-to-left and Arabic letter marks.
test "a pasted name keeps its direction mark, which makes it no different" with scenarios {
  with_server(() => {
    (ann, bo) = (sign_up("ann"), sign_up("bo"))
    league = found_named(ann, "زمستان\u{200e}", "هما\u{200f}")
    expect league.status() == 201
    kill()
    start([])
    for shown in [league, ann.get(path_of(league))] {
      expect shown.text_at("name") == "زمستان\u{200e}"
      expect shown.text_at("teams.0.name") == "هما\u{200f}"
    }

    for name in ["هما", "\u{61c}هما"] {
      refused = join_league(bo, league, name)
      expect refused.status() == 409 and refused.text_at("error") == "name_taken"
    }

    expect join_league(bo, league, "کاوه\u{61c}").status() == 201
  })
}

test "a direction mark counts among the 60 characters, and isn't a letter" with scenarios {
  with_server(() => {
    ann = sign_up("ann")
    for team in ["\u{200f}", "ه".repeat(60) + "\u{200f}", "Ho\nma"] {
      refused = found_named(ann, "Winter break", team)
      expect refused.status() == 400 and refused.text_at("field") == "team"
    }

    expect found_named(ann, "Winter break", "ه".repeat(59) + "\u{200f}").status() == 201
    taken = found_named(ann, "Winter break", "House Five\u{200f}")
    expect taken.status() == 409 and taken.text_at("error") == "name_taken"
  })
}

test "a name with a direction control is refused, and the reply says why" with scenarios {
  with_server(() => {
    (ann, bo) = (sign_up("ann"), sign_up("bo"))
    league = found_named(ann, "Winter break", "Homa")
    refusals = [
      join_league(bo, league, "\u{202e}amoH"),
      found_named(bo, "\u{2067}زمستان\u{2069}", "Simorgh"),
    ]

    for refused in refusals {
      expect refused.status() == 400 and refused.text_at("field") == "name"
      expect refused.text_at("message").contains("direction")
    }

    expect ann.get(path_of(league)).int_at("teams.size") == 1
    expect bo.get("/leagues").int_at("leagues.size") == 0
  })
}

test "names that are already saved stay, and their league goes on working" with scenarios {
  names: List<Name> = ["سیمرغ", "س\u{64a}مرغ", "\u{200c}"]
  with_server(() => {
    ann = sign_up("ann")
    league = found_league(ann)
    path = path_of(league)
    for name in ["bo", "cy"] {
      expect join_league(sign_up(name), league, name).status() == 201
    }

    save_old_data(league.text_at("id"), :names("\u{200b}", names))

    expect join_league(sign_up("di"), league, "Homa").status() == 201
    expect start_season(ann, path).status() == 201
    wait(2m)
    expect matches_played(ann, path) == 2

    shown = ann.get(path)
    expect shown.text_at("name") == "\u{200b}"
    for i, name in names { expect shown.text_at("teams.{i}.name") == name }
  })
}

// A coach with one league that's still open, and one that has played a match against the house.
fn set_up_customer(name: Str) -> Customer {
  (coach, spare, friend) = (sign_up(name), log_in(name), sign_up("{name}-friend"))
  path = path_of(found_league(coach))
  _ = save_plan(coach, path, playing_only(one_two))
  _ = start_season(coach, path)
  wait(2m)
  _ = coach.get("{path}/matches/1/replay?limit=1")
  _ = coach.get("{team_path(coach, path)}/stand-in")

  _ = join_league(friend, found_league(coach), "{name}'s friends")
  Customer { people: [coach, friend], leavers: [(spare, spare.new_request("POST", "/logout", ""))] }
}

// This finds every route by itself, and fails if one league's coaches can see or change another's.
test "each route keeps leagues apart" with scenarios {
  set_time_limit(10m)
  access_test.run(with_server, set_up_customer, [
    :shared_input("POST /teams", "invitation"),
    :untested("/practice/*"),  // These can't reach the store.
  ])
}

// This sends generated requests, and fails if one breaks a rule in state.stet, panics or gets
// a 500.
test "no sequence of requests breaks a rule" (seed: request_search.Seed) with scenarios {
  set_time_limit(10m)
  request_search.run(with_server, seed, set_up_customer)
}
