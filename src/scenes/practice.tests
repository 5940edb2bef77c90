// Practices, singly and in a series.
import json
import tasks
import server/scenarios { TestClient, anonymous, wait }
import ../game/pattern { Role, steps }
import ../game/plan { Plan, Trigger, house_plan, playing_only, random_plan }
import ../game/replay { Replay }
import ../game/scouting { Habit, Pressing }
import ../game/series { Score, Series, added_up }
import ../main { with_server }
import ./helpers {
  Practice, fast_break, matches_played, next_kick_off, one_two, practise, sign_up, start_derby,
}

// Single practices

test "a practice goes by the two plans and the seed that are sent" with scenarios {
  with_server(() => {
    ann = sign_up("ann")
    (ours, theirs) = (playing_only(one_two), playing_only("left shoots"))
    bodies = [
      Practice { plan: ours },
      Practice { plan: theirs },
      Practice { plan: ours, seed: 7 },
      Practice { plan: ours, opponent: theirs },
    ]

    replies = bodies.map(body => practise(ann, "replay", body))
    expect replies.all(reply => reply.int_at("plays.size") == 10)
    expect Set.of(replies.map(reply => reply.body)).size == 4
    expect practise(ann, "replay", bodies[0]).body == replies[0].body
    score = "Reds {replies[0].int_at("home_goals")}, Blues {replies[0].int_at("away_goals")}"
    expect practise(ann, "commentary", bodies[0]).body.ends_with("Full time: {score}\n")
  })
}

test "the commentary tells passes, presses, changes, fouls and goals" with scenarios {
  with_server(() => {
    reply = practise(sign_up("ann"), "commentary", Practice { plan: house_plan(), seed: 7 })
    lines = reply.body.lines()
    expect lines[..6] == [
      "Reds v Blues",
      "",
      "Reds have the ball.",
      "00:06 Elham (5) at c6 finds Bahar (3) at a4 through traffic (14% risk).",
      "00:06 Blues press on the back pass.",
      "00:09 Bahar (3) at a4 looks for Elham (5) at c6 through traffic (13% risk), and Nasim (4) cuts it out.",
    ]

    expect lines.has("06:15 Blues bring on Sahar (7) for Mahsa (3).")
    expect lines.has("19:00 Foul by Nasim (4), which makes 6 for Blues this half. Yellow card.")

    first_goal = lines.find_where(line => line.contains("GOAL!")) else panic("someone scored")
    expect lines[first_goal] == "08:27 Jaleh (9) at c6 shoots. GOAL!"
    expect lines[first_goal + 1] == "      Reds 1, Blues 0"
  })
}

test "a replay's page has 1 to 2000 plays, and one past the end has just the score" with scenarios {
  with_server(() => {
    (ann, asked) = (sign_up("ann"), Practice { plan: house_plan(), seed: 7 })
    for limit in [0, 2001] {
      refused = practise(ann, "replay?limit={limit}", asked)
      expect refused.status() == 400 and refused.text_at("field") == "limit"
    }

    past_the_end = practise(ann, "replay?from=9999", asked)
    expect past_the_end.status() == 200
    expect past_the_end.body == `{"home_goals":4,"away_goals":5,"plays":[]}`
  })
}

// The whole replay against the house plan, changed to press on a turnover with this cut.
fn replay_against_cut(coach: TestClient, cut: Role?) -> Replay {
  opponent = Plan { ..house_plan(), press: [Trigger { on: :turnover, cut }] }
  reply = practise(coach, "replay?limit=2000", Practice { plan: house_plan(), opponent, seed: 7 })
  json.decode<Replay>(reply.body)
}

test "cutting the lane to the keeper is the same as cutting none" with scenarios {
  with_server(() => {
    ann = sign_up("ann")
    uncut = replay_against_cut(ann, none)
    expect replay_against_cut(ann, :keeper) == uncut
    expect replay_against_cut(ann, :pivot) != uncut
  })
}

// Series

test "a series gives each score, and both sides' totals" with scenarios {
  with_server(() => {
    reply = practise(sign_up("ann"), "series", Practice { plan: house_plan(), seed: 7, matches: 3 })
    Series { scores, won, drawn, lost, home, away } = json.decode_strict<Series>(reply.body)
    expect scores.map(it => (it.home_goals, it.away_goals)) == [(4, 5), (4, 4), (4, 4)]
    expect (won, drawn, lost) == (0, 2, 1)
    expect (home.goals, home.shots, home.fouls, home.sent_off) == (12, 173, 18, 1)
    expect home.counts.value.patterns[0]
      == Habit { name: "Break", steps: steps(fast_break), times: 117, goals: 6 }
    expect home.counts.value.presses == [Pressing { on: :back_pass, times: 10 }]
    expect (away.goals, away.shots, away.fouls, away.sent_off) == (13, 152, 20, 1)
    expect away.counts.value.presses.sum(it => it.times) == 14
  })
}

test "a series has 1 to 100 matches, and a seed for each" with scenarios {
  with_server(() => {
    ann = sign_up("ann")
    (plan, last_seed) = (house_plan(), u64.max_value())
    expect practise(ann, "series", Practice { plan }).int_at("scores.size") == 50
    expect practise(ann, "series", Practice { plan, matches: 100 }).int_at("scores.size") == 100
    expect practise(ann, "series", Practice { plan, seed: last_seed, matches: 1 }).status() == 200
    refusals = [
      (Practice { plan, matches: 0 }, "matches"),
      (Practice { plan, matches: 101 }, "matches"),
      (Practice { plan, seed: last_seed, matches: 2 }, "seed"),
      (Practice { plan, seed: last_seed - 48 }, "seed"),
    ]

    for (asked, field) in refusals {
      refused = practise(ann, "series", asked)
      expect refused.status() == 400 and refused.text_at("field") == field
    }

    expect practise(anonymous(), "series", Practice { plan }).status() == 401
  })
}

test "a series adds up the practices with the same plans and seeds" with scenarios {
  with_server(() => {
    ann = sign_up("ann")
    (ours, theirs) = (random_plan(1), random_plan(2))
    plans = Practice { plan: ours, opponent: theirs }
    replays = List.filled_by(3, seed => {
      single = practise(ann, "replay?limit=2000", Practice { ..plans, seed: u64(seed) })
      json.decode<Replay>(single.body)
    })

    sent = json.decode<Series>(practise(ann, "series", Practice { ..plans, matches: 3 }).body)
    expect sent.scores
      == replays.map(it => Score { home_goals: it.goals(:home), away_goals: it.goals(:away) })
    expect sent.home == added_up(replays, :home, ours)
    expect sent.away == added_up(replays, :away, theirs)
  })
}

test "series that run at once around kick-off get their own answers, and the round is played"
    with scenarios {
  set_time_limit(5m)
  with_server(() => {
    (ann, bo, path) = start_derby()
    plan = house_plan()
    asked = [
      (ann, Practice { plan, seed: 1, matches: 3 }),
      (ann, Practice { plan, seed: 9, matches: 2 }),
      (bo, Practice { plan, matches: 3 }),
    ]

    alone = asked.map(((coach, body)) => practise(coach, "series", body).body)
    kick_off = next_kick_off(ann.get(path))
    wait(kick_off - Clock.now() - 1ms)
    together = simulate(only: [], () => {
      tasks.map_index(3, i => practise(asked[i].0, "series", asked[i].1).body)
    })

    wait(1s)
    expect together == alone and matches_played(bo, path) == 1
  })
}
