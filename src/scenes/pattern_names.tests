// Which plan a pattern's name comes from, in a series and in a scouting report.
import json
import server/scenarios { Reply, TestClient, kill, start, wait }
import ../game/pattern_names { plan_naming }
import ../game/pattern { Label, Pattern, Steps, steps }
import ../game/plan { Plan, house_plan }
import ../game/scouting { Habit }
import ../game/series { Series }
import ../main { with_server }
import ./helpers {
  counts_in, Practice, fast_break, found_league, path_of, practise, save_plan, secret, sign_up,
  start_derby, start_simorgh, team_path, wing_run,
}

// In a series

fn names_and_times(habits: [Habit]) -> List<(Label?, Int)> { habits.map(it => (it.name, it.times)) }

test "a series names both sides' patterns, even the house's" with scenarios {
  with_server(() => {
    asked = Practice { plan: house_plan(), seed: 7, matches: 3 }
    sent = json.decode<Series>(practise(sign_up("ann"), "series", asked).body)
    expect names_and_times(sent.home.counts.value.patterns)
      == [("Break", 117), ("Into the pivot", 19), ("Down the line", 16), ("Lay-off", 7)]
    expect names_and_times(sent.away.counts.value.patterns)
      == [("Break", 93), ("Into the pivot", 33), ("Down the line", 7), ("Lay-off", 5)]
  })
}

// The fast break is here three times, and only the second is a counter.
fn plan_with_repeats() -> Plan {
  Plan {
    ..house_plan(),
    patterns: [
      Pattern { name: "پرواز", steps: Steps(steps(secret)) },
      Pattern { steps: Steps(steps(wing_run)) },
      Pattern { steps: Steps(steps(fast_break)) },
      Pattern { name: "Quick", counter: true, steps: Steps(steps(fast_break)) },
      Pattern { name: "Slow", steps: Steps(steps(fast_break)) },
    ],
  }
}

test "patterns with the same steps share an entry, and an unnamed one has no name field"
    with scenarios {
  with_server(() => {
    asked = Practice { plan: plan_with_repeats(), seed: 1, matches: 5 }
    reply = practise(sign_up("ann"), "series", asked)
    habits = json.decode<Series>(reply.body).home.counts.value.patterns
    expect habits.map(it => it.steps) == [steps(fast_break), steps(wing_run), steps(secret)]
    expect names_and_times(habits) == [("Quick", 210), (none, 46), ("پرواز", 29)]
    expect not reply.json_at("home.patterns.1").contains("name")
  })
}

test "each side of a series is named from its own plan" with scenarios {
  with_server(() => {
    asked = Practice { plan: house_plan(), opponent: plan_with_repeats(), seed: 1, matches: 5 }
    Series { home, away, .. } = json.decode<Series>(practise(sign_up("ann"), "series", asked).body)
    expect home.counts.value.patterns.first_where(it => it.steps == steps(fast_break))?.name
      == "Break"
    expect away.counts.value.patterns.first_where(it => it.steps == steps(fast_break))?.name
      == "Quick"
  })
}

test "a try that's broken off has no name, even if its steps are all of a named pattern"
    with scenarios {
  with_server(() => {
    short = "pivot runs to c7,left passes to pivot"
    plan = plan_naming([("Short", short), ("Long", secret)])
    reply = practise(sign_up("ann"), "series", Practice { plan, seed: 1, matches: 5 })
    home = json.decode<Series>(reply.body).home
    expect names_and_times(home.counts.value.patterns) == [("Short", 193), ("Long", 152)]
    expect home.counts.value.broken_off.first_where(it => it.steps == steps(short))?.times == 51
    expect not reply.json_at("home.broken_off").contains("name")
  })
}

// In a scouting report

fn name_in(report: Reply, script: Str) -> Label? {
  habits = counts_in(report).patterns
  (habits.first_where(it => it.steps == steps(script)) else panic("it was played")).name
}

fn save_names(coach: TestClient, path: Str, written: [(Label, Str)]) {
  expect save_plan(coach, path, plan_naming(written)).status() == 204
}

test "a coach's report on her own team is named from her plan as it stands now" with scenarios {
  query = each("", "?last=1")
  with_server(() => {
    (ann, path, _) = start_simorgh()
    save_names(ann, path, [("پرواز", secret), ("Wing", wing_run)])
    wait(2m)
    scouting = "{team_path(ann, path)}/scouting{query}"
    before = ann.get(scouting)
    expect before.int_at("patterns.size") == 2
    expect name_in(before, secret) == "پرواز" and name_in(before, wing_run) == "Wing"

    save_names(ann, path, [("Right wing", wing_run)])
    renamed = before.body.replace(`"name":"پرواز",`, "").replace(`"Wing"`, `"Right wing"`)
    expect ann.get(scouting).body == renamed
    kill()
    start([])
    expect ann.get(scouting).body == renamed
  })
}

test "a report takes no name from another league, or for steps that were changed or broken off"
    with scenarios {
  with_server(() => {
    (ann, path, _) = start_simorgh()
    wait(2m)
    short = "pivot runs to c7,left passes to pivot"
    save_names(ann, path, [("Secret", secret.replace("c7", "b7")), ("Short", short)])
    save_names(ann, path_of(found_league(ann)), [("Elsewhere", secret)])

    report = ann.get("{team_path(ann, path)}/scouting")
    expect counts_in(report).broken_off.any(it => it.steps == steps(short))
    expect report.int_at("patterns.size") == 2 and not report.body.contains(`"name"`)
  })
}

test "a rival's report has no names, so it can't show what has been renamed or dropped"
    with scenarios {
  with_server(() => {
    (ann, bo, path) = start_derby()
    for coach in [ann, bo] {
      save_names(coach, path, [("Secret", secret), ("Wing", wing_run)])
    }

    wait(2m)
    scouting = "{team_path(ann, path)}/scouting"
    before = bo.get(scouting).body
    own = ann.get(scouting)
    expect name_in(own, secret) == "Secret"
    expect before == own.body.replace(`"name":"Secret",`, "").replace(`"name":"Wing",`, "")

    save_names(ann, path, [("Right wing", wing_run)])
    expect bo.get(scouting).body == before
  })
}

test "the house's names show for my own team or one with no coach, and not for a rival's"
    with scenarios {
  with_server(() => {
    (ann, bo, path) = start_derby()
    wait(2m)
    team = team_path(ann, path)
    expect name_in(ann.get("{team}/scouting"), fast_break) == "Break"
    expect not bo.get("{team}/scouting").body.contains(`"name"`)

    save_names(ann, path, [("Secret", fast_break)])
    expect ann.delete(team).status() == 204
    expect name_in(bo.get("{team}/scouting"), fast_break) == "Break"
  })
}

test "a report on the house has the house's names, and not mine" with scenarios {
  with_server(() => {
    (ann, path, _) = start_simorgh()
    save_names(ann, path, [("Mine", fast_break)])
    wait(2m)
    house = "{path}/teams/{ann.get(path).text_at("teams.1.id")}"
    expect name_in(ann.get("{house}/scouting"), fast_break) == "Break"
  })
}
