// Scouting reports, and the stand-ins that are built from the same matches.
import json
import server/scenarios { anonymous, day, kill, start, wait }
import ../game/pattern { Pattern, Steps, steps }
import ../game/plan { Plan, playing_only, random_plan }
import ../game/referee
import ../game/scouting { Film }
import ../game/spectator
import ../main { with_server }
import ./helpers {
  counts_in, Practice, fast_break, found_league, one_two, path_of, plan_in, practise, replay_of,
  save_plan, secret, sign_up, simorghs_plan, start_derby, start_season, start_simorgh, team_path,
  wing_run,
}

// Reports

test "a rival scouts what was played, and never what was only planned" with scenarios {
  with_server(() => {
    (ann, bo, path) = start_derby()
    scouting = "{team_path(ann, path)}/scouting"
    expect save_plan(ann, path, playing_only(one_two)).status() == 204
    expect bo.get(scouting).int_at("patterns.size") == 0

    wait(2m)
    expect save_plan(ann, path, playing_only("left carries to b6,left shoots")).status() == 204
    report = bo.get(scouting)
    times =
      replay_of(bo, path, 1).plays.count(play => play.attacking == :home and play.kind == :pattern)
    expect report.int_at("patterns.size") == 1 and report.int_at("patterns.0.times") == times
    expect report.json_at("patterns.0.steps") == json.encode(steps(one_two))
    expect not report.contains("left carries")

    // Ann is away in the second match.
    wait(day * 7)
    expect bo.get(scouting).int_at("patterns.size") == 2
    latest = bo.get("{scouting}?last=1")
    expect latest.json_at("matches") == "[2]" and latest.int_at("patterns.size") == 1
    expect latest.text_at("patterns.0.steps.0") == "left carries to b6"
    expect bo.get("{path}/teams/nobody/scouting").status() == 404
    expect sign_up("cy").get(scouting).status() == 404
  })
}

test "each team plays by its own coach's plan for that league, and is scouted from its own end"
    with scenarios {
  with_server(() => {
    (ann, bo, path) = start_derby()
    (hers, theirs) = (random_plan(1), random_plan(2))
    expect save_plan(ann, path, hers).status() == 204
    expect save_plan(bo, path, theirs).status() == 204

    // Ann's other league plays at the same time, and none of it may get into this one.
    other = path_of(found_league(ann))
    expect save_plan(ann, other, playing_only(one_two)).status() == 204
    expect start_season(ann, other).status() == 201

    wait(day * 8)
    (first, second) = (replay_of(bo, path, 1), replay_of(bo, path, 2))
    referee.audit(first, hers, theirs)
    referee.audit(second, theirs, hers)

    films = [Film { end: :home, replay: first }, Film { end: :away, replay: second }]
    report = bo.get("{team_path(ann, path)}/scouting")
    expect report.text_at("team") == "ann's team" and report.json_at("matches") == "[1,2]"
    expect counts_in(report) == spectator.count(films)

    listed = bo.get("{path}/matches")
    expect listed.int_at("matches.size") == 2
    for index, played in [first, second] {
      expect listed.int_at("matches.{index}.home.goals") == played.goals(:home)
      expect listed.int_at("matches.{index}.away.goals") == played.goals(:away)
    }

    table = bo.get("{path}/table")
    place = if table.text_at("teams.0.name") == "ann's team" { 0 } else { 1 }
    expect table.int_at("teams.{place}.goals_for") == first.goals(:home) + second.goals(:away)
    expect table.int_at("teams.{place}.goals_against") == first.goals(:away) + second.goals(:home)
  })
}

// Stand-ins

test "a stand-in needs a match, and is refused as scouting is" with scenarios {
  with_server(() => {
    (ann, path, stand_in) = start_simorgh()
    unseen = ann.get(stand_in)
    expect unseen.status() == 409 and unseen.text_at("error") == "too_little_seen"
    expect anonymous().get(stand_in).status() == 401
    expect sign_up("cy").get(stand_in).status() == 404
    expect ann.get("{path}/teams/nobody/stand-in").status() == 404
    refused = ann.get("{stand_in}?last=0")
    expect refused.status() == 400 and refused.text_at("field") == "last"
  })
}

test "a stand-in has what the team did on court" with scenarios {
  with_server(() => {
    (ann, path, stand_in) = start_simorgh()
    wait(2m)
    reply = ann.get(stand_in)
    expect reply.text_at("team") == "Simorgh" and reply.json_at("matches") == "[1]"

    built = plan_in(reply)
    expect built.patterns.sorted_by(it => it.counter) == [
      Pattern { name: "", weight: 10, steps: Steps(steps(secret)) },
      Pattern { name: "", weight: 10, counter: true, steps: Steps(steps(fast_break)) },
    ]

    report = counts_in(ann.get("{team_path(ann, path)}/scouting"))
    expect built.patterns.map(it => copy it.steps[..]) == report.patterns.map(it => it.steps)

    posts = [built.posts.fixo, built.posts.left, built.posts.right, built.posts.pivot]
    expect posts.map(it => "{it.attack}") == ["c3", "a5", "e4", "d6"]
    expect posts.map(it => (it.starter, it.deputy)) == [(2, 6), (3, 7), (4, 8), (9, 5)]
    expect reply.json_at("plan.press") == `[{"on":"pass_to_left","up_to_row":5}]`
    expect built.tackling == :firm and built.rotate_below == 60

    // A practice takes it, just as it was returned.
    expect json.encode(built) == reply.json_at("plan")
    body = Practice { plan: playing_only(one_two), opponent: built }
    for route in ["replay", "series"] { expect practise(ann, route, body).status() == 200 }
  })
}

test "a new plan changes a stand-in only once it has been played" with scenarios {
  with_server(() => {
    (ann, path, stand_in) = start_simorgh()
    wait(2m)
    before = ann.get(stand_in)
    solo = Steps(steps(wing_run))
    new = Plan { ..simorghs_plan(), patterns: [Pattern { steps: solo }], press: [] }
    expect save_plan(ann, path, new).status() == 204
    expect before.status() == 200 and ann.get(stand_in).body == before.body
    kill()
    start([])
    expect ann.get(stand_in).body == before.body

    wait(day * 7)
    both = plan_in(ann.get(stand_in))
    expect both.patterns.size == 3 and both.press == plan_in(before).press
    for (script, counter) in [(secret, false), (fast_break, true)] {
      expect both.patterns.any(it => it.steps == steps(script) and it.counter == counter)
    }

    expect both.patterns.any(it => it.steps == solo and not it.counter)

    latest = ann.get("{stand_in}?last=1")
    expect latest.json_at("matches") == "[2]" and latest.json_at("plan.press") == "[]"
    expect plan_in(latest).patterns == [Pattern { weight: 10, steps: solo }]
  })
}
