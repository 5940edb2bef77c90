// Starting a season, playing its rounds, and keeping their results.
import json
import time
import server/scenarios { day, kill, start, wait }
import ../game/plan { house_plan, random_plan }
import ../game/referee
import ../game/replay { Replay }
import ../main { with_server }
import ./helpers {
  found_league, join_league, log_in, matches_played, path_of, plan_in, replay_of, save_old_data,
  save_plan, sign_up, start_derby, start_season, start_season_at, team_path,
}

// Starting

test "the organiser starts the season, and the house makes up an odd number" with scenarios {
  with_server(() => {
    (ann, bo, cy) = (sign_up("ann"), sign_up("bo"), sign_up("cy"))
    league = found_league(ann)
    path = path_of(league)
    expect join_league(bo, league, "house five").text_at("error") == "name_taken"
    for coach in [bo, cy] {
      expect join_league(coach, league, coach.name).status() == 201
    }

    expect start_season_at(bo, path, none).status() == 403
    for written in ["2027-02-28T16:30:00Z", "2028-03-02T00:00:00Z", "9999-01-01T00:00:00Z"] {
      kick_off = time.parse(written) else panic("it's a time")
      expect start_season_at(ann, path, kick_off).text_at("error") == "bad_kick_off"
    }

    // This body is written out, to send a time in Tehran's zone.
    started = ann.post("{path}/season", `{"first_kick_off":"2027-03-05T20:00:00+03:30"}`)
    expect started.text_at("teams.3.name") == "House Five"
    expect start_season_at(ann, path, none).text_at("error") == "already_started"
    expect join_league(sign_up("di"), league, "Too late").status() == 404

    fixtures = cy.get("{path}/matches")
    expect fixtures.int_at("matches.size") == 12
    pairs = List.filled_by(12, i => {
      (fixtures.text_at("matches.{i}.home.name"), fixtures.text_at("matches.{i}.away.name"))
    })

    expect Set.of(pairs).size == 12 and pairs.all(((home, away)) => home != away)
    expect fixtures.text_at("matches.1.kick_off").starts_with("2027-03-05T16:30:00")
    expect fixtures.text_at("matches.11.kick_off").starts_with("2027-04-09T16:30:00")
  })
}

// Playing

test "a round is played each week at kick-off, and its replay keeps the laws" with scenarios {
  with_server(() => {
    (ann, bo, path) = start_derby()
    wait(50s)
    expect matches_played(bo, path) == 0 and bo.get("{path}/matches/1/replay").status() == 404

    wait(20s)
    played = replay_of(bo, path, 1)
    referee.audit(played, house_plan(), house_plan())
    expect bo.get("{path}/matches/1/commentary").body.starts_with("ann's team v Homa\n")
    expect bo.get("{path}/matches").int_at("matches.0.home.goals") == played.goals(:home)
    expect sign_up("cy").get("{path}/matches/1/replay").status() == 404

    wait(day * 7 - 1m)
    expect matches_played(bo, path) == 1
    wait(1m)
    expect matches_played(bo, path) == 2 and not ann.get(path).contains("next_round")
    expect replay_of(ann, path, 1) == played
    expect ann.get("{path}/table").int_at("teams.0.played") == 2
  })
}

test "the same fixture in two leagues gets different dice" with scenarios {
  with_server(() => {
    ann = sign_up("ann")
    paths = [path_of(found_league(ann)), path_of(found_league(ann))]
    kick_off = Clock.now() + 1m
    for path in paths { expect start_season_at(ann, path, kick_off).status() == 201 }

    wait(2m)
    expect replay_of(ann, paths[0], 1) != replay_of(ann, paths[1], 1)
  })
}

test "the largest league plays a whole season, with new plans every week" with scenarios {
  set_time_limit(5m)
  with_server(() => {
    ann = sign_up("ann")
    league = found_league(ann)
    path = path_of(league)
    for i in 0..11 {
      wait(1h)  // Sign-ups from one address are paced.
      expect join_league(sign_up("coach{i}"), league, "Team {i}").status() == 201
    }

    expect start_season(ann, path).status() == 201
    for round in 1..=22 {
      coach = log_in("ann")  // A session doesn't last a season.
      expect save_plan(coach, path, random_plan(u64(round))).status() == 204
      wait(if round == 1 { 2m } else { day * 7 })
      expect matches_played(log_in("ann"), path) == 6 * round
    }

    coach = log_in("ann")
    expect coach.get("{team_path(coach, path)}/scouting").int_at("matches.size") == 22
    stand_in = coach.get("{team_path(coach, path)}/stand-in")
    expect stand_in.int_at("matches.size") == 22 and plan_in(stand_in).patterns.size == 12
    standings = coach.get("{path}/table")
    for place in 0..12 { expect standings.int_at("teams.{place}.played") == 22 }
  })
}

// Outages and upgrades

test "after a long outage one round is played, and the next waits to be scouted" with scenarios {
  with_server(() => {
    (_, bo, path) = start_derby()
    kill()
    wait(day * 15)
    start([])
    wait(1m)
    expect matches_played(bo, path) == 1
    expect bo.get(path).text_at("next_round.kick_off").starts_with("2027-03-22")
  })
}

test "whatever fails at kick-off, the match is played once and its result stands" with scenarios {
  set_time_limit(5m)
  with_server(() => {
    (_, bo, path) = start_derby()
    wait(59s)
    seen = simulate(() => {
      wait(2s)
      bo.get("{path}/matches")
    })

    wait(5m)
    settled = bo.get("{path}/matches")
    expect matches_played(bo, path) == 1 and bo.get(path).int_at("next_round.number") == 2
    if seen.end is :status(200) and seen.contains("goals") { expect seen.body == settled.body }
    expect bo.get("{path}/matches/1/replay?limit=1").int_at("home_goals")
      == settled.int_at("matches.0.home.goals")
  })
}

// A pass as an earlier build judged it, with chances that add up to 147.
const old_replay = `
  {"plays":[{"attacking":"home","kind":"pattern","events":[{"second":2088,
  "action":{"type":"pass","from":"pivot","to":"fixo","threats":[
  {"shirt":2,"cover":"in_lane","chance":53},{"shirt":3,"cover":"in_lane","chance":41},
  {"shirt":4,"cover":"on_ball","chance":6},{"shirt":5,"cover":"in_lane","chance":41}],
  "stray_chance":6,"roll":40,"outcome":"intercepted","taken_by":2},
  "positions":{"attack":{"allowed":5,"players":[
  {"shirt":1,"role":"keeper","zone":"c1","energy":100,"form":100},
  {"shirt":3,"role":"left","zone":"a4","energy":85,"form":92},
  {"shirt":6,"role":"fixo","zone":"c3","energy":95,"form":77},
  {"shirt":8,"role":"right","zone":"e4","energy":90,"form":95},
  {"shirt":9,"role":"pivot","zone":"c6","energy":92,"form":76}]},
  "defence":{"allowed":5,"players":[
  {"shirt":1,"role":"keeper","zone":"c8","energy":100,"form":100},
  {"shirt":2,"role":"fixo","zone":"c5","energy":83,"form":71},
  {"shirt":3,"role":"left","zone":"c5","energy":66,"form":63},
  {"shirt":4,"role":"right","zone":"c6","energy":68,"form":84},
  {"shirt":5,"role":"pivot","zone":"c5","energy":66,"form":63}]}}}]}]}
  `

test "a saved match keeps its old numbers, even if they add up to more than 100" with scenarios {
  with_server(() => {
    (ann, bo, path) = start_derby()
    old_match = json.decode<Replay>(old_replay)
    save_old_data(ann.get(path).text_at("id"), :first_match(old_match))

    expect replay_of(bo, path, 1) == old_match
    expect bo.get("{path}/matches/1/commentary").body
      .lines()
      .has(
        "34:48 Jaleh (9) at c6 looks for Fereshteh (6) at c3 through traffic (100% risk), "
          + "and Laleh (2) cuts it out."
      )

    expect bo.get("{path}/table").int_at("teams.0.drawn") == 1
    report = bo.get("{team_path(ann, path)}/scouting")
    expect report.json_at("patterns.0.steps") == `["pivot passes to fixo"]`
    expect report.int_at("patterns.0.times") == 1
  })
}
