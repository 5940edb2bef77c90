// Founding, joining and leaving a league.
import json
import tasks
import server/scenarios { anonymous, kill, start, wait }
import ../game/plan { Plan, house_plan, playing_only }
import ../main { with_server }
import ./helpers {
  found_league, join_league, next_kick_off, one_two, path_of, save_plan, sign_up, start_derby,
  start_season_at, team_path, with_key,
}

// Founding and joining

test "a coach founds up to ten leagues, and they survive a crash" with scenarios {
  with_server(() => {
    expect found_league(anonymous()).status() == 401
    ann = sign_up("ann")
    for _ in 0..10 {
      expect found_league(ann).text_at("teams.0.name") == "ann's team"
    }

    kill()
    start([])
    expect found_league(ann).status() == 409
  })
}

test "a league is seen only by those who joined it with its invitation" with scenarios {
  with_server(() => {
    (ann, bo) = (sign_up("ann"), sign_up("bo"))
    league = found_league(ann)
    expect bo.get(path_of(league)).status() == 404
    expect bo.get("/leagues").int_at("leagues.size") == 0
    expect bo.post("/teams", `{"invitation":"a guess","name":"Simorgh"}`).status() == 404

    expect join_league(bo, league, "ANN's team ").text_at("error") == "name_taken"
    expect join_league(bo, league, "سیمرغ").json_at("is_organiser") == "false"
    expect join_league(bo, league, "Homa").text_at("error") == "already_joined"
    expect ann.get(path_of(league)).text_at("teams.1.name") == "سیمرغ"
    expect bo.get("/leagues").text_at("leagues.0.id") == league.text_at("id")
  })
}

test "when two coaches want the last place, only one gets it" with scenarios {
  with_server(() => {
    league = found_league(sign_up("ann"))
    for i in 0..10 {
      wait(1h)  // Sign-ups from one address are paced.
      expect join_league(sign_up("coach{i}"), league, "Team {i}").status() == 201
    }

    late = [sign_up("bo"), sign_up("cy")]
    statuses = simulate(only: [], () => {
      tasks.map_index(2, i => join_league(late[i], league, "Late {i}").status())
    })

    expect statuses.has(201) and statuses.has(409)
  })
}

// Leaving

test "a coach whom the organiser removed can't come back by the old invitation" with scenarios {
  with_server(() => {
    (ann, bo) = (sign_up("ann"), sign_up("bo"))
    league = found_league(ann)
    path = path_of(league)
    expect join_league(bo, league, "Homa").status() == 201
    expect save_plan(bo, path, playing_only(one_two)).status() == 204
    expect bo.delete(team_path(ann, path)).status() == 403
    expect ann.delete(team_path(bo, path)).status() == 204

    expect bo.get(path).status() == 404 and join_league(bo, league, "Homa").status() == 404
    expect join_league(bo, ann.get(path), "Homa").status() == 201
    expect json.decode<Plan>(bo.get("{path}/plan").body) == house_plan()
  })
}

test "when the founder leaves, the next coach is the organiser and starts the season"
    with scenarios {
  with_server(() => {
    (ann, bo, cy) = (sign_up("ann"), sign_up("bo"), sign_up("cy"))
    league = found_league(ann)
    path = path_of(league)
    for coach in [bo, cy] {
      expect join_league(coach, league, coach.name).status() == 201
    }

    too_soon = start_season_at(bo, path, none)
    expect too_soon.status() == 403 and too_soon.text_at("error") == "not_organiser"
    not_hers = bo.delete(team_path(cy, path))
    expect not_hers.status() == 403 and not_hers.text_at("error") == "not_your_team"

    expect ann.delete(team_path(ann, path)).status() == 204
    shown = bo.get(path)
    expect shown.json_at("is_organiser") == "true" and shown.int_at("teams.size") == 2
    expect shown.text_at("teams.0.name") == "bo" and shown.text_at("teams.1.name") == "cy"
    expect join_league(sign_up("di"), league, "Homa").status() == 404

    // Starting needs a body, and with an empty one the first kick-off is a week away.
    expect bo.post("{path}/season", "").status() == 400
    asked_at = Moment.from_ms(Clock.now().ms())
    started = start_season_at(bo, path, none)
    expect started.status() == 201 and not started.body.contains("invitation")
    expect started.int_at("next_round.number") == 1
    expect asked_at <= next_kick_off(started) - 168h <= Clock.now()

    expect bo.get("{path}/matches/1/commentary").status() == 404
    report = bo.get("{team_path(cy, path)}/scouting?last=5")
    expect report.status() == 200
    expect report.body
      == `{"team":"cy","matches":[],"patterns":[],"broken_off":[],"lanes":[],"presses":[]}`
  })
}

test "the house takes over from a coach who leaves mid-season" with scenarios {
  with_server(() => {
    (ann, bo, path) = start_derby()
    expect ann.delete(team_path(bo, path)).status() == 403
    expect save_plan(ann, path, playing_only(one_two)).status() == 204
    her_team = team_path(ann, path)
    expect ann.delete("/me").status() == 204

    wait(2m)
    league = bo.get(path)
    expect league.json_at("is_organiser") == "true"
      and league.json_at("teams.0.has_coach") == "false"
    report = bo.get("{her_team}/scouting")
    expect report.contains("pivot runs to b7") and not report.contains("fixo runs to d6")

    expect bo.delete(team_path(bo, path)).status() == 204
    wait(1m)
    expect bo.get(path).status() == 404 and bo.get("/leagues").int_at("leagues.size") == 0
  })
}

// Repeating a request after leaving

test "a coach who was removed can't see the league by repeating an old request" with scenarios {
  with_server(() => {
    (ann, bo) = (sign_up("ann"), sign_up("bo"))
    league = found_league(ann)
    repeater = with_key(bo, 0)
    for _ in 0..2 {
      expect join_league(repeater, league, "Homa").contains("ann's team")
    }

    expect ann.delete(team_path(bo, path_of(league))).status() == 204
    expect not join_league(repeater, league, "Homa").contains("ann's team")
  })
}

test "a coach who left can't see the league by repeating an old request" with scenarios {
  with_server(() => {
    (ann, bo) = (sign_up("ann"), sign_up("bo"))
    league = found_league(ann)
    repeater = with_key(bo, 0)
    expect join_league(repeater, league, "Homa").contains("ann's team")
    team = team_path(bo, path_of(league))
    for _ in 0..2 { expect with_key(bo, 1).delete(team).status() == 204 }
    expect not join_league(repeater, league, "Homa").contains("ann's team")
    expect join_league(repeater, league, "Homa").text_at("error") == "already_done"
  })
}

type WayOut = leaves | is_removed | deletes_account

// Each of Bo's writes has its own key, and she repeats them all once she's out of both leagues.
test "however a coach goes, no repeat of hers shows a league again" with scenarios {
  way = each(WayOut.all)
  with_server(() => {
    (ann, bo) = (sign_up("ann"), sign_up("bo"))
    anns = found_league(ann)
    bos = found_league(with_key(bo, 1))
    expect join_league(with_key(bo, 2), anns, "Homa").status() == 201
    expect join_league(ann, bos, "Simorgh").status() == 201
    expect start_season_at(with_key(bo, 3), path_of(bos), none).status() == 201

    if way == :deletes_account {
      expect bo.delete("/me").status() == 204
    } else {
      expect bo.delete(team_path(bo, path_of(bos))).status() == 204
      remover = if way == :leaves { bo } else { ann }
      expect remover.delete(team_path(bo, path_of(anns))).status() == 204
    }

    outsider = if way == :deletes_account { sign_up("bo") } else { bo }
    repeats = [
      found_league(with_key(outsider, 1)),
      join_league(with_key(outsider, 2), anns, "Homa"),
      start_season_at(with_key(outsider, 3), path_of(bos), none),
    ]

    for league in [anns, bos] {
      expect not repeats.any(reply => reply.contains(league.text_at("id")))
    }
  })
}
