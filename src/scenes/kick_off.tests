// Plans close at kick-off, so a match is played by the plans as they stood then.
import tasks
import server/scenarios { set_disk_fault, wait }
import ../game/pattern { steps }
import ../game/plan { house_plan, playing_only }
import ../game/referee
import ../game/replay { End }
import ../game/scouting { Film }
import ../main { with_server }
import ./helpers {
  found_league, matches_played, next_kick_off, one_two, path_of, replay_of, save_plan, sign_up,
  start_derby, start_season_at, team_path,
}

test "while a round is overdue, nobody changes her plan or leaves" with scenarios {
  with_server(() => {
    (ann, bo, path) = start_derby()
    team = team_path(ann, path)
    set_disk_fault(:full)
    wait(10m)
    set_disk_fault(:ok)
    expect save_plan(ann, path, playing_only(one_two)).text_at("error") == "mid_round"
    expect ann.delete(team).text_at("error") == "mid_round"

    wait(5m)
    referee.audit(replay_of(bo, path, 1), house_plan(), house_plan())
    expect save_plan(ann, path, playing_only(one_two)).status() == 204
  })
}

// This is the one way to change a team's plan after kick-off.
test "a coach who deletes her account while a round is overdue takes her plan with her"
    with scenarios {
  with_server(() => {
    (ann, bo, path) = start_derby()
    expect save_plan(ann, path, playing_only(one_two)).status() == 204
    set_disk_fault(:full)
    wait(5m)
    set_disk_fault(:ok)
    expect matches_played(bo, path) == 0 and ann.delete("/me").status() == 204

    wait(5m)
    referee.audit(replay_of(bo, path, 1), house_plan(), house_plan())
  })
}

test "plans that are sent around kick-off count just if they were saved before it" with scenarios {
  set_time_limit(5m)
  with_server(() => {
    (ann, bo, path) = start_derby()
    kick_off = next_kick_off(ann.get(path))
    sent = playing_only(one_two)
    wait(kick_off - Clock.now() - each(1s, 1ms, 0s))
    replies = simulate(only: [], () => {
      tasks.map_index(2, i => {
        began = Clock.now()
        status = save_plan([ann, bo][i], path, sent).status()
        (began, status, Clock.now())
      })
    })

    wait(1m)
    played = replay_of(bo, path, 1)
    used = List.filled_by(2, i => {
      (began, status, ended) = replies[i]
      habits = scouting.count([Film { end: End.all[i], replay: played }]).patterns
      was_used = habits.any(habit => habit.steps == steps(one_two))
      expect status == 204 or (status == 409 and ended >= kick_off and not was_used)
      if ended < kick_off { expect was_used }
      if began >= kick_off { expect not was_used }
      if was_used { sent } else { house_plan() }
    })

    referee.audit(played, used[0], used[1])
  })
}

// Ann asks for a season that starts at this time, and sends a plan this long after the kick-off
// that it announces. Returns whether the first match was played by that plan.
fn is_played_if_sent(first_kick_off: Moment, after: Duration) -> Bool {
  ann = sign_up("ann")
  path = path_of(found_league(ann))
  season = start_season_at(ann, path, first_kick_off)
  kick_off = next_kick_off(season)

  // `wait` alone can end a little early.
  wait(kick_off + after - 2ms - Clock.now())
  while Clock.now() < kick_off + after { _ = tasks.sleep(10us) }
  _ = save_plan(ann, path, playing_only(one_two))
  wait(1m)
  ann.get("{team_path(ann, path)}/scouting").contains("fixo runs to d6")
}

const ten_o_clock = Moment.from_seconds(1_803_895_200)  // on the day that a scene starts

test "a plan that's sent just after kick-off, in the same millisecond, is too late" with scenarios {
  with_server(() => { expect not is_played_if_sent(ten_o_clock + 1us, after: 1us) })
}

type Micros = Int where 0 <= it < 1_000_000

test "whatever time is asked for, plans close at the kick-off that's announced" (fraction: Micros)
    with scenarios {
  set_time_limit(5m)
  after = each(-1s, 0s)
  with_server(() => {
    expect is_played_if_sent(ten_o_clock + 1us * fraction, after) == (after < 0s)
  })
}
