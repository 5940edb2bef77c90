// A league's season: drawing up the fixtures, and playing each round when its time comes.
import error
import server/saved_state { Tx }
import ./access
import ./game/engine
import ./game/replay { Replay }
import ./league { Fixture, League, Result, Round, Team }
import ./schedule
import ./state { State }
import ./team_names { house_team_name }

// The house makes up an odd number of teams, so that nobody sits out a week.
pub fn start(
  edit state: State,
  edit tx: Tx,
  id: Str,
  take league: League,
  first_kick_off: Moment,
) -> League {
  if league.phase is not :open(_) {
    fail error.conflict("The season has already started.", code: "already_started")
  }

  if league.teams.size % 2 == 1 {
    league.teams.push(Team { id: tx.new_id(), name: house_team_name, coach: none })
  }

  for index, pairing in schedule.pairings(league.teams.size) {
    (home, away) = (league.teams[pairing.home], league.teams[pairing.away])
    fixture = Fixture { round: pairing.round, home: home.id, away: away.id }
    state.fixtures.insert((id, index + 1), fixture)
  }

  league.phase = :playing(Round { number: 1, kick_off: first_kick_off })
  state.leagues.put(id, league)
  league
}

// Does the work that a league has due.
pub fn tend(edit state: State, edit tx: Tx, id: Str) {
  league = state.leagues.get(id) else panic("a league that's due is there")
  match league.phase {
    :playing(round) => play_round(edit state, edit tx, id, league, round)
    :abandoned(_) => delete_some(edit state, id, league, tx.now)
    :open(_) | :finished => panic("such a league is never due")
  }
}

// Plays a league's next round. It's one change, so the results, the replays and the date of the
// round after it are saved together or not at all.
fn play_round(edit state: State, edit tx: Tx, id: Str, take league: League, round: Round) {
  // The coaches have a week between rounds, and at least a day to scout this one.
  claim if succeeds and state.leagues.row(id) is some(saved) and saved.phase is :playing(next) {
    next.number == round.number + 1
      and next.kick_off >= round.kick_off + 168h
      and next.kick_off >= tx.now + 24h
  }

  if tx.now < round.kick_off { panic("a round isn't due before its kick-off") }
  fixtures = state.fixtures.all().under(id).to_list()
  for done, (key, fixture) in fixtures {
    invariant every i in 0..done {
      fixtures[i].1.round != round.number or state.fixtures.row(fixtures[i].0)?.result is not none
    }

    invariant every any_key: (Text, Int) {
      state.fixtures.row(any_key) == (old state).fixtures.row(any_key)
        or (any_key.0 == id
          and (old state).fixtures.row(any_key) is some(drawn)
          and state.fixtures.row(any_key) is some(now)
          and now.result is some(result)
          and drawn == Fixture { ..now, result: none }
          and drawn.round == round.number
          and result.kick_off == round.kick_off)
    }

    if fixture.round != round.number { continue }
    home = access.plan_for_match(state, id, league.team(fixture.home))
    away = access.plan_for_match(state, id, league.team(fixture.away))

    // The seed is drawn only now, so that nobody can practise with the match's own dice.
    played = engine.play(home, away, Random.bytes(8).load_le64(0))
    result = Result {
      kick_off: round.kick_off,
      home_goals: played.goals(:home),
      away_goals: played.goals(:away),
    }

    record(edit state, key, result, played)
  }

  league.phase = if fixtures.any(((_, fixture)) => fixture.round > round.number) {
    kick_off = schedule.next_kick_off(round.kick_off, tx.now)
    :playing(Round { number: round.number + 1, kick_off })
  } else {
    :finished
  }

  state.leagues.put(id, league)
}

fn record(edit state: State, key: (Text, Int), result: Result, take played: Replay) {
  var fixture = state.fixtures.get(key) else panic("a fixture that was played is there")
  if fixture.result is not none { panic("the next round's fixtures haven't been played") }
  fixture.result = result
  state.fixtures.put(key, fixture)
  state.replays.insert(key, played)
}

const matches_deleted_at_once = 6

// Replays are large, and other writers wait for this, so a league goes a few matches at a time.
fn delete_some(edit state: State, id: Str, take league: League, now: Moment) {
  if league.organiser() is not none { panic("an abandoned league has no coaches") }
  keys = state.fixtures.all().under(id).limit(matches_deleted_at_once).keys()
  if keys.is_empty() { return state.leagues.remove(id) }
  for key in keys {
    state.fixtures.remove(key)
    state.replays.remove(key)
  }

  league.phase = :abandoned(now + 1ms)
  state.leagues.put(id, league)
}
