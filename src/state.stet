// The stored data, and the rules that every change to it has to keep.
import server/private_rows { Private }
import server/saved_state { Tx }
import server/store
import ./game/plan { Plan }
import ./game/replay { Replay }
import ./league { Fixture, League, Round }

const max_leagues_per_coach = 10

pub data LeagueIndexes { coach: store.Index<Text>, invitation: store.Index<Text>, due: store.Due }

pub LeagueIndexes is store.Indexes<Text, League> {
  fn add_keys(edit self, _id: Text, league: League) {
    claim every coach: Text {
      @coach.has(coach)
        == ((old @coach).has(coach) or league.teams.any(team => team.coach == coach))
    }

    if league.invitation() is some(code) { @invitation.add_unique(code) }
    @due.add(league.due())
    for team in league.teams {
      if team.coach is some(coach) { @coach.add(coach) }
    }
  }
}

pub type State {
  pub leagues: store.Table<Text, League, store.InMemory, LeagueIndexes> = store.Table(),
  pub plans: store.Table<(Text, Text), Private<Plan>> = store.Table(),  // by coach and league
  pub fixtures: store.Table<(Text, Int), Fixture> = store.Table(),      // by league and number

  // These have their fixtures' keys. They're large and only pile up, so they stay on disk.
  pub replays: store.Table<(Text, Int), Replay, store.OnDisk> = store.Table(),
}

pub State is store.Tables

pub const database = saved_state.Database<State>.new()

// Takes a coach who deleted her account out of her leagues.
pub fn State.remove_member(edit self, edit tx: Tx, _member_id: Str) {
  // A new table won't compile until it's listed here.
  State { leagues: _, plans: _, fixtures: _, replays: _ } = self
  for id in @leagues.all_with_key(it => it.coach, tx.user_id).keys() {
    @remove_coach(id, tx.user_id, tx.now)
  }
}

pub fn State.remove_coach(edit self, league_id: Str, coach: Str, now: Moment) {
  @plans.remove((coach, league_id))
  _ = @leagues.update(league_id, league => league.remove_coach(coach, now))
}

fn State.is_abandoned(self, league_id: Str) -> Bool {
  @leagues.get(league_id) is some(league) and league.phase is :abandoned(_)
}

fn every_coach(league: League?, holds: fn(Text) -> Bool) -> Bool {
  (league else return true).teams.all(team => holds(team.coach else return true))
}

fn is_coaching(league: League?, coach: Str) -> Bool { league?.team_of(coach) is not none }

fn has_no_coach(league: League?) -> Bool { every_coach(league, _ => false) }

pub State is saved_state.Stored {
  keeps_members = true

  fn rules(before: State, after: State, edit tx: Tx) {
    // A new table won't compile until it's listed here.
    State { leagues, plans, fixtures, replays } = after

    // An organiser who removes a team before the season removes its plan too.
    only_own_plans = plans.all_changes(before.plans, ((coach, league_id), _, new) => {
      coach == tx.user_id
        or (new is none
          and before.leagues.get(league_id) is some(league)
          and league.may_expel(tx.user_id))
    })

    kept_only_own_plans = tx.keeps_rule("only its coach writes a plan", only_own_plans)
    proved require kept_only_own_plans

    plans_have_coaches = plans.all_changes(before.plans, ((coach, league_id), _, new) => {
      stored = new else return true
      stored.owner == coach and leagues.get(league_id)?.team_of(coach) is not none
    })

    kept_plans_have_coaches =
      tx.keeps_rule("a plan belongs to a coach in its league", plans_have_coaches)
    proved require kept_plans_have_coaches

    plans_leave_too = leagues.all_changes(before.leagues, (id, was, new) => {
      every_coach(was, coach => is_coaching(new, coach) or not plans.has((coach, id)))
    })

    kept_plans_leave_too = tx.keeps_rule("a coach's plan leaves with her", plans_leave_too)
    proved require kept_plans_leave_too

    joins_herself = leagues.all_changes(before.leagues, (_, was, new) => {
      is_open = was is none or was?.invitation() is not none
      every_coach(new, coach => is_coaching(was, coach) or (coach == tx.user_id and is_open))
    })

    kept_joins_herself =
      tx.keeps_rule("a coach joins a league by herself, and before its season", joins_herself)
    proved require kept_joins_herself

    // Only an abandoned league's results can be deleted, so this keeps them for its coaches.
    deleted_once_empty = leagues.all_changes(before.leagues, (id, was, new) => {
      if new is none { return has_no_coach(was) }
      has_no_coach(new) or before.is_abandoned(id) or not after.is_abandoned(id)
    })

    kept_deleted_once_empty =
      tx.keeps_rule("a league is kept while it has a coach", deleted_once_empty)
    proved require kept_deleted_once_empty

    plans_in_time = plans.all_changes(before.plans, ((_, league_id), _, new) => {
      new is none or before.leagues.get(league_id)?.is_mid_round(tx.now) != true
    })

    kept_plans_in_time = tx.keeps_rule("no plan is written after kick-off", plans_in_time)
    proved require kept_plans_in_time

    results_stand = fixtures.all_changes(before.fixtures, ((league_id, _), was, new) => {
      was?.result is none or (new is none and before.is_abandoned(league_id))
    })

    kept_results_stand = tx.keeps_rule("a result never changes", results_stand)
    proved require kept_results_stand

    replays_stand = replays.all_changes(before.replays, ((league_id, _), was, new) => {
      was is none or (new is none and before.is_abandoned(league_id))
    })

    kept_replays_stand = tx.keeps_rule("a replay never changes", replays_stand)
    proved require kept_replays_stand

    results_are_real = fixtures.all_changes(before.fixtures, (key, _, new) => {
      result = new?.result else return true
      result.kick_off <= tx.now
        and replays.get(key) is some(played)
        and (result.home_goals, result.away_goals) == (played.goals(:home), played.goals(:away))
    })

    kept_results_are_real =
      tx.keeps_rule("a result comes after kick-off, and is its replay's score", results_are_real)
    proved require kept_results_are_real

    // With "no plan is written after kick-off", the next two say that a fixture is played by the
    // plans as they stood at its kick-off, unless one has been deleted since.
    played_in_turn = fixtures.all_changes(before.fixtures, ((league_id, _), was, new) => {
      fixture = new else return before.is_abandoned(league_id)
      result = fixture.result else return was is none
      was == Fixture { ..fixture, result: none }
        and before.leagues.get(league_id)?.next_round()
          == Round { number: fixture.round, kick_off: result.kick_off }
    })

    kept_played_in_turn =
      tx.keeps_rule("a fixture is played as drawn, in its round", played_in_turn)
    proved require kept_played_in_turn

    rounds_in_turn = leagues.all_changes(before.leagues, (id, was, new) => {
      round = was?.next_round() else return true
      if new?.next_round() == round or after.is_abandoned(id) { return true }
      fixtures.all().under(id).values().all(it => it.round != round.number or it.result is not none)
    })

    kept_rounds_in_turn =
      tx.keeps_rule("a round stays next until all of it has been played", rounds_in_turn)
    proved require kept_rounds_in_turn

    tx.guard_rule(
      "a coach is in at most 10 leagues",
      leagues.count_by(it => it.coach, tx.user_id) <= max_leagues_per_coach,
      message: "You're in too many leagues.",
    )
  }
}
