// The stored data, and the rules that every change to it has to keep.
import server/private_rows { Private }
import server/saved_state { Tx }
import server/store
import ./game/plan { Plan }
import ./game/replay { Replay }
import ./league { Fixture, League }

const max_leagues_per_coach = 10

pub data LeagueIndexes { coach: store.Index<Text>, invitation: store.Index<Text>, due: store.Due }

pub LeagueIndexes is store.Indexes<Text, League> {
  fn add_keys(edit self, _id: Text, league: League) {
    if league.invitation() is some(code) { @invitation.add_unique(code) }
    @due.add(league.due())
    for team in league.teams {
      if team.coach is some(coach) { @coach.add(coach) }
    }
  }
}

pub type State {
  pub leagues: store.Table<Text, League, store.InMemory, LeagueIndexes> = store.Table(),
  pub plans: store.Table<(Text, Text), Private<Plan>> = store.Table(),  // by coach and league
  pub fixtures: store.Table<(Text, Int), Fixture> = store.Table(),      // by league and number

  // These have their fixtures' keys. They're large and only pile up, so they stay on disk.
  pub replays: store.Table<(Text, Int), Replay, store.OnDisk> = store.Table(),
}

pub State is store.Tables

pub const database = saved_state.Database<State>.new()

// Takes a coach who deleted her account out of her leagues.
pub fn State.remove_member(edit self, edit tx: Tx, _member_id: Str) {
  // A new table won't compile until it's listed here.
  State { leagues: _, plans: _, fixtures: _, replays: _ } = self
  for id in @leagues.all_with_key(it => it.coach, tx.user_id).keys() {
    @remove_coach(id, tx.user_id, tx.now)
  }
}

pub fn State.remove_coach(edit self, league_id: Str, coach: Str, now: Moment) {
  @plans.remove((coach, league_id))
  _ = @leagues.update(league_id, league => league.remove_coach(coach, now))
}

fn State.is_abandoned(self, league_id: Str) -> Bool {
  @leagues.get(league_id) is some(league) and league.phase is :abandoned(_)
}

pub State is saved_state.Stored {
  keeps_members = true

  fn rules(before: State, after: State, edit tx: Tx) {
    // A new table won't compile until it's listed here.
    State { leagues, plans, fixtures, replays } = after

    // An organiser who removes a team before the season removes its plan too.
    only_own_plans = plans.all_changes(before.plans, ((coach, league_id), _, new) => {
      coach == tx.user_id
        or (new is none
          and before.leagues.get(league_id) is some(league)
          and league.may_expel(tx.user_id))
    })

    kept_only_own_plans = tx.keeps_rule("only its coach writes a plan", only_own_plans)
    proved require kept_only_own_plans

    plans_have_coaches = plans.all_changes(before.plans, ((coach, league_id), _, new) => {
      stored = new else return true
      stored.owner == coach and leagues.get(league_id)?.team_of(coach) is not none
    })

    kept_plans_have_coaches =
      tx.keeps_rule("a plan belongs to a coach in its league", plans_have_coaches)
    proved require kept_plans_have_coaches

    plans_in_time = plans.all_changes(before.plans, ((_, league_id), _, new) => {
      new is none or before.leagues.get(league_id)?.is_mid_round(tx.now) != true
    })

    kept_plans_in_time = tx.keeps_rule("no plan is written after kick-off", plans_in_time)
    proved require kept_plans_in_time

    results_stand = fixtures.all_changes(before.fixtures, ((league_id, _), was, new) => {
      was?.result is none or (new is none and before.is_abandoned(league_id))
    })

    kept_results_stand = tx.keeps_rule("a result never changes", results_stand)
    proved require kept_results_stand

    replays_stand = replays.all_changes(before.replays, ((league_id, _), was, new) => {
      was is none or (new is none and before.is_abandoned(league_id))
    })

    kept_replays_stand = tx.keeps_rule("a replay never changes", replays_stand)
    proved require kept_replays_stand

    results_are_real = fixtures.all_changes(before.fixtures, (key, _, new) => {
      result = new?.result else return true
      result.kick_off <= tx.now
        and replays.get(key) is some(played)
        and (result.home_goals, result.away_goals) == (played.goals(:home), played.goals(:away))
    })

    kept_results_are_real =
      tx.keeps_rule("a result comes after kick-off, and is its replay's score", results_are_real)
    proved require kept_results_are_real

    tx.guard_rule(
      "a coach is in at most 10 leagues",
      leagues.count_by(it => it.coach, tx.user_id) <= max_leagues_per_coach,
      message: "You're in too many leagues.",
    )
  }
}
