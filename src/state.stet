// The stored data, and the rules that every change to it has to keep.
import server/saved_state { Tx }
import server/store
import ./league { League }

const max_leagues_per_coach = 10

pub data LeagueIndexes { coach: store.Index<Text>, invitation: store.Index<Text> }

pub LeagueIndexes is store.Indexes<Text, League> {
  fn add_keys(edit self, _id: Text, league: League) {
    if league.invitation() is some(code) { @invitation.add_unique(code) }
    for team in league.teams {
      if team.coach is some(coach) { @coach.add(coach) }
    }
  }
}

pub type State {
  pub leagues: store.Table<Text, League, store.InMemory, LeagueIndexes> = store.Table(),
}

pub State is store.Tables

pub const database = saved_state.Database<State>.new()

// Takes a coach who deleted her account out of her leagues.
pub fn State.remove_member(edit self, edit tx: Tx, _member_id: Str) {
  State { leagues: _ } = self  // A new table won't compile until it's listed here.
  for id in @leagues.all_with_key(it => it.coach, tx.user_id).keys() { @leagues.remove(id) }
}

pub State is saved_state.Stored {
  keeps_members = true

  fn rules(_before: State, after: State, edit tx: Tx) {
    State { leagues } = after  // A new table won't compile until it's listed here.

    tx.guard_rule(
      "a coach is in at most 10 leagues",
      leagues.count_by(it => it.coach, tx.user_id) <= max_leagues_per_coach,
      message: "You're in too many leagues.",
    )
  }
}
