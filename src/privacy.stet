// Proves that no GET tells its caller about a rival's plan, or about a league that she isn't in.
// Nothing calls this code. It has a function for each GET route, so add one for each new route.
import error
import server/http { SignedIn }
import server/private_rows { Private }
import ./access
import ./game/plan { Plan }
import ./leagues
import ./matches
import ./reports { Span }
import ./state { State }
import ./watching { Wanted }

type Outcome<T> = replied(T) | refused(error.Error)

fn outcome<T>(reply: fn() -> T fails error.Error) -> Outcome<T> {
  :replied(reply() catch refusal { return :refused(refusal) })
}

// A request for something in the league `id`. Each route takes the inputs that it needs.
pub data Asked { id: Text, number: Int, wanted: Wanted, team: Text, span: Span }

// A plan that's written, or with none removed.
pub data Change { coach: Text, league_id: Text, new: Private<Plan>? }

// The state after this change, unless it's to the user's own plan.
inline fn with_rivals_change(state: State, user_id: Str, change: Change) -> State {
  var changed = copy state
  if change.coach == user_id { return changed }
  key = (change.coach, change.league_id)
  if change.new is some(row) { changed.plans.put(key, row) } else { changed.plans.remove(key) }
  changed
}

// A rival's plan makes no difference to this reply or its refusal. And whoever isn't coaching in
// the league `id` is refused, just as if no league had ever been founded.
inline fn keeps_secrets<T>(
  state: State,
  caller: SignedIn<Text>,
  id: Str,
  change: Change,
  reply: fn(State) -> T fails error.Error,
) -> ProofOnly<Bool> {
  (changed, empty) = (with_rivals_change(state, caller.id, change), State {})
  sent = outcome(() => reply(state))
  sent_if_changed = outcome(() => reply(changed))
  sent_if_empty = outcome(() => reply(empty))

  // This doesn't call `team_of`, or a mistake there would change the rule along with the code.
  is_coach =
    state.leagues.get(id) is some(league) and league.teams.any(team => team.coach == caller.id)

  proof_only(
    identical(sent, sent_if_changed)
      and (is_coach or (sent is :refused(_) and identical(sent, sent_if_empty)))
  )
}

// `list_for` itself claims that it has only the caller's leagues.
pub fn get_leagues(state: State, coach: Str, change: Change) -> ProofOnly<Bool> fails nothing {
  claim result

  changed = with_rivals_change(state, coach, change)
  (sent, sent_if_changed) = (leagues.list_for(state, coach), leagues.list_for(changed, coach))
  proof_only(identical(sent, sent_if_changed))
}

pub fn get_league(
  state: State,
  caller: SignedIn<Text>,
  asked: Asked,
  change: Change,
) -> ProofOnly<Bool> fails nothing {
  claim result

  keeps_secrets(state, caller, asked.id, change, it => leagues.view_for(it, caller.id, asked.id))
}

pub fn get_plan(
  state: State,
  caller: SignedIn<Text>,
  asked: Asked,
  change: Change,
) -> ProofOnly<Bool> fails nothing {
  claim result

  keeps_secrets(state, caller, asked.id, change, it => access.own_plan(it, caller, asked.id))
}

pub fn get_matches(
  state: State,
  caller: SignedIn<Text>,
  asked: Asked,
  change: Change,
) -> ProofOnly<Bool> fails nothing {
  claim result

  keeps_secrets(state, caller, asked.id, change, it => matches.list_for(it, caller.id, asked.id))
}

pub fn get_league_table(
  state: State,
  caller: SignedIn<Text>,
  asked: Asked,
  change: Change,
) -> ProofOnly<Bool> fails nothing {
  claim result

  keeps_secrets(state, caller, asked.id, change, it => matches.table_for(it, caller.id, asked.id))
}

pub fn get_replay(
  state: State,
  caller: SignedIn<Text>,
  asked: Asked,
  change: Change,
) -> ProofOnly<Bool> fails nothing {
  claim result

  keeps_secrets(
    state,
    caller,
    asked.id,
    change,
    it => matches.replay_for(it, caller.id, asked.id, asked.number, asked.wanted),
  )
}

pub fn get_commentary(
  state: State,
  caller: SignedIn<Text>,
  asked: Asked,
  change: Change,
) -> ProofOnly<Bool> fails nothing {
  claim result

  keeps_secrets(
    state,
    caller,
    asked.id,
    change,
    it => matches.commentary_for(it, caller.id, asked.id, asked.number),
  )
}

pub fn get_scouting(
  state: State,
  caller: SignedIn<Text>,
  asked: Asked,
  change: Change,
) -> ProofOnly<Bool> fails nothing {
  claim result

  keeps_secrets(
    state,
    caller,
    asked.id,
    change,
    it => reports.report_for(it, caller, asked.id, asked.team, asked.span),
  )
}

pub fn get_stand_in(
  state: State,
  caller: SignedIn<Text>,
  asked: Asked,
  change: Change,
) -> ProofOnly<Bool> fails nothing {
  claim result

  keeps_secrets(
    state,
    caller,
    asked.id,
    change,
    it => reports.stand_in_for(it, caller.id, asked.id, asked.team, asked.span),
  )
}
