// A league: its teams, who coaches them, and its fixtures.
import codec
import error
import ./schedule
import ./team_names { Name, NewName, house_team_name }

const max_teams = 12

// A team with no coach plays by the house plan.
pub data Team { id: Text, name: Name, coach: Text? }

pub data Round { number: Int, kick_off: Moment }

pub type Phase =
  | open(Text)      // Whoever has this invitation code may join.
  | playing(Round)  // This round is the next.
  | finished
  | abandoned(Moment)  // Its last coach has left, and more of it is to be deleted at this time.

pub data Result { kick_off: Moment, home_goals: Int, away_goals: Int }

// `home` and `away` are teams' ids.
pub data Fixture { round: Int, home: Text, away: Text, result: Result? = none }

pub data League {
  name: Name,
  phase: Phase,
  teams: List<Team> = [],  // in the order that they joined
}

pub fn new_invitation() -> Text { codec.hex(Random.bytes(16)) }

pub fn League.invitation(self) -> Text? {
  if @phase is :open(code) { code } else { none }
}

pub fn League.team_of(self, coach: Str) -> Team? {
  @teams.first_where(team => team.coach is some(id) and id == coach)
}

// The team's place in the joining order, from 0.
pub fn League.place_of(self, team_id: Str) -> Size? {
  @teams.find_where(team => team.id == team_id)
}

// For an id that a caller sent.
pub fn League.find_team(self, id: Str) -> Team? { @teams[try @place_of(id)] }

// For an id from one of the league's fixtures.
pub fn League.team(self, id: Str) -> Team {
  @find_team(id) else panic("a fixture's teams are in its league")
}

pub fn League.next_round(self) -> Round? {
  if @phase is :playing(round) { round } else { none }
}

// When the server next has work to do for this league.
pub fn League.due(self) -> Moment? {
  match @phase {
    :playing(round) => round.kick_off
    :abandoned(time) => time
    :open(_) | :finished => none
  }
}

// From kick-off until the server has played the round, which is usually an instant.
pub fn League.is_mid_round(self, now: Moment) -> Bool {
  claim result == (@phase is :playing(round) and round.kick_off <= now)

  @next_round() is some(round) and now >= round.kick_off
}

pub fn League.require_between_rounds(self, now: Moment) {
  if @is_mid_round(now) {
    fail error.conflict("The round has kicked off. Try again in a moment.", code: "mid_round")
  }
}

pub fn League.kick_off_of(self, fixture: Fixture) -> Moment {
  if fixture.result is some(result) { return result.kick_off }
  next = @next_round() else panic("a league with a match to play has a next round")
  next.kick_off + schedule.week * (fixture.round - next.number)
}

// The coach who has been in the league longest.
pub fn League.organiser(self) -> Text? { @teams.filter_map(team => team.coach).first() }

pub fn League.may_expel(self, coach: Str) -> Bool {
  claim result
    == (@phase is :open(_)
      and @teams.first_where(team => team.coach is not none) is some(oldest)
      and oldest.coach == coach)

  @phase is :open(_) and @organiser() == coach
}

pub fn League.add_team(edit self, id: Str, name: NewName, coach: Str) {
  require @phase is :open(_)

  // A new coach gets in just if there's room, and her name is unlike any rival's or the house's.
  claim succeeds
    == ((old self).team_of(coach) is none
      and (old @teams).size < 12
      and team_names.key(name) != team_names.key(house_team_name)
      and (every rival in old @teams { team_names.key(name) != team_names.key(rival.name) }))

  // Her name is kept as she typed it, and nobody else's changes.
  claim if succeeds { @teams == old @teams + [Team { id, name, coach }] }

  if @team_of(coach) is not none {
    fail error.conflict("You already have a team in this league.", code: "already_joined")
  }

  if @teams.size >= max_teams {
    fail error.conflict("The league is full.", code: "league_full")
  }

  if team_names.is_taken(name, @teams.map(team => team.name)) {
    fail error.conflict("Another team has that name.", code: "name_taken")
  }

  @teams.push(Team { id, name, coach })
}

// Before the season her team goes with her, and the invitation is replaced so that she can't use it
// again. After that the house takes the team over, so that the fixtures still stand.
pub fn League.remove_coach(edit self, coach: Str, now: Moment) {
  claim every other: Text {
    (@team_of(other) is not none) == (other != coach and (old self).team_of(other) is not none)
  }

  claim if @phase is :abandoned(_) and (old @phase) is not :abandoned(_) {
    every team in @teams { team.coach is none }
  }

  if @phase is :open(_) {
    @teams.retain(team => team.coach != coach)
    @phase = :open(new_invitation())
  }

  for edit team in @teams {
    if team.coach == coach { team.coach = none }
  }

  if @organiser() is none { @phase = :abandoned(now) }
}
