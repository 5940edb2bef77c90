// A league: its teams, and who coaches them.
import codec
import error
import unicode

pub type Name = Text where is_name(it), "must be 1 to 60 characters on one line"

// Persian is written with the zero-width non-joiner, so a name may have that.
fn is_name(text: Str) -> Bool {
  1 <= text.char_count() <= 60
    and not unicode.trim(text).is_empty()
    and text.char_list().all(c => c == '\u{200c}' or not c.is_unsafe_to_print())
}

const max_teams = 12

// A team with no coach plays by the house plan.
pub data Team { id: Text, name: Name, coach: Text? }

// Whoever has an open league's invitation code may join it.
pub type Phase = open(Text)

pub data League {
  name: Name,
  phase: Phase,
  teams: List<Team> = [],  // in the order that they joined
}

pub fn new_invitation() -> Text { codec.hex(Random.bytes(16)) }

pub fn League.invitation(self) -> Text? {
  :open(code) = @phase
  code
}

pub fn League.team_of(self, coach: Str) -> Team? {
  @teams.first_where(team => team.coach is some(id) and id == coach)
}

// The coach who has been in the league longest.
pub fn League.organiser(self) -> Text? { @teams.filter_map(team => team.coach).first() }

pub fn League.add_team(edit self, id: Str, name: Name, coach: Str) {
  if @team_of(coach) is not none {
    fail error.conflict("You already have a team in this league.", code: "already_joined")
  }

  if @teams.size >= max_teams {
    fail error.conflict("The league is full.", code: "league_full")
  }

  if @teams.any(team => unicode.name_key(team.name) == unicode.name_key(name)) {
    fail error.conflict("Another team has that name.", code: "name_taken")
  }

  @teams.push(Team { id, name, coach })
}
