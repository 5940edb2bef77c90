// A league: its teams, and who coaches them.
import unicode

pub type Name = Text where is_name(it), "must be 1 to 60 characters on one line"

// Persian is written with the zero-width non-joiner, so a name may have that.
fn is_name(text: Str) -> Bool {
  1 <= text.char_count() <= 60
    and not unicode.trim(text).is_empty()
    and text.char_list().all(c => c == '\u{200c}' or not c.is_unsafe_to_print())
}

pub data Team { id: Text, name: Name, coach: Text? }

pub data League {
  name: Name,
  invitation: Text,   // Whoever has this code may join.
  teams: List<Team>,  // in the order that they joined
}

pub fn League.team_of(self, coach: Str) -> Team? {
  @teams.first_where(team => team.coach is some(id) and id == coach)
}
