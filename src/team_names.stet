// The rules for a team's name, and for a league's, which differ only in that a team's can be taken.
// They allow for coaches who type on both Persian and Arabic keyboards.
import unicode

// What a name may be

pub type Name = Text
  where not has_direction_control(it), "can't have an invisible direction control",
    is_name(it), "must be 1 to 60 characters on one line"

// These can make a name read backwards, and so pass for a rival's.
fn has_direction_control(text: Str) -> Bool {
  text.char_list().any(c => c is '\u{202a}'..='\u{202e}' | '\u{2066}'..='\u{2069}')
}

fn is_name(text: Str) -> Bool {
  1 <= text.char_count() <= 60
    and not unicode.trim(text).is_empty()
    and text.char_list().all(may_be_in_name)
}

// Persian is written with the zero-width non-joiner, and pasted with direction marks, so a name may
// have those.
fn may_be_in_name(c: Char) -> Bool {
  c is '\u{200c}' | '\u{200e}' | '\u{200f}' | '\u{61c}' or not c.is_unsafe_to_print()
}

// What a coach may call a new league or team. A saved Name may be from before this rule.
pub type NewName = Name where has_letter_or_digit(it), "must have a letter or a digit"

fn has_letter_or_digit(name: Str) -> Bool {
  name.char_list().any(c => {
    // Unicode counts two blank hieroglyphs as letters, and not as invisible.
    (unicode.is_letter(c) or unicode.is_digit(c))
      and not is_left_out(c)
      and c is not '\u{13441}' | '\u{13442}'
  })
}

// When two names read the same

pub const house_team_name: Name = "House Five"

// Whether a new team's name reads like one of its rivals', or like the house's.
pub fn is_taken(name: Str, rivals: [Name]) -> Bool {
  taken = rivals.map(rival => key(rival)) + [key(house_team_name)]
  taken.has(key(name))
}

// Two names that read the same have the same key. It's never saved or shown.
pub fn key(name: Str) -> Text {
  // NFD comes first, because a yeh with a hamza has an Arabic yeh inside it.
  var plain = ""
  for c in unicode.nfd(name).chars {
    if not is_left_out(c) { plain.push_char(as_persian(c)) }
  }

  unicode.name_key(plain)
}

const tatweel = '\u{640}'

fn is_left_out(c: Char) -> Bool {
  c.is_space() or c == tatweel or unicode.is_default_ignorable(c)
}

fn as_persian(c: Char) -> Char {
  match c {
    '\u{64a}' | '\u{649}' => '\u{6cc}'  // yeh
    '\u{643}' => '\u{6a9}'              // kaf
    '\u{660}'..='\u{669}' => "۰۱۲۳۴۵۶۷۸۹".char_list()[Int(c) - 0x660]
    else => c
  }
}
