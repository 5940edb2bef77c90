// How a name reads, to coaches who type on both Persian and Arabic keyboards.
import unicode

const tatweel = '\u{640}'

// Two names that read the same have the same key. It's never saved or shown.
pub fn key(name: Str) -> Text {
  // NFD comes first, because a yeh with a hamza has an Arabic yeh inside it.
  var plain = ""
  for c in unicode.nfd(name).chars {
    if not is_left_out(c) { plain.push_char(as_persian(c)) }
  }

  unicode.name_key(plain)
}

pub fn has_letter_or_digit(name: Str) -> Bool {
  name.char_list().any(c => {
    // Unicode counts two blank hieroglyphs as letters, and not as invisible.
    (unicode.is_letter(c) or unicode.is_digit(c))
      and not is_left_out(c)
      and c is not '\u{13441}' | '\u{13442}'
  })
}

fn is_left_out(c: Char) -> Bool {
  c.is_space() or c == tatweel or unicode.is_default_ignorable(c)
}

fn as_persian(c: Char) -> Char {
  match c {
    '\u{64a}' | '\u{649}' => '\u{6cc}'  // yeh
    '\u{643}' => '\u{6a9}'              // kaf
    '\u{660}'..='\u{669}' => "۰۱۲۳۴۵۶۷۸۹".char_list()[Int(c) - 0x660]
    else => c
  }
}
