// These tests take names as the routes do, from a request's JSON.
import random
import unicode
import ./league { Name }

fn refusal_of<T: Json + Owned>(body: Str) -> Text? {
  _ = json.decode<T>(body) catch refusal { return "{refusal}" }
  none
}

// Why each of the three fields that name something new refuses this text, if it does.
fn refusals(name: Str) -> List<Text?> {
  quoted = json.quote(name)
  [
    refusal_of<NewLeague>("\{\"name\":{quoted},\"team\":\"T\"}"),
    refusal_of<NewLeague>("\{\"name\":\"L\",\"team\":{quoted}}"),
    refusal_of<NewTeam>("\{\"invitation\":\"\",\"name\":{quoted}}"),
  ]
}

fn accepts(name: Str) -> List<Bool> { refusals(name).map(refusal => refusal is none) }

// The letters that show nothing by themselves: the tatweel, the Hangul fillers, and the two blanks
// among the Egyptian hieroglyphs.
const blank_letters = "\u{640}\u{115f}\u{1160}\u{3164}\u{ffa0}\u{13441}\u{13442}"

test "of all Unicode, just the letters and digits that can be seen are enough for a name" {
  set_time_limit(120s)
  for code in 0..0x110000 {
    c = Char.of(u32(code)) else continue
    is_enough = (unicode.is_letter(c) or unicode.is_digit(c)) and not blank_letters.contains("{c}")
    expect accepts("{c}") == [is_enough, is_enough, is_enough]
  }
}

// The words that have to be in the refusal of a name with this character, if it's refused.
table objection_to(code: Int) -> Str? {
  0x202a..=0x202e or 0x2066..=0x2069 => "direction"
  0x00..=0x1f or 0x7f..=0x9f         => "on one line"  // control characters
  0x2028 or 0x2029                   => "on one line"  // line and paragraph separators
  0x10fe80..=0x10feff                => "on one line"  // These stand for bytes that aren't text.
  else                               => none
}

test "of all Unicode, a name may hold all but a few characters, which are refused with their reason" {
  set_time_limit(120s)
  for code in 0..0x110000 {
    c = Char.of(u32(code)) else continue
    name = "ه{c}ما"
    if objection_to(code) is some(words) {
      expect refusals(name).all(refusal => refusal is some(text) and text.contains(words))
    } else {
      expect accepts(name) == [true, true, true]
      if unicode.is_default_ignorable(c) { expect is_taken(name, ["هما"]) }
    }
  }
}

test "a direction control is given as the reason, whatever else is wrong with the name" {
  name = each("", "two\nlines", "a".repeat(60)) + "\u{202e}"
  expect refusals(name).all(refusal => refusal is some(text) and text.contains("direction"))
}

test "a name that has a letter still needs 1 to 60 characters on one line" {
  expect accepts("a".repeat(60)) == [true, true, true]
  expect accepts(each("", "two\nlines", "a".repeat(61))) == [false, false, false]
}

// Each row is one sign to a reader, with the ways to type it.
fn signs() -> List<List<Text>> {
  letters: List<List<Text>> = [
    ["\u{6cc}", "\u{64a}", "\u{649}"],                       // yeh
    ["\u{626}", "\u{64a}\u{654}", "\u{6cc}\u{654}"],         // yeh with a hamza
    ["\u{6a9}", "\u{643}"],                                  // kaf
    ["\u{6af}"],                                             // gaf
    ["\u{627}"],                                             // alef
    ["\u{622}", "\u{627}\u{653}", "\u{627}\u{34f}\u{653}"],  // alef with a madda
    ["e", "E"],
    ["\u{e9}", "\u{c9}", "e\u{301}", "E\u{200b}\u{301}"],
    ["o", "O"],
    ["\u{43e}", "\u{41e}"],  // the Cyrillic o
    ["5"],
  ]

  (persian, arabic) = ("۰۱۲۳۴۵۶۷۸۹".char_list(), "٠١٢٣٤٥٦٧٨٩".char_list())
  letters + List.filled_by(10, i => ["{persian[i]}", "{arabic[i]}"])
}

// Spaces, the tatweel, and invisible characters from across Unicode.
const padding = " \u{a0}\u{2009}\u{3000}\u{640}\u{ad}\u{61c}\u{200b}\u{200c}\u{200d}\u{200e}\u{200f}\u{2060}\u{3164}\u{fe0f}\u{feff}\u{e0041}"

fn some_padding(edit dice: random.Rng) -> Text {
  choices = padding.char_list()
  List.filled_by(dice.below(3), _ => "{choices[dice.below(choices.size)]}").join("")
}

// One of the ways to type these signs, with padding around each.
fn typed(word: [List<Text>], edit dice: random.Rng) -> Text {
  var name = some_padding(edit dice)
  for ways in word {
    name.add(ways[dice.below(ways.size)])
    name.add(some_padding(edit dice))
  }

  name
}

// Whether a team is refused this name, in a league whose teams have those.
fn is_taken(name: Str, rivals: [Text]) -> Bool {
  teams = rivals.map(rival => league.Team { id: rival, name: Name(rival), coach: none })
  var joined = League { name: "L", phase: :open("code"), teams }
  new = json.decode<NewTeam>(json.object().put("invitation", "code").put("name", name).finish())
  joined.add_team("new", new.name, "bo") catch refusal {
    expect refusal.status == 409
    return true
  }

  expect joined.teams == teams + [league.Team { id: "new", name: Name(name), coach: "bo" }]
  false
}

test "a name is taken just if it reads like a rival's, however each was typed" (seed: u64) {
  set_time_limit(120s)
  var dice = random.new(seed)
  all = signs()
  stem = List.filled_by(dice.below(4), _ => all[dice.below(all.size)])
  theirs = dice.sample(all, 1 + dice.below(11))
  rivals = theirs.map(sign => typed(stem + [sign], edit dice))
  for sign in all {
    expect is_taken(typed(stem + [sign], edit dice), rivals) == theirs.has(sign)
  }
}

test "the house's name is taken, however it's typed" (seed: u64) {
  var dice = random.new(seed)
  word: List<List<Text>> = "housefive".char_list().map(c => ["{c}", "{unicode.upper_char(c)}"])
  expect is_taken(typed(word, edit dice), [])
  expect not is_taken(typed(word[1..], edit dice), [])
}
