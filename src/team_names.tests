// These tests take names as the routes do, from a request's JSON.
import json { Json }
import random
import tasks
import server/scenarios { kill, start, wait }
import ./league { League }
import ./leagues { NewLeague, NewTeam }
import ./main { with_server }
import ./scenes/helpers {
  found_league, found_named, join_league, matches_played, path_of, save_old_data, sign_up,
  start_season,
}

// What a name may be

fn refusal_of<T: Json + Owned>(body: Str) -> Text? {
  _ = json.decode<T>(body) catch refusal { return "{refusal}" }
  none
}

// Why each of the three fields that name something new refuses this text, if it does.
fn refusals(name: Str) -> List<Text?> {
  quoted = json.quote(name)
  [
    refusal_of<NewLeague>("\{\"name\":{quoted},\"team\":\"T\"}"),
    refusal_of<NewLeague>("\{\"name\":\"L\",\"team\":{quoted}}"),
    refusal_of<NewTeam>("\{\"invitation\":\"\",\"name\":{quoted}}"),
  ]
}

fn accepts(name: Str) -> List<Bool> { refusals(name).map(refusal => refusal is none) }

// The letters that show nothing by themselves: the tatweel, the Hangul fillers, and the two blanks
// among the Egyptian hieroglyphs.
const blank_letters = "\u{640}\u{115f}\u{1160}\u{3164}\u{ffa0}\u{13441}\u{13442}"

test "of all Unicode, just the letters and digits that can be seen are enough for a name" {
  set_time_limit(120s)
  for code in 0..0x110000 {
    c = Char.of(u32(code)) else continue
    is_enough = (unicode.is_letter(c) or unicode.is_digit(c)) and not blank_letters.contains("{c}")
    expect accepts("{c}") == [is_enough, is_enough, is_enough]
  }
}

// The words that have to be in the refusal of a name with this character, if it's refused.
table objection_to(code: Int) -> Str? {
  0x202a..=0x202e or 0x2066..=0x2069 => "direction"
  0x00..=0x1f or 0x7f..=0x9f         => "on one line"  // control characters
  0x2028 or 0x2029                   => "on one line"  // line and paragraph separators
  0x10fe80..=0x10feff                => "on one line"  // These stand for bytes that aren't text.
  else                               => none
}

test "of all Unicode, a name may hold all but a few characters, which are refused with their reason" {
  set_time_limit(120s)
  for code in 0..0x110000 {
    c = Char.of(u32(code)) else continue
    name = "ه{c}ما"
    if objection_to(code) is some(words) {
      expect refusals(name).all(refusal => refusal is some(text) and text.contains(words))
    } else {
      expect accepts(name) == [true, true, true]
      if unicode.is_default_ignorable(c) { expect is_refused_beside(name, ["هما"]) }
    }
  }
}

test "a direction control is given as the reason, whatever else is wrong with the name" {
  name = each("", "two\nlines", "a".repeat(60)) + "\u{202e}"
  expect refusals(name).all(refusal => refusal is some(text) and text.contains("direction"))
}

test "a name that has a letter still needs 1 to 60 characters on one line" {
  expect accepts("a".repeat(60)) == [true, true, true]
  expect accepts(each("", "two\nlines", "a".repeat(61))) == [false, false, false]
}

test "a saved name is 1 to 60 characters on one line, and may be Persian" {
  expect Name.of(each("شیرزنان تهران", "ستاره\u{200c}ها")) is not none
  expect Name.of(each("", "  ", "two\nlines", "a".repeat(61))) is none
}

// When two names read the same

// Each row is one sign to a reader, with the ways to type it.
fn signs() -> List<List<Text>> {
  letters: List<List<Text>> = [
    ["\u{6cc}", "\u{64a}", "\u{649}"],                       // yeh
    ["\u{626}", "\u{64a}\u{654}", "\u{6cc}\u{654}"],         // yeh with a hamza
    ["\u{6a9}", "\u{643}"],                                  // kaf
    ["\u{6af}"],                                             // gaf
    ["\u{627}"],                                             // alef
    ["\u{622}", "\u{627}\u{653}", "\u{627}\u{34f}\u{653}"],  // alef with a madda
    ["e", "E"],
    ["\u{e9}", "\u{c9}", "e\u{301}", "E\u{200b}\u{301}"],
    ["o", "O"],
    ["\u{43e}", "\u{41e}"],  // the Cyrillic o
    ["5"],
  ]

  (persian, arabic) = ("۰۱۲۳۴۵۶۷۸۹".char_list(), "٠١٢٣٤٥٦٧٨٩".char_list())
  letters + List.filled_by(10, i => ["{persian[i]}", "{arabic[i]}"])
}

// Spaces, the tatweel, and invisible characters from across Unicode.
const padding = " \u{a0}\u{2009}\u{3000}\u{640}\u{ad}\u{61c}\u{200b}\u{200c}\u{200d}\u{200e}\u{200f}\u{2060}\u{3164}\u{fe0f}\u{feff}\u{e0041}"

fn some_padding(edit dice: random.Rng) -> Text {
  choices = padding.char_list()
  List.filled_by(dice.below(3), _ => "{choices[dice.below(choices.size)]}").join("")
}

// One of the ways to type these signs, with padding around each.
fn typed(word: [List<Text>], edit dice: random.Rng) -> Text {
  var name = some_padding(edit dice)
  for ways in word {
    name.add(ways[dice.below(ways.size)])
    name.add(some_padding(edit dice))
  }

  name
}

// Whether a team is refused this name, in a league whose teams have those.
fn is_refused_beside(name: Str, rivals: [Text]) -> Bool {
  teams = rivals.map(rival => league.Team { id: rival, name: Name(rival), coach: none })
  var joined = League { name: "L", phase: :open("code"), teams }
  new = json.decode<NewTeam>(json.object().put("invitation", "code").put("name", name).finish())
  joined.add_team("new", new.name, "bo") catch refusal {
    expect refusal.status == 409
    return true
  }

  expect joined.teams == teams + [league.Team { id: "new", name: Name(name), coach: "bo" }]
  false
}

test "a name is taken just if it reads like a rival's, however each was typed" (seed: u64) {
  set_time_limit(120s)
  var dice = random.new(seed)
  all = signs()
  stem = List.filled_by(dice.below(4), _ => all[dice.below(all.size)])
  theirs = dice.sample(all, 1 + dice.below(11))
  rivals = theirs.map(sign => typed(stem + [sign], edit dice))
  for sign in all {
    expect is_refused_beside(typed(stem + [sign], edit dice), rivals) == theirs.has(sign)
  }
}

test "the house's name is taken, however it's typed" (seed: u64) {
  var dice = random.new(seed)
  word: List<List<Text>> = "housefive".char_list().map(c => ["{c}", "{unicode.upper_char(c)}"])
  expect is_refused_beside(typed(word, edit dice), [])
  expect not is_refused_beside(typed(word[1..], edit dice), [])
}

// On the whole server

test "a new name needs a letter or a digit that can be seen" with scenarios {
  with_server(() => {
    (ann, bo) = (sign_up("ann"), sign_up("bo"))
    league = found_league(bo)
    for blank in ["\u{200c}", "\u{200b}", "\u{3164}", "\u{2800}", "\u{640}", "⚽"] {
      refusals = [
        (found_named(ann, "Winter break", blank), "team"),
        (found_named(ann, blank, "Simorgh"), "name"),
        (join_league(ann, league, blank), "name"),
      ]

      for (refused, field) in refusals {
        expect refused.status() == 400 and refused.text_at("field") == field
      }
    }

    expect ann.get("/leagues").int_at("leagues.size") == 0
    expect found_named(ann, "Winter break", "⚽ 5").status() == 201
  })
}

test "a name is kept and shown as it was typed" with scenarios {
  name = each("شیر\u{200c}زنان", " \u{643}\u{640}اوه \u{665} FC")
  with_server(() => {
    ann = sign_up("ann")
    league = found_named(ann, name, "Homa")
    expect join_league(sign_up("bo"), league, name).status() == 201
    shown = ann.get(path_of(league))
    expect shown.text_at("name") == name and shown.text_at("teams.1.name") == name
  })
}

// The escapes are the left-to-right, right-to-left and Arabic letter marks.
test "a pasted name keeps its direction mark, which makes it no different" with scenarios {
  with_server(() => {
    (ann, bo) = (sign_up("ann"), sign_up("bo"))
    league = found_named(ann, "زمستان\u{200e}", "هما\u{200f}")
    expect league.status() == 201
    kill()
    start([])
    for shown in [league, ann.get(path_of(league))] {
      expect shown.text_at("name") == "زمستان\u{200e}"
      expect shown.text_at("teams.0.name") == "هما\u{200f}"
    }

    for name in ["هما", "\u{61c}هما"] {
      refused = join_league(bo, league, name)
      expect refused.status() == 409 and refused.text_at("error") == "name_taken"
    }

    expect join_league(bo, league, "کاوه\u{61c}").status() == 201
  })
}

test "a direction mark counts among the 60 characters, and isn't a letter" with scenarios {
  with_server(() => {
    ann = sign_up("ann")
    for team in ["\u{200f}", "ه".repeat(60) + "\u{200f}", "Ho\nma"] {
      refused = found_named(ann, "Winter break", team)
      expect refused.status() == 400 and refused.text_at("field") == "team"
    }

    expect found_named(ann, "Winter break", "ه".repeat(59) + "\u{200f}").status() == 201
    taken = found_named(ann, "Winter break", "House Five\u{200f}")
    expect taken.status() == 409 and taken.text_at("error") == "name_taken"
  })
}

test "a name with a direction control is refused, and the reply says why" with scenarios {
  with_server(() => {
    (ann, bo) = (sign_up("ann"), sign_up("bo"))
    league = found_named(ann, "Winter break", "Homa")
    refusals = [
      join_league(bo, league, "\u{202e}amoH"),
      found_named(bo, "\u{2067}زمستان\u{2069}", "Simorgh"),
    ]

    for refused in refusals {
      expect refused.status() == 400 and refused.text_at("field") == "name"
      expect refused.text_at("message").contains("direction")
    }

    expect ann.get(path_of(league)).int_at("teams.size") == 1
    expect bo.get("/leagues").int_at("leagues.size") == 0
  })
}

// The escapes are the Arabic yeh, the tatweel, the Arabic kaf and the Arabic five.
test "a name that passes for a rival's, or for the house's, is taken" with scenarios {
  with_server(() => {
    league = found_named(sign_up("ann"), "Winter break", "سیمرغ")
    for i, name in ["کاوه", "شیر زنان", "تیم ۵"] {
      expect join_league(sign_up("coach{i}"), league, name).status() == 201
    }

    wait(1h)  // Sign-ups from one address are paced.
    bo = sign_up("bo")
    look_alikes = ["س\u{64a}مرغ", "سی\u{640}مرغ", "\u{643}اوه", "شیرزنان", "تیم \u{665}"]
    refusals = look_alikes.map(name => join_league(bo, league, name))
      + ["HouseFive", "House Five\u{200c}"].map(team => found_named(bo, "Spring", team))

    for refused in refusals {
      expect refused.status() == 409 and refused.text_at("error") == "name_taken"
    }

    expect join_league(bo, league, "تیم ۶").status() == 201
  })
}

test "when two coaches want names that read the same, only one gets hers" with scenarios {
  with_server(() => {
    league = found_league(sign_up("ann"))
    (coaches, names) = ([sign_up("bo"), sign_up("cy")], ["سیمرغ", "س\u{64a}مرغ"])
    statuses = simulate(only: [], () => {
      tasks.map_index(2, i => join_league(coaches[i], league, names[i]).status())
    })

    expect statuses.has(201) and statuses.has(409)
  })
}

test "names that are already saved stay, and their league goes on working" with scenarios {
  names: List<Name> = ["سیمرغ", "س\u{64a}مرغ", "\u{200c}"]
  with_server(() => {
    ann = sign_up("ann")
    league = found_league(ann)
    path = path_of(league)
    for name in ["bo", "cy"] {
      expect join_league(sign_up(name), league, name).status() == 201
    }

    save_old_data(league.text_at("id"), :names("\u{200b}", names))

    expect join_league(sign_up("di"), league, "Homa").status() == 201
    expect start_season(ann, path).status() == 201
    wait(2m)
    expect matches_played(ann, path) == 2

    shown = ann.get(path)
    expect shown.text_at("name") == "\u{200b}"
    for i, name in names { expect shown.text_at("teams.{i}.name") == name }
  })
}
