import ./pattern { Pattern, Steps, steps }
import ./plan { Patterns, house_plan }

// The house plan with these patterns, each as its name and its steps.
pub fn plan_naming(written: [(Label, Str)]) -> Plan {
  patterns = written.map(((name, script)) => Pattern { name, steps: Steps(steps(script)) })
  Plan { ..house_plan(), patterns: Patterns(patterns) }
}

// The slow way to name habits: every name is written in, and earlier patterns overwrite later ones.
pub fn slowly_named(habits: [Habit], plan: Plan) -> List<Habit> {
  var labelled = copy habits
  for written in reverse plan.patterns {
    for edit habit in labelled {
      if written.name != "" and habit.steps == written.steps { habit.name = written.name }
    }
  }

  labelled
}

// The first is the start of the second, and the third is the second with one zone changed.
const scripts: List<Text> = [
  "pivot carries to c6",
  "pivot carries to c6,pivot shoots",
  "pivot carries to c7,pivot shoots",
  "pivot shoots",
]

fn seen_habits() -> List<Habit> {
  List.filled_by(4, i => Habit { steps: steps(scripts[i]), times: 9 - i / 2, goals: i })
}

fn names_by(written: [(Label, Str)]) -> List<Label?> {
  named(seen_habits(), plan_naming(written)).map(habit => habit.name)
}

test "a name goes only to exactly its own steps, as it was typed" {
  name = each("Lay-off", " lay\u{200c}OFF ", " ", "پرواز")
  expect names_by([(name, scripts[1])]) == [none, name, none, none]
  expect names_by([(name, scripts[0])]) == [name, none, none, none]
}

test "steps that are written twice get the first name that isn't empty" {
  expect names_by([("", scripts[3]), ("Zed", scripts[3]), ("Abe", scripts[3])])[3] == "Zed"
  expect names_by([("", scripts[3]), ("", scripts[3])])[3] is none
}

expect names_by([("Twin", scripts[2]), ("Twin", scripts[0])]) == ["Twin", none, "Twin", none]
expect named([], house_plan()).is_empty()

type Script = Int where 0 <= it < 4

test "any plan's names are those of the slow way" (drawn: [(Label, Bool, Script); 6]) {
  plan = plan_naming(
    drawn.map(((name, is_named, at)) => (if is_named { name } else { Label("") }, scripts[at][..]))
  )

  expect named(seen_habits(), plan) == slowly_named(seen_habits(), plan)
}
