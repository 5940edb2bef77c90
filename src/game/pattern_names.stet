// Puts a plan's names to the patterns that were counted. Replays don't record them.
import ./pattern { Label, Step }
import ./plan { Plan }
import ./scouting { Habit }

pub fn named(habits: [Habit], plan: Plan) -> List<Habit> {
  claim every habit in result { has_right_name(habit, plan) }

  // A name is only ever beside the steps that it was given to.
  claim every habit in result {
    if habit.name is some(name) {
      plan.patterns.any(written => written.name == name and written.steps == habit.steps)
    }
  }

  claim differ_only_in_names(result, habits)

  habits.map(habit => Habit { ..habit, name: name_for(habit.steps, plan) })
}

// It has the name of the first pattern with its steps whose name isn't empty, or else none.
pub spec fn has_right_name(habit: Habit, plan: Plan) -> Bool {
  written = plan.patterns
  name = habit.name else return written.all(it => it.steps != habit.steps or it.name == "")
  name != "" and any i in 0..written.size {
    written[i].steps == habit.steps
      and written[i].name == name
      and every j in 0..i { written[j].steps != habit.steps or written[j].name == "" }
  }
}

// They have the same steps and counts, in the same order.
pub spec fn differ_only_in_names(these: [Habit], those: [Habit]) -> Bool {
  these.size == those.size and every i in 0..these.size {
    these[i].steps == those[i].steps
      and these[i].times == those[i].times
      and these[i].goals == those[i].goals
  }
}

fn name_for(steps: [Step], plan: Plan) -> Label? {
  plan.patterns.first_where(it => it.steps == steps and not it.name.is_empty())?.name
}
