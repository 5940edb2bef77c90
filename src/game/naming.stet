// Puts a plan's names to the patterns that were counted. Replays don't record them.
import ./pattern { Label, Step }
import ./plan { Plan }
import ./scouting { Habit }

pub fn named(habits: [Habit], plan: Plan) -> List<Habit> {
  habits.map(habit => Habit { ..habit, name: name_for(habit.steps, plan) })
}

fn name_for(steps: [Step], plan: Plan) -> Label? {
  plan.patterns.first_where(it => it.steps == steps and not it.name.is_empty())?.name
}
