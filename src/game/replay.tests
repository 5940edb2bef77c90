import ./court { zone }
import ./pattern { steps }

// The kind of play in which the pivot only ran to c7, when this was intended.
fn kind_after_one_run(intended: [Step]?) -> Kind {
  squad = Squad.new(plan.house_plan().posts)
  action: Action = :run(Move { by: :pivot, from: zone("c5"), to: zone("c7") })
  var recorder = Recorder.new()
  recorder.note(
    Event { second: 0, action, positions: Positions.new(squad, squad, 0) },
    squad,
    squad,
  )
  recorder.end_play(:home, intended)
  recorder.finish().plays[0].kind
}

expect kind_after_one_run(none) == :build_up
expect kind_after_one_run(steps("pivot runs to c7")) == :pattern
expect kind_after_one_run(steps("pivot runs to c7, fixo shoots")) == :broken_off
