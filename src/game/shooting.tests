import ./positions { fresh }

// How many of the hundred rolls are goals for the best striker.
fn goals(from: Str, defender: Str, kick: Kick = :open_play) -> Int {
  defenders = [fresh(1, :keeper, "c8"), fresh(6, :fixo, defender)]
  List
    .filled_by(100, roll => judge(fresh(5, :pivot, from), kick, defenders, Roll(roll)))
    .count(shot => shot.outcome == :goal)
}

expect goals("c7", "a1") > goals("c6", "a1") > goals("a6", "a1") > goals("c3", "a1")
expect goals("c6", "a1") > goals("c6", "c7") > goals("c6", "c6")
expect goals("c7", "c7", :penalty) == 81 and goals("c6", "c7", :ten_metres) == 46
