import ./court { zone }
import ./positions { fresh }

fn rolls_ending(outcome: Challenge, style: Tackling, energy: Percent = 100) -> Int {
  defender = Seen { ..fresh(6, :fixo, "c5"), energy, form: 50 + energy / 2 }
  List
    .filled_by(100, roll => judge(defender, fresh(5, :pivot, "c5"), style, false, Roll(roll)))
    .count(challenge => challenge == outcome)
}

test "harder tackling wins more and fouls more" {
  outcome: Challenge = each(:won, :foul)
  expect rolls_ending(outcome, :careful)
    < rolls_ending(outcome, :firm)
    < rolls_ending(outcome, :hard)
}

expect rolls_ending(:won, :firm, energy: 20) < rolls_ending(:won, :firm)
expect rolls_ending(:foul, :firm, energy: 20) > rolls_ending(:foul, :firm)

expect card(:careful, each(false, true), Roll(each(0..100))) != :red
expect card(:hard, false, 0) == :red and card(:hard, true, 99) is none
expect card(:hard, false, 10) == :yellow and card(:hard, true, 10) == :second_yellow

expect award(zone("a5"), 5) == :free_kick and award(zone("a5"), 6) == :ten_metres
expect award(zone(each("b8", "c7", "d8")), each(1, 6)) == :penalty
