import ./court { zone }

// A fresh player, for the tests of other modules.
pub fn fresh(shirt: Shirt, role: Role, at: Str) -> Seen {
  Seen { shirt, role, zone: zone(at), energy: 100, form: 100 }
}

test "the defenders are seen from the attackers' end, without anyone who was sent off" {
  attack = Squad.new(plan.house_plan().posts)
  var defence = copy attack
  defence.send_off(4, 0)
  positions = Positions.new(attack, defence, 0)
  expect positions.attack.in_role(:left) == fresh(3, :left, "b3")
  expect positions.defence.in_role(:left) == fresh(3, :left, "d6")
  expect positions.defence.in_role(:right) is none and positions.defence.allowed == 4
}
