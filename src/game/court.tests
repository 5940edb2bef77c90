pub fn zone(name: Str) -> Zone {
  Zone.read(name) else panic("a test names a zone that isn't there")
}

pub fn all_zones() -> List<Zone> {
  List.filled_by(40, i => Zone { file: File(i % 5 + 1), row: Row(i / 5 + 1) })
}

expect all_zones().all(each_zone => Zone.read("{each_zone}") == each_zone)
expect Zone.read(each("", "c", "f1", "a0", "a9", "C4", "c44", "é")) is none
expect zone("b2").flipped() == zone("d7")
expect zone("a1").toward(zone("b8"), 2) == zone("b3")

expect cover(zone("c2"), zone("c6"), zone("c4")) == :in_lane
expect cover(zone("c2"), zone("c6"), zone("d4")) == :beside_lane
expect cover(zone("c2"), zone("c6"), zone(each("e4", "c1", "c7", "b2"))) is none

// The same rule in plain geometry, by the nearest point of the lane.
pub fn measured_cover(ball: Zone, target: Zone, defender: Zone) -> Cover? {
  if defender == target { return :on_target }
  if defender == ball { return :on_ball }
  if ball == target { return none }

  (x, y) = (F64(defender.file - ball.file), F64(defender.row - ball.row))
  (end_x, end_y) = (F64(target.file - ball.file), F64(target.row - ball.row))
  angle = y.atan2(x) - end_y.atan2(end_x)
  ahead = x.hypot(y) * angle.cos()
  gap = (x.hypot(y) * angle.sin()).abs()
  rounding = 1e-9
  if ahead < rounding or ahead > end_x.hypot(end_y) + rounding or gap > 1.0 + rounding {
    return none
  }

  if gap > 0.5 + rounding { :beside_lane } else { :in_lane }
}

test "every lane agrees with plain geometry, and looks the same from either end" {
  zones = all_zones()
  for ball in zones {
    for target in zones {
      for defender in zones {
        found = cover(ball, target, defender)
        expect found == measured_cover(ball, target, defender)
        expect found == cover(ball.flipped(), target.flipped(), defender.flipped())
      }
    }
  }
}
