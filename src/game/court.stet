// The court is five files (a to e, left to right) by eight rows (1 to 8, own goal to theirs). Each
// team names the zones from its own end, so one team's b2 is the other's d7.

pub type File = Int where 1 <= it <= 5
pub type Row = Int where 1 <= it <= 8

pub data Zone { file: File, row: Row }

pub Zone is Shown, FromText {
  misfit = "must be a zone from a1 to e8"

  fn text(self) -> Text { "{Char(u8(@file - 1) + 'a')}{@row}" }

  fn read(text: Str) -> Zone? {
    [letter, digit] = text.bytes else return none
    Zone { file: try File.of(Int(letter) - 'a' + 1), row: try Row.of(Int(digit) - '0') }
  }
}

pub const own_goal = Zone { file: 3, row: 1 }
pub const their_goal = Zone { file: 3, row: 8 }

// The other team's name for this zone.
pub fn Zone.flipped(self) -> Zone { Zone { file: 6 - @file, row: 9 - @row } }

// Counts a diagonal move as one.
pub fn Zone.distance(self, other: Zone) -> Size {
  max((@file - other.file).abs(), (@row - other.row).abs())
}

// Where a player ends up who heads for `target`, and can cover `reach` zones.
pub fn Zone.toward(self, target: Zone, reach: u8) -> Zone {
  claim @distance(result) <= reach
  claim result.distance(target) == max(@distance(target) - reach, 0)

  Zone {
    file: File(target.file.clamp(@file - reach, @file + reach)),
    row: Row(target.row.clamp(@row - reach, @row + reach)),
  }
}

// Where a defender stands to close a lane: halfway along it, rounding toward the ball.
pub fn blocking_spot(ball: Zone, target: Zone) -> Zone {
  // She's in the lane, or on the receiver if there's no zone between the two.
  claim cover(ball, target, result)
    == if ball.distance(target) >= 2 { :in_lane } else { :on_target }

  if ball.distance(target) < 2 { return target }
  (across, up) = (target.file - ball.file, target.row - ball.row)
  proof middle_is_in_lane(across, up, across / 2, up / 2)
  Zone { file: File(ball.file + across / 2), row: Row(ball.row + up / 2) }
}

// Halfway to (a, b) is alongside the lane, and within half a zone of it.
proof fn middle_is_in_lane(a: Int, b: Int, x: Int, y: Int) {
  require a.abs() <= 4, b.abs() <= 7, max(a.abs(), b.abs()) >= 2, x == a / 2, y == b / 2

  claim 0 < a * x + b * y <= a * a + b * b
    and 4 * (a * y - b * x) * (a * y - b * x) <= a * a + b * b
}

// How a defender stands to the ball's path.
pub type Cover = on_ball | beside_lane | in_lane | on_target

// The lane is the straight line between the centres of two zones. A defender is in it if she's
// within half a zone of that line, and beside it if she's within one. Returns none if she's further
// off, or level with or behind the ball, or beyond the target.
pub fn cover(ball: Zone, target: Zone, defender: Zone) -> Cover? {
  // Nobody reaches a ball from across the court.
  claim if result is not none {
    min(ball.file, target.file) - 1 <= defender.file <= max(ball.file, target.file) + 1
      and min(ball.row, target.row) - 1 <= defender.row <= max(ball.row, target.row) + 1
  }

  // No ball goes through a defender unnoticed.
  claim if is_on_segment(defender, ball, target) { result is some(found) and found != :beside_lane }

  if defender == target { return :on_target }
  if defender == ball { return :on_ball }

  (across, up) = (target.file - ball.file, target.row - ball.row)
  (her_across, her_up) = (defender.file - ball.file, defender.row - ball.row)
  length_squared = across * across + up * up

  // These are her distances along the lane and from it, each times the lane's length.
  along = across * her_across + up * her_up
  aside = across * her_up - up * her_across
  if along <= 0 or along > length_squared { return none }
  if aside * aside > length_squared { return none }

  proof stays_near(across, up, her_across, her_up)
  proof stays_near(up, across, her_up, her_across)
  if 4 * aside * aside <= length_squared { :in_lane } else { :beside_lane }
}

spec fn is_on_segment(point: Zone, a: Zone, b: Zone) -> Bool {
  (point.file - a.file) * (b.row - a.row) == (point.row - a.row) * (b.file - a.file)
    and min(a.file, b.file) <= point.file <= max(a.file, b.file)
    and min(a.row, b.row) <= point.row <= max(a.row, b.row)
}

// A point (x, y) that's alongside the lane to (a, b), and within a zone of it, is at most one zone
// outside the lane's extent.
proof fn stays_near(a: Int, b: Int, x: Int, y: Int) {
  require 0 < a * x + b * y <= a * a + b * b
  require (a * y - b * x) * (a * y - b * x) <= a * a + b * b

  claim min(0, a) - 1 <= x <= max(0, a) + 1

  (length, along, aside) = (a * a + b * b, a * x + b * y, a * y - b * x)

  // x has a part along the lane, which is within its extent, and a part across it, of at most 1.
  prove x * length == a * along - b * aside
  product_is_bounded(b, aside, length)
  scaled_is_bounded(a, along, length, x, b * aside)
}

proof fn product_is_bounded(p: Int, q: Int, limit: Int) {
  require p * p <= limit, q * q <= limit

  claim -limit <= p * q <= limit
}

proof fn scaled_is_bounded(a: Int, along: Int, length: Int, x: Int, offset: Int) {
  require 0 < along <= length, -length <= offset <= length, x * length == a * along - offset

  claim min(0, a) - 1 <= x <= max(0, a) + 1
}
