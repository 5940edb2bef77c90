import ./league { Result }
import ./team_names { Name }

fn played(home: Str, home_goals: Int, away_goals: Int, away: Str) -> Fixture {
  Fixture {
    round: 1,
    home,
    away,
    result: Result { kick_off: Moment.epoch(), home_goals, away_goals },
  }
}

fn table_after(fixtures: [Fixture]) -> List<Standing> {
  standings(["a", "b", "c", "d"].map(id => Team { id, name: Name(id), coach: none }), fixtures)
}

fn order_after(fixtures: [Fixture]) -> Text { table_after(fixtures).map(row => row.team).join("") }

expect order_after([Fixture { round: 1, home: "d", away: "a" }]) == "abcd"
expect order_after([played("a", 0, 1, "b"), played("c", 0, 2, "d")]) == "dbac"
expect order_after([played("a", 0, 1, "b"), played("c", 3, 4, "d")]) == "dbca"

test "a win is three points, and a draw is one" {
  fixtures = [played("a", 1, 4, "b"), played("b", 2, 2, "c"), played("b", 0, 1, "d")]
  expect table_after(fixtures)[0] == Standing {
    team: "b",
    name: "b",
    played: 3,
    won: 1,
    drawn: 1,
    lost: 1,
    goals_for: 6,
    goals_against: 4,
    points: 4,
  }
}
