# Notes

## Rules that must always hold
1. Each pass is judged from where the defenders really stand at that moment.
2. A team never has more players on court than it's allowed, which is five, less one for each
   sending-off that's still being served. A player who was sent off never comes back.
3. A scouting report has only patterns that were really played, with exact counts of how often.
4. Nobody else can read or change my plan. Rivals see only what my team did on court.
5. Each fixture is played once, with the plans as they stood at kick-off, and its result never
   changes. The one exception is a plan whose coach has since deleted her account.
6. Nobody outside my league can see anything of it, so only its coaches watch and scout its teams.
7. A team that has had the ball for 30 seconds is never left alone with it: a defender is on the
   ball, or is heading for it.
8. No new team's name is blank to the eye, or the same as another's in its league by the comparison
   in README.md.
9. Every saved league, result and replay reads as it did before an upgrade. A saved name stays, and
   its league goes on working, even where a new one would be refused.
10. A stand-in comes only from what the team did on court in its matches. It has only patterns that
    were really played, and nobody's saved plan can change it.
11. A stand-in is always a plan that a practice accepts, just as it's returned.
12. Every number in a series is exactly what its single practices add up to.
13. A pattern's name is shown only beside exactly the steps that it was given to. Names change no
    count, and the order of no list.
14. Every chance that a new match shows, at a pass or a shot, is exactly the number of rolls on which
    that thing happens, and every defender who's listed has at least one.

## Other rules
Leagues
- A league has up to 12 teams, a coach has one team in it, and she can be in up to 10 leagues.
- The house's name is "House Five". It joins under that name even beside a saved team whose name
  reads the same.
- The blank hieroglyphs U+13441 and U+13442 don't count as a name's letter.
- The organiser is the coach who has been in the league longest.
- A league is one season, and nobody joins once it has started. The first kick-off is within a year,
  and is rounded down to the millisecond.
- Every team plays every other at home and away. The house makes up an odd number of teams.
- A win is three points and a draw one. Ties go by goal difference, goals, and then joining order.
- When a coach leaves a league or deletes her account, her plan is deleted. Before the season her
  team goes too, and the invitation is replaced. After that her team plays on by the house plan.
- An account can be deleted at any time, and its plan goes at once. So it doesn't play even a round
  that has kicked off and is overdue.
- Once a coach has left a league or been removed, repeating any earlier write of hers under its
  `idempotency-key` gets 409 `already_done`, and isn't done again.
- When its last coach leaves, a league is deleted, with its results and replays.
- From kick-off until the round has been played, changing a plan or leaving gets 409 `mid_round`.
- After an outage the overdue round is played at once. Later ones are put off by whole weeks if
  they'd leave less than a day to scout.

Matches
- A match is two halves of 20 minutes, in beats of three seconds. A kick takes a beat. A player
  covers one zone in a beat. If her energy is 35 or more, she covers two in a pattern's run, or when
  she's the one in a press who chases the ball or closes the lane.
- The keeper stays at c1, can cut out passes, and is never tackled. Patterns leave her out.
- In a crowded lane, the shares of the 100 rolls are rounded down. The rolls left over go one each
  to the defenders in the order listed, but first to any whose share is 0, so that rule 14 holds.
- The lowest rolls go to the defenders in that order, and the next to a stray ball or a goal.
- A foul in b8, c8, d8 or c7 is a penalty. Otherwise a team's sixth foul of a half, and each later
  one, is a ten-metre kick. A free kick from row 6 on is shot at goal. The player who was fouled
  takes it, or her substitute does.
- A red card or a second yellow leaves that role empty for two minutes, or until the team concedes
  while it's outnumbered. A goal ends only the oldest penalty. If there's a substitute, she then
  comes on at once, even if the ball is in play. Cards don't carry over to the next match.
- A team that's down to three players doesn't tackle, so it never has fewer.
- A pattern isn't drawn while one of its roles is empty. With none left, the team dribbles and
  shoots, which isn't scouted as a pattern.
- A player is rotated only if her partner has at least 10 more energy.
- The first trigger that fits starts a press, and no other fires until that press ends. It ends
  early if the ball changes hands or play stops.
- The player who closes a lane heads for its middle, or for the receiver if she's next to the ball.
- The 30 seconds on the ball count from when a team gets it, in play or at a restart, and from the
  start of each half. Passing, starting another pattern and being fouled don't restart them.
- The defender who goes to the ball then is whoever is nearest in that beat, or the lowest shirt of
  those who are equally near. It isn't a press: it has no extra effort or better tackling, and
  replays and scouting don't count it. While a press is on, the defenders move as the press says.

Scouting
- A pattern has been played when every step was carried out, even if the last pass was cut out or
  the shot missed. One that stopped earlier is reported in `broken_off`, as far as it got. That goes
  by the pattern that was drawn, even if those steps are all of a shorter one. So rivals can tell
  that more was planned, though not what.
- The pass that gets the ball to a pattern's starter counts in `lanes`, and not in the pattern.

Stand-ins
- The patterns are the first 12 in the scouting report, in its order, with empty names.
- One is a counter if, every time it was played whole, it was the first pattern (whole or broken
  off) in a spell on the ball that an outfield player won in play, with no foul before it. She wins
  it by a tackle, or by cutting out a pass or blocking a shot. Half time ends a spell.
- A weight is 10 times the pattern's count, divided by the highest count of its sort (counter or
  not), rounded up.
- A role attacks from where it most often stood at the first step of the stand-in's ordinary
  patterns. A runner or carrier counts where she set off. Broken-off tries don't count.
- It defends from the zone that's nearest, in a straight line, to its average position at the other
  team's passes, completed or not.
- Fixo, left, right and pivot choose their zones in that order, each taking its best that's still
  free. Ties go to the first of a1, a2, … e8. For a role that was never seen, all zones tie.
- The starters are those who began the latest of the matches. Deputies are paired with roles one at
  a time, taking the free role and free shirt that were seen together in the most events, with or
  without the ball. Ties go by that order of roles, and then the lowest shirt.
- There's a trigger for each of the report's `presses`, in its order. `up_to_row` is the ball's
  furthest row from the team's goal at which such a press began. The ball is then with the pass's
  receiver, or with whoever won it.

Series
- A series is reported as if scouting had watched its matches in the order of their seeds, so of
  two habits that are equally common, the one that was seen first comes first.
- `sent_off` counts red cards and second yellows.
- While it runs, other coaches are still answered and rounds are still played.
