# Reviews

## 2027-01-09, at 87288a8
One small bug, and two questions for the owner. No lost data, wrong count, leak or panic was found.

### Bug: a name with a direction mark is refused, for a reason that isn't true
- **Input:** `POST /leagues` with `{"name": "W", "team": "هما\u200f"}`. U+200F is the invisible
  right-to-left mark, which can come along when Persian text is pasted. U+200E and U+061C do the
  same. A league's `name` and `POST /teams` are affected too.
- **Right answer:** 201. By README.md a name has 1 to 60 characters on one line and needs a letter,
  and this has four, with three letters. Joining under it beside "هما" should get 409 `name_taken`,
  since the comparison leaves out default ignorable characters. With U+200B or U+200C in its place,
  those are the answers. If the owner wants these marks refused, the reply and README.md should say so.
- **What it did:** 400 `team: must be 1 to 60 characters on one line`. The coach sees three letters
  on one line, and can't tell what to change.

### For the owner to decide
Both follow the rules as they're written. Each plan is the house's with the changes given, and played
the house in two series, over seeds 0 to 199.

1. **Sitting on the ball still spoils a match, and it wins.** NOTES.md says that there's no time limit
   on the ball. Have fixo attack from c2, left from c3, right from b5 and pivot from c1, with the one
   pattern `pivot carries to c1`, `hard` tackling and the press `{"on": "turnover", "cut": "right"}`.
   70 matches ended 0-0, and the house had 3.2 shots a match in place of 55. The plan won 87, drew 83
   and lost 30. A defender does come for the ball, as rule 7 says, but once she has won it, her team
   seldom keeps it. The ticket on sitting on the ball asked for fewer than 40 goalless matches and at
   least 15 shots. Its first plan still meets that, with 12 and 21. Is more needed?
2. **Scouting leaves out a try that's stopped during its first step.** With the one pattern
   `fixo carries to c8`, `fixo shoots`, over seeds 0 to 19, a series has 474 whole and 65
   `broken_off`. The replays show over 300 more that were tackled or fouled during the dribble. So the
   pattern seems to be finished 88% of the time, when it's under 55%. README.md said that every pattern
   that's drawn is counted, and now gives this limit. Should a coach be shown those tries?

Harmless or already settled:
- `"cut": "keeper"` is accepted, and does nothing.
- A pattern's name may have 120 bytes, or 60 Persian letters, which only the refusal tells you.
- "سیمرغ 1", and "سیمرغ ۱" in Arabic presentation forms, can each join beside "سیمرغ ۱". README.md
  allows other look-alikes.
- A deleted account's team lost its coach about 12 ms after the 204, and not with it.

### What was tried
- **Matches:** 1,134 practice replays of random plans, checked by a separate script for each pass's
  threats, players on court, penalties, cards, scores and each play's steps. Their series, with names,
  were counted again from the replays. Another 56,700 matches ran in series with no error.
- **Seasons,** on a copy whose only change was a week of three seconds: leagues of 1, 2, 11 and 12
  coaches played out, with the server killed 289 times, many of them around a kick-off. Every fixture,
  table and scouting report agreed with the replays, and every stand-in was accepted by a practice.
  A report or stand-in of 22 matches took about 30 ms.
- **Callers:** strangers, removed coaches and deleted accounts, repeats before and after a kill, and
  races to join, start a season and found an eleventh league. While one coach kept 32 long series
  going, a round was played and another coach's GETs took at most 11 ms.
- **Input:** the edges of seeds, `last`, `from`, kick-off times, steps and names, and README.md's examples.
