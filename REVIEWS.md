# Reviews

## 2027-01-09, at c8d2723
A second look, at what the review below left out. One small bug, and one question for the owner. No
lost data, wrong count, leak or panic was found. That review's bug and questions are still open.

### Bug: in a crowded lane, a defender is shown a chance that she doesn't have
- **Input:** `POST /practice/replay?from=278&limit=1` with `seed` 2. `plan` is the house's, and
  `opponent` is the house's with `"press": [{"on": "turnover", "cut": "pivot"}]`. See the pass at
  second 2088, from c6 to c3.
- **Right answer:** each of the four defenders can win the ball, and her `chance` is her real one.
  README.md calls it proved that "every defender who covers the lane has a chance at the ball". If
  the owner is content with the play as it is, README.md shouldn't say that.
- **What it did:** shirts 2, 3, 4 and 5 have the chances 53, 41, 6 and 41, which add up to 141 out of
  100. The first three use up every roll. So shirt 5, who's in the lane in the same zone as 2 and 3,
  can't win it, while shirt 4 can with her 6.
- **How much it matters:** over seeds 0 to 199, 53 of 60,077 passes and 133 of 19,319 shots had such
  a defender. By the chances shown she should have won about 59 of them, and she won none. It's
  commoner with more pressing. The ball is lost either way, so what changes is who wins it, and where
  the counter starts.

### For the owner to decide
**A fifth sending-off leaves a team short for the rest of the match.** NOTES.md and README.md say
that it's short for two minutes, and that a substitute then comes on, but by then the bench is empty.
Take the house plan with `hard` tackling, `rotate_below` 0 and a trigger on each of the six cues,
against the house. With `seed` 48, its fifth penalty ends at second 1428. It then has four players,
and later three, and ends the match with `allowed` at 5. Of seeds 0 to 199, 14 ended short in that
way. No limit on players is broken. If that's the rule, should NOTES.md give it?

Harmless:
- `POST /leagues/:id/season` with no body gets 400, though its one field is optional. `{}` works.
- The commentary has no line for half time.
- The house is easy to beat. With only "Into the pivot", and attacking from d2, e1, e4 and c3, a plan
  won all of 100 matches, by 17 goals to 2 on average. A press on `pass_to_left` that cuts `pivot`
  holds it to 4, so scouting answers it.

### What was tried
- **Upgrades:** leagues were saved by builds of e58fe6a, 05e9248 and d4f63fb, and then opened by this
  one after a kill. Replays, commentary, tables, plans and reports read the same, apart from patterns'
  names. Stand-ins from the old replays were accepted, and leagues with old blank names or a kick-off
  between milliseconds played their round.
- **Storage:** the journal and its small files were each cut short, removed and changed by a bit. The
  server either gave the same answers or refused to start. A linked folder worked, and a second server
  on one folder was refused. When writes failed at kick-off, the rounds waited, and were played once
  there was room. Damage to a merged table of replays wasn't tried.
- **Deleted accounts:** 150 deletions raced with joining, and left no team behind. In 24 more, the
  server was killed at the 204 and restarted after kick-off, and the deleted plan never played.
  Deleting 90 full leagues, with kills, left the other leagues' matches readable.
- **Load:** 100 leagues of 12 kicked off together while 24 coaches ran series, and all were played in
  6 seconds. With 640 series sent at once by 20 accounts, or 600 dropped by one, another coach was
  answered within 0.1 seconds.
- **Matches:** 500 with up to six sendings-off a side, checked by a separate script for line-ups,
  penalties, kicks, rotation and the commentary's times and scores. A search for extreme plans got no
  5xx. In 3,000 matches of the house against itself, home won 1,305 and away 1,297.
- **Input:** Persian account names and passwords, misspelled, null and repeated fields, odd steps,
  control characters in a pattern's name, a kick-off in Tehran time, and reusing a deleted account's name.

## 2027-01-09, at 87288a8
One small bug, and two questions for the owner. No lost data, wrong count, leak or panic was found.

### Bug: a name with a direction mark is refused, for a reason that isn't true
- **Input:** `POST /leagues` with `{"name": "W", "team": "هما\u200f"}`. U+200F is the invisible
  right-to-left mark, which can come along when Persian text is pasted. U+200E and U+061C do the
  same. A league's `name` and `POST /teams` are affected too.
- **Right answer:** 201. By README.md a name has 1 to 60 characters on one line and needs a letter,
  and this has four, with three letters. Joining under it beside "هما" should get 409 `name_taken`,
  since the comparison leaves out default ignorable characters. With U+200B or U+200C in its place,
  those are the answers. If the owner wants these marks refused, the reply and README.md should say so.
- **What it did:** 400 `team: must be 1 to 60 characters on one line`. The coach sees three letters
  on one line, and can't tell what to change.

### For the owner to decide
Both follow the rules as they're written. Each plan is the house's with the changes given, and played
the house in two series, over seeds 0 to 199.

1. **Sitting on the ball still spoils a match, and it wins.** NOTES.md says that there's no time limit
   on the ball. Have fixo attack from c2, left from c3, right from b5 and pivot from c1, with the one
   pattern `pivot carries to c1`, `hard` tackling and the press `{"on": "turnover", "cut": "right"}`.
   70 matches ended 0-0, and the house had 3.2 shots a match in place of 55. The plan won 87, drew 83
   and lost 30. A defender does come for the ball, as rule 7 says, but once she has won it, her team
   seldom keeps it. The ticket on sitting on the ball asked for fewer than 40 goalless matches and at
   least 15 shots. Its first plan still meets that, with 12 and 21. Is more needed?
2. **Scouting leaves out a try that's stopped during its first step.** With the one pattern
   `fixo carries to c8`, `fixo shoots`, over seeds 0 to 19, a series has 474 whole and 65
   `broken_off`. The replays show over 300 more that were tackled or fouled during the dribble. So the
   pattern seems to be finished 88% of the time, when it's under 55%. README.md said that every pattern
   that's drawn is counted, and now gives this limit. Should a coach be shown those tries?

Harmless or already settled:
- `"cut": "keeper"` is accepted, and does nothing.
- A pattern's name may have 120 bytes, or 60 Persian letters, which only the refusal tells you.
- "سیمرغ 1", and "سیمرغ ۱" in Arabic presentation forms, can each join beside "سیمرغ ۱". README.md
  allows other look-alikes.
- A deleted account's team lost its coach about 12 ms after the 204, and not with it.

### What was tried
- **Matches:** 1,134 practice replays of random plans, checked by a separate script for each pass's
  threats, players on court, penalties, cards, scores and each play's steps. Their series, with names,
  were counted again from the replays. Another 56,700 matches ran in series with no error.
- **Seasons,** on a copy whose only change was a week of three seconds: leagues of 1, 2, 11 and 12
  coaches played out, with the server killed 289 times, many of them around a kick-off. Every fixture,
  table and scouting report agreed with the replays, and every stand-in was accepted by a practice.
  A report or stand-in of 22 matches took about 30 ms.
- **Callers:** strangers, removed coaches and deleted accounts, repeats before and after a kill, and
  races to join, start a season and found an eleventh league. While one coach kept 32 long series
  going, a round was played and another coach's GETs took at most 11 ms.
- **Input:** the edges of seeds, `last`, `from`, kick-off times, steps and names, and README.md's examples.
