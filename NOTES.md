# Notes

## Open questions
SPEC.md is a short brief, so these are decided for now, and the owner may want them otherwise.
- **How many players is a team allowed?** As in futsal: five, less one for each sending-off that's
  still being served.
- **When has a pattern been played?** When every step was carried out, even if the last pass was
  cut out or the shot missed. One that broke off earlier is reported apart, as far as it got.
- **Who may watch and scout?** Only the league's own coaches, who get in by an invitation code.

## Rules that must always hold
1. Each pass is judged from where the defenders really stand at that moment.
2. A team never has more players on court than it's allowed, and a player who was sent off never
   comes back.
3. A scouting report has only patterns that were really played, with exact counts of how often.
4. Nobody else can read or change my plan. Rivals see only what my team did on court.
5. Each fixture is played once, with the plans as they stood at kick-off, and its result never
   changes.
6. Nobody outside my league can see anything of it.
