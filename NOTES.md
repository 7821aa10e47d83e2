# Notes

## Open questions
- **Should any long gap shield a whole claim?** Today it does, if it touches the claim's times or
  their slack, even when the truck was too far away to reach the road. That is the safe reading of
  SPEC.md, but a contractor who bills whole-shift times and drops out once can't be contradicted.
  Such a claim gains no support from it.
- **May one drive be billed as two rows, for two halves of a road?** Today it may not, since one pass
  supports one claim. The other row is impossible to check, and its stretch is listed as unclaimed.
  That goes for part of a ring too, which takes two rows if it crosses the start of the ring's line.
- **Should a claim be contradicted if its whole drive could fit between two positions?** Today it can
  be, unless it's on a ring, or the truck's pace between its positions left time for it. A truck
  that shuttles up and down a dead end seems slower than it is, so with a position every 2 minutes
  some honest claims are contradicted. Assuming 50 km/h instead would spare them, but would leave
  false claims of up to 1.7 km unchecked too.
- **Are the thresholds the county's?** SPEC.md gives none, and no file formats. A long gap is over
  3 minutes, a sheet's times may be 5 minutes off, and a supported claim is at least 80% seen.
- **Do two contractors ever share a truck id?** Ids are taken to be unique across the county.

## Rules that must always hold
1. A truck's route uses only connected roads, in their allowed directions.
2. One observed pass supports at most one claim.
3. A claim's supported length never exceeds its claimed length.
4. A long gap in positions is never treated as proof that work was skipped.
5. Only the claimed truck's blade-down work, on the claimed road, in the claimed direction and at
   the claimed time, supports a claim.
6. Every claim gets one verdict, and plowing that supports no claim is listed.

## Other rules
The 50 m and 100 m below are 5 and 10 times `--gps-error`.

- A position is fitted only to a road within 50 m, and no route is faster than 120 km/h.
- A truck that stays within 50 m is standing, and plows nothing.
- A truck may turn around anywhere on a two-way road.
- One wild position is ignored. After two in a row, the stretch between their neighbors is unchecked.
- A position at 0, 0 or with no coordinates is dropped, as is an exact repeat.
- The time before a truck's first position and after its last is a long gap.
- Nothing is contradicted if, at the claim's times, the positions fit no route near the claimed road,
  or the trail breaks with an impossible jump.
- Nothing on a ring is contradicted if the truck moved on it, with its blade not known to be up, and
  at 50 km/h could have gone over halfway around between two positions.
- A pass ends when the truck leaves the road, turns around, completes a lap, or doesn't plow for
  over 30 minutes. A brief lift of the blade doesn't end it, and nor does the point where a ring's
  line starts.
- A pass counts in full if any of it falls within the claim's times and their slack.
- A claim may add up several passes, as after a detour. A stretch counts once, however many cover it.
- Claims compete for a pass by the length that it would support, then by how well the times agree,
  then by row. A broken pass that is billed twice may be shared out, leaving both rows partial.
- A pass that went to another claim doesn't contradict this one if that claim's own drive may be in
  a long gap, or may in turn have gone to such a claim.
- Up to 100 m is noise: it isn't paired, contradicted or listed as unclaimed, unless the claim or the
  road is about that short itself.
- Where two routes fit almost equally, the likelier one gives support, and the other can't be
  contradicted.
- A claim is impossible to check if its road isn't on the map, doesn't run toward its compass
  heading, or ends more than 100 m before its stretch does. That 100 m is fixed.
- A compass heading goes by the line from the road's first point to its last.
- Ids of roads and trucks must match exactly, apart from spaces around them.
