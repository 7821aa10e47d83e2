# Notes

## Open questions
- **Should any long gap shield a whole claim?** Today it does, if it touches the claim's times or
  their slack, even when the truck was too far away to reach the road. That is the safe reading of
  SPEC.md, but a contractor who bills whole-shift times and drops out once can't be contradicted.
  Such a claim gains no support from it.
- **May one drive be billed as two rows, for two halves of a road?** Today it may not, since one pass
  supports one claim. The other row is impossible to check, and its stretch is listed as unclaimed.
- **How is part of a ring billed, if it crosses the start of the ring's line?** Today it takes two
  rows, of which one can be supported. One row from 2.0 to 0.4 is read as 0.4 to 2.0, which is the
  rest of the ring, and is contradicted. It could be read as running on through the start.
- **Should a claim be contradicted if its whole drive could fit between two positions?** Today it can
  be, unless it's on a ring, or the truck's pace between its positions left time for it. A truck
  that shuttles up and down a dead end seems slower than it is, so with a position every 2 minutes
  some honest claims are contradicted. Assuming 50 km/h instead would spare them, but would leave
  false claims of up to 1.7 km unchecked too.
- **Should the likelier of two routes give support, if the other fits nearly as well?** Today it
  does, and the other can't be contradicted. With sparse positions that can support a parallel road,
  or the wrong way around a ring. Supporting neither would leave more honest claims unchecked.
- **Must the claimed stretch itself be plowed at the claimed time?** Today a pass counts in full if
  any of it falls within the claim's times and their slack. So on a long road, a stretch is supported
  by plowing that was done an hour earlier in the same pass. It's still paid only once.
- **Should a broken pass that is billed twice all go to one row?** Today its pieces may be shared out,
  which leaves both rows partial and partly contradicted. Two honest rows with overlapping times may
  also get each other's pieces, which leaves one partial. The total is never more than was plowed.
- **Are the thresholds the county's?** SPEC.md gives none, and no file formats. A long gap is over
  3 minutes, a sheet's times may be 5 minutes off, and a supported claim is at least 80% seen.
- **Whose truck is it?** No file says, and ids are taken to be unique across the county. If two
  contractors bill one truck's pass alike, the earlier row is supported and the other contradicted.

## Rules that must always hold
1. A truck's route uses only connected roads, in their allowed directions.
2. One observed pass supports at most one claim.
3. A claim's supported length never exceeds its claimed length.
4. A long gap in positions is never treated as proof that work was skipped.
5. Only the claimed truck's blade-down work, on the claimed road, in the claimed direction and at
   the claimed time, supports a claim.
6. Every claim gets one verdict, and plowing that supports no claim is listed.

## Other rules
The 50 m and 100 m below are 5 and 10 times `--gps-error`.

- A position is fitted only to a road within 50 m, and no route between two positions is over
  100 m longer than 120 km/h allows.
- A truck that stays within 50 m is standing, and plows nothing.
- If the blade changes within those 50 m, the way from where they began to the change is unchecked.
- Of positions with the same time, only one is fitted, and the blade is known only if they agree. If
  they are over 50 m apart, nothing within 50 m of any of them is contradicted at that time.
- A truck may turn around anywhere on a two-way road.
- One wild position is ignored. After two in a row, the stretch between their neighbors is unchecked.
  But if those neighbors are a long gap apart, as with a position every 2 minutes, a wild position
  is believed if the truck could have driven there. So is a route's first or last.
- A position at 0, 0 or with no coordinates is dropped, as is an exact repeat.
- The time before a truck's first position and after its last is a long gap.
- Nothing is contradicted if, at the claim's times, the positions fit no route near the claimed road,
  or the trail breaks with an impossible jump. It always breaks if the truck seemed to stand for over
  3 minutes, then jumps and carries on from there, as when a stuck tracker recovers.
- Nothing on a ring is contradicted if the truck moved on it, with its blade not known to be up, and
  at 50 km/h could have gone over halfway around between two positions.
- A pass ends when the truck leaves the road, turns around, completes a lap, or doesn't plow for
  over 30 minutes. A brief lift of the blade doesn't end it, and nor does the point where a ring's
  line starts.
- A claim may add up several passes, as after a detour. A stretch counts once, however many cover it.
- Claims compete for a pass by the length that it would support, then by how well the times agree,
  then by row.
- A pass that went to another claim doesn't contradict this one wherever that claim's own drive may
  be unseen, in a long gap or in any other way, or may in turn have gone to such a claim.
- Up to 100 m is noise: it isn't paired, contradicted or listed as unclaimed, unless the claim or the
  road is about that short itself.
- A claim is impossible to check if its road isn't on the map, doesn't run toward its compass
  heading, or ends more than 100 m before its stretch does. That 100 m is fixed.
- A compass heading goes by the line from the road's first point to its last, so a ring has none. If
  the claimed stretch runs the opposite way, the claim is impossible to check.
- Ids of roads and trucks must match exactly, apart from spaces around them.
