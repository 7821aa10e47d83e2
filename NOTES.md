# Notes

## Rules that must always hold
1. A truck's route uses only connected roads, in their allowed directions.
2. One observed pass supports, or stands in for, at most one claim.
3. A claim's supported length never exceeds its claimed length.
4. A long gap in positions is never treated as proof that work was skipped. Without a ruling, nothing
   is refused on a claim whose times a long gap touches.
5. Only the claimed truck's blade-down work, on the claimed road, in the claimed direction and at the
   claimed time, supports a claim. So a truck isn't paid for a road that its positions plainly show it
   wasn't on. README.md gives the threshold.
6. Every claim gets one verdict, and plowing that supports no claim is listed.
7. A copy of a row takes no pay from rows that already account for all the plowing. README.md says when
   that's so. Whether or not they do, when a single trip is billed twice in identical rows, the first
   row gets just what it would get alone.
8. A claim's pay, hold and refuse are never negative, and add up to its price to the cent.
9. A contractor's report shows no other contractor's name, rate, money or claim id, apart from what the
   dispatcher typed in a ruling's reason. README.md gives that limit.
10. The totals in a contractor's report are the sums of its own rows.

## Other rules
The 50 m and 100 m below are 5 and 10 times `--gps-error`, unless they're said to be fixed.

### Positions and routes
- A position at 0, 0 or with no coordinates is dropped, even if it says that the blade is up. So is an
  exact repeat.
- A position is fitted only to a road within 50 m, and no route between two positions is over
  100 m longer than 120 km/h allows.
- A truck that stays within 50 m is standing, and plows nothing. If the blade changes within those
  50 m, the way from where they began to the change is unchecked.
- Of positions with the same time, only one is fitted, and the blade is known only if they agree. If
  they are over 50 m apart, nothing within 50 m of any of them is contradicted at that time.
- A truck may turn around anywhere on a two-way road.
- One wild position is ignored, unless it's on a road and fits a quick trip there and back. After two
  in a row, the stretch between their neighbors is unchecked. But if those neighbors are a long gap
  apart, as with a position every 2 minutes, a wild position is believed if the truck could have
  driven there. So is a route's first or last, unless breaking the route there fits better.
- The minute that a truck must stand on each side of a lone position, for that to be ignored, is fixed.
  It's measured from the position's neighbor, and can't take in a long gap or another wild position.
- If two roads share a line, the shared part may be fitted to either.
- Noise alone can make laps for a truck that's parked on a divided highway, between close crossovers.
- The likelier of two routes gives support. If the other fits nearly as well, it isn't contradicted.

### What the positions can't show
- Any long gap that touches a claim's times or their slack shields the whole claim, even if the truck
  was too far away to reach the road. The claim gains no support from it. The time before a truck's
  first position and after its last is a long gap.
- A drive that could fit between two positions can be contradicted, unless the truck's pace between
  its positions left time for it.
- Nothing is contradicted if, at the claim's times, the positions fit no route near the claimed road,
  or the trail breaks with an impossible jump. It always breaks if the truck seemed to stand for over
  3 minutes, then jumps and carries on from there, as when a stuck tracker recovers.
- A claim that's otherwise enough seen stays supported when an impossible jump hides the rest. On any
  other claim, the reason for a stretch that only such a jump hides is that the positions fit no route,
  with the time of the last position before the jump. That goes for a jump to a wild position too. Of
  several jumps, the first that passes over such a stretch is named, or else the first of all.
- Nothing on a ring is contradicted if the truck moved on it, with its blade not known to be up, and
  at 50 km/h could have gone over halfway around between two positions.
- A pass that went to another claim doesn't contradict this one wherever that claim's own drive may
  be unseen, in a long gap or in any other way, or may in turn have gone to such a claim.
- Up to 100 m is noise: it isn't paired, contradicted or listed as unclaimed, unless the claim or the
  road is about that short itself.

### Passes, and who gets them
- A pass ends when the truck leaves the road, turns around, completes a lap, doesn't plow for over
  30 minutes, or goes over 500 m in one go with its blade known to be up. That 500 m is fixed, and
  is counted afresh after any stretch where the blade is down or unknown. A shorter lift doesn't end
  a pass, and nor does an unreported blade or the point where a ring's line starts.
- An unbroken drive that is billed in halves supports one row. The other is impossible to check, and
  its stretch is listed as unclaimed.
- Claims compete for a pass by the length that it would support, then by how well the times agree,
  then by row. Times agree by how far the middle of the pass is outside the claim's. So a short honest
  row can take a pass from a long one, whose stretch is then partly held.
- Truck ids are unique in the county. If two contractors bill one truck's pass alike, the earlier row
  is supported and the other contradicted.

### Rows for the same stretch
- A copy that the other rows leave nothing to bill gets no pass, and the other rules on who gets a pass
  apply as if it weren't there. Directions are the same if they mean the same, as `east` and `forward`
  may, and a copy may be another contractor's.
- Of two rows for the same truck, road, direction and stretch, the later never holds a pass that
  would add as much to the earlier, apart from noise, if the earlier's times agree with it at least
  as well. A pass that would add only noise to the earlier counts as adding nothing.
- Such rows get a whole trip each if that supports more, so two honest trips that are broken at
  different places support both their rows. Rows whose stretches or directions differ at all may
  still share out a trip's pieces.
- On a single trip, a truck may plow again whatever is within a quarter of the claimed stretch of
  where it left off. If it repeats any other part, or a part across a ring's start, it's on a second
  trip, so rule 7 doesn't take it for a single one. Identical rows may then get a piece each.
- If a piece of a single trip would add a little to the first of identical rows, but only noise, none
  of those rows gets it.

### Placing a claim on the map
- A claim is impossible to check if its road isn't on the map, doesn't run toward its compass
  heading, or ends more than 100 m before its stretch does. That 100 m is fixed.
- A compass heading goes by the line from the road's first point to its last, so a ring has none. If
  the claimed stretch runs the opposite way, the claim is impossible to check.

### Settling
- A rate that no claim takes is allowed, even for a road that isn't on the map. A claim with no length
  or with a ruling still needs a rate.
- The time between a pass and a claim runs from the end of the one to the start of the other, and is
  0 if they overlap. It counts fractions of a second, which aren't printed.
- A name in a ruling's reason is looked for among the contractors in the claims sheet and the rates
  sheet. A contractor's own claim ids, trucks and roads are always shown as written.

### Reading the files
- Ids of roads, trucks and claims, and contractors' names, must match exactly, apart from spaces
  around them.
- A road with no `id` property takes its feature's id.
- A rate is written in digits, with at most two after its point. So `40.000`, `4e1` and `$40` are bad.
- A ruling's word may be in any case, as a direction's may.
- If `--rulings` is given twice, only the last file is read.
