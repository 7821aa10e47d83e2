# Reviews
Each review is of the commit that it names. Bugs 1 to 5 have since been fixed, and a contractor's report
no longer gives another's claim id. The owner settled the other questions as the program stood.

## 2027-01-09, of commit 091248d
**Tried,** with the built program: odd, doubled and broken sheets, reports fed back in, far dates, and
extreme options. 5,000 random maps and trails gave no panic, and each contractor's settlement matched
the whole one and added up. 7,500 simulated drives were billed honestly, and then with one row twice,
which found the two bugs below. Of their 40,761 honest rows, billed once, 3 had meters contradicted.
2,000 trips on one road settle in under 2 s. The slowest case was a 100 m grid at `--gps-error 100`,
where 400 positions took 13 s.

In both bugs, truck T drives at 10 m/s with its blade down, and reports every 10 s with no noise. It
is parked with its blade up for 10 minutes before and after. The rate is 100, and options are default.

### Bug 1. A trip that's billed twice takes money from the honest rows, if the truck plows out and back
**Input.** Road M is straight and 6 km long, with 300 m dead ends at 2, 3 and 4 km. T leaves 0 km at
03:00, clears the dead ends at 2 and 4 km, and turns at 6 km at 03:12. It clears the one at 3 km on the
way back, and is home at 03:23. Each row claims all of M, with the default direction, `either`.

| Row | Times | Without `copy` | Right | The program |
|-|-|-|-|-|
| `out` | 03:00 to 03:12 | supported, pay 600 | the same | partial, pay 500, refuse 100 |
| `back` | 03:12 to 03:23 | supported, pay 600 | the same | partial, pay 300, refuse 300 |
| `copy` | 03:00 to 03:12 | | contradicted, refuse 600 | partial, pay 400, refuse 200 |

**Why.** Rule 7 in NOTES.md gives the first of identical rows just what it would get alone, and
README.md says that it gets all of a broken trip. NOTES.md waives that if the truck plows the stretch
again. But the ticket that set the rule has no such exception, and here the second trip has an honest
row of its own. Both honest rows are told that their pass "already supports copy", so the dispatcher
can't tell which to strike. If another contractor bills `copy`, they're paid for 4 km of this work.

With up to two dead ends cleared each way, at whole kilometers, 25 of the 512 cases go wrong. This one
comes out right if the rows give their directions. But rows that give them failed too, on a 1 km and a
2 km road that were plowed out, back and out again.

### Bug 2. On a ring, a lap's second bill is mostly paid, and an honest row is refused instead
**Input.** Road M is a square ring of 4 km. T joins it at 1 km at 03:00, plows forward to the ring's
start, and then plows one full lap. The rows are `forward`, and are divided at the start, since
README.md says that a stretch can't run through it.

| Row | Stretch | Times | Without `copy` | Right | The program |
|-|-|-|-|-|-|
| `a` | 1 to 4 km | 03:00:00 to 03:05:00 | supported, pay 300 | the same | contradicted, refuse 300 |
| `b` | all | 03:05:00 to 03:11:40 | supported, pay 400 | the same | the same |
| `copy` | all | 03:05:00 to 03:11:40 | | contradicted, refuse 400 | partial, pay 300, refuse 100 |

**Why.** T plowed just the stretch of `a`, at just its times, and no other row bills that drive. Yet it
is refused in full as a double bill, while the lap's two rows are paid for 7 km.

### For the owner to decide
README.md or NOTES.md allows each of these, except the last. Each was seen, and could hurt someone.

**A contractor's report**
- **It can show another's name and rate,** against the ticket's "must hold". A name that ends in LLC
  is enough. With Northland billing as `Northland LLC`, Birch's report printed "already supports
  Northland-1" and "ruled pay: Northland gets 45.50 for this". A truck called `Northland-1` that Birch
  bills is shown too. This is the open question in NOTES.md.
- It can hide a contractor's own note. If Birch and Birch Bros both bill, "Birch Bros sent photos" is
  left out of Birch Bros' report, "as it names another contractor".
- If the example's C7 is billed by `birch`, `--contractor Birch` pays 63.00 and not 126.00, with no
  warning. The whole settlement would stop, since `birch` has no rate.

**Honest work is refused or held**
- Positions that are all far off the map contradict the claims. With the minus signs lost from the
  example's longitudes, all of Northland's 478.50 is refused, with no warning.
- A tracker that freezes for 25 minutes, is silent for 4 and comes back 6 km on, looks parked. The
  honest row in that time is refused in full.
- A contractor who bills someone else's truck, in an earlier row, is paid. Its owner is refused.
- A row that's 20 minutes late is refused in full if a side street broke its trip in half.
- A backward row through a ring's start is refused in full.
- Of an unbroken drive that's billed in halves, one half is held. So is 110 of an honest 400 if the
  truck in bug 2 plows and bills two laps, with no copy.
- Rows for 0 to 6 km and 0 to 5.99 km of one broken trip are each about half refused.
- At 30 s between positions, a stretch of up to 400 m was contradicted as "the blade was up", though it
  was plowed. Those are the 3 honest rows above.

**The wrong amount is paid, or a false bill isn't refused**
- A rate for `Main Street`, where the claims say `Main St`, goes unused: C1 is paid 120.00, not 136.50.
- Under the heading `RoadName`, Main St's rate is applied to every road. Under `start_km` and `end_km`,
  C4's 1 km is priced as 3 km.
- A whole-road claim whose road is misspelled has the price 0.00, even if it's ruled `pay`.
- A false claim is held, and not refused, if its times run past the truck's last position.
- A stretch that was plowed 35 minutes before a claim's times supports it, if the truck then paused
  and went on along that road.
- `--rulings A --rulings B` ignores A, with no warning.

## 2027-01-09, second review, of commit 336b020
The review above found its bugs in pairing, so this one looked mostly at how routes are fitted. The
code hasn't changed, so bugs 1 and 2 are still open, and these are numbered on from them.

**Tried,** with the built program: trucks that leave the map or cross it where it has no road, parked
trucks with their blades down, single wild positions, divided highways, two roads that share a line,
cul-de-sacs, and files that are cut short, linked or piped. These gave the three bugs below, and no
panic. No honest meter was contradicted in 3,000 out-and-back drives, billed with exact or shift-long
times, or in 6,000 drives across a grid that each had one wild position partway. One truck's 60 days,
with 18,000 claims, take 3 s. The slowest case was 2,095 claims that each gave a whole week as their
times, at 28 s.

In these bugs, truck T drives at 10 m/s, and reports every 10 s with no noise, unless it says otherwise.
It is parked with its blade up for 10 minutes before and after. The rate is 100, and options are default.

In bugs 3 and 4, highway H runs 12 km due east, and frontage road F runs beside it, 30 m to the north.
Both are two-way, and they are joined only by a short road at each end. All rows are `east`.

### Bug 3. Where a truck stops can move all of its earlier plowing to a parallel road
**Input.** T leaves 0 km at 03:00, and plows H to 6 km. It drives on to 10 km with its blade up, and
parks in a lot 65 m north of H. Every position from before it turns off is exactly on H.

| Row | Stretch | Times | If T parks on H | Right | The program |
|-|-|-|-|-|-|
| `h` | H, 0 to 6 km | 03:00 to 03:10 | supported, pay 600 | the same | contradicted, refuse 600 |
| `f` | F, 0 to 6 km | 03:00 to 03:10 | contradicted, refuse 600 | the same | supported, pay 600 |

**Why.** SPEC.md says that the route tells parallel roads apart, and README.md contradicts a claim only
if the truck was elsewhere. All 61 positions in the rows' times are on H, and the lot is 4 km further
on. Yet `routes` puts all 10 km on F, and nothing warns of a doubt. Each row gets the same answer if
it's alone on the sheet.

The same happens if T goes 600 m up a driveway that isn't on the map. It also happens if T never leaves
H, and just one position is 60 m north of it: the one at 10 km, when that's its last, or its last before
a 5 minute gap. NOTES.md lets a route's last position be believed, but here it outweighs a hundred others.

With 10 m of noise, `f` was supported in 91 of 100 runs of the lot, and `h` was held in 90. With a
position every 30 s, `f` was supported in 87, and `h` was contradicted in 23.

### Bug 4. A truck that cuts across to a parallel road is kept on the one that it left
**Input.** T leaves 0 km at 03:00, and plows H to 6 km. It lifts its blade, and crosses to F through a
forecourt that isn't on the map. It waits there for 40 minutes, and then plows F from 6 to 8 km.

| Row | Stretch | Times | If the crossing is on the map | The program |
|-|-|-|-|-|
| `h` | H, 0 to 6 km | 03:00:00 to 03:10:00 | supported, pay 600 | the same |
| `f` | F, 6 to 8 km | 03:50:03 to 03:53:23 | supported, pay 200 | contradicted, refuse 200 |

**Right.** `f` is supported, or at worst held, since no connected route fits the crossing.

**Why.** Every position in the times of `f` is exactly on F, with the blade down, and so are those of
the 40 minutes before. Yet its reason is "the truck's route leaves out a claimed stretch", and 1.9 km
of H is listed as unclaimed work. A false row for that part of H is supported, and paid 200.

### Bug 5. One wild position gets a parked truck paid for two passes
**Input.** Road M runs 3 km due east. T reports every 30 s, and stands at 1 km from 03:00 to 04:00 with
its blade resting down. Its one position at 03:30:00 is wild, and lands on M at 1.9 km.

| Row | Stretch | Times | Without the wild position | Right | The program |
|-|-|-|-|-|-|
| `e` | 1 to 1.9 km, `east` | 03:29 to 03:31 | contradicted, refuse 90 | nothing paid | supported, pay 90 |
| `w` | 1 to 1.9 km, `west` | 03:29 to 03:31 | contradicted, refuse 90 | nothing paid | supported, pay 90 |

**Why.** NOTES.md says that one wild position is ignored. Its exceptions are a route's first or last,
and neighbors that are a long gap apart, but these are 60 s apart. The route has T plow out and back at
108 km/h from a standstill. With 10 m of noise, both rows were supported in 97 of 100 runs.

### For the owner to decide
Each of these was seen, and isn't in the list above.

**Rows are lost, or shown to the wrong contractor**
- Two ditto marks (`"`) typed into a CSV file by hand make one cell of all that's between them, as CSV
  allows. If a notes column has them for the example's C2 and C3, C3 drops out of the settlement with no
  warning. In a rulings sheet they swallow other rulings, which aren't applied. Birch's report then
  printed Northland's row `C4,refuse,agreed at 45.50 a km` as part of its own note.
- A rates sheet that's cut short in its last number is accepted, so Birch's 31.50 is paid as 3.00.

**Honest work is held**
- With no double bill, a short row can take a long row's pass. T plows 0 to 6 km, clearing a side street
  at 3 km, and then plows back to 5 km. Both rows are honest, and say `either`. The first has 210 of its
  600 held, while its 3 to 5 km is listed as unclaimed.
- If two roads share a line, as where a highway runs along Main St, the shared part may go to either. An
  honest 5 km row with 3 km shared had over 310 of its 500 held.

**Work that wasn't seen is paid**
- A position with no coordinates is dropped even if it says that the blade is up. A 3 km row is paid in
  full though 16 such positions in a row, over half of its drive, say `up`.
- Plain 10 m noise can make laps for a truck that's parked with its blade down on a divided highway,
  between crossovers 200 m apart. In some runs of 8 hours, rows for the highway came out partial, and
  those for the crossovers supported.

**The map is misread with no warning**
- Its property names must be in lower case, unlike the sheets' headings, so `ONEWAY` is ignored. With
  `ID`, the features' own numbers are taken as the ids if they have any, and every whole-road claim is
  priced at 0.00.
