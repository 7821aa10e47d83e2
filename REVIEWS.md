# Reviews

## 2027-01-09, of commit 091248d
**Tried,** with the built program: odd, doubled and broken sheets, reports fed back in, far dates, and
extreme options. 5,000 random maps and trails gave no panic, and each contractor's settlement matched
the whole one and added up. 7,500 simulated drives were billed honestly, and then with one row twice,
which found the two bugs below. Of their 40,761 honest rows, billed once, 3 had meters contradicted.
2,000 trips on one road settle in under 2 s. The slowest case was a 100 m grid at `--gps-error 100`,
where 400 positions took 13 s.

In both bugs, truck T drives at 10 m/s with its blade down, and reports every 10 s with no noise. It
is parked with its blade up for 10 minutes before and after. The rate is 100, and options are default.

### Bug 1. A trip that's billed twice takes money from the honest rows, if the truck plows out and back
**Input.** Road M is straight and 6 km long, with 300 m dead ends at 2, 3 and 4 km. T leaves 0 km at
03:00, clears the dead ends at 2 and 4 km, and turns at 6 km at 03:12. It clears the one at 3 km on the
way back, and is home at 03:23. Each row claims all of M, with the default direction, `either`.

| Row | Times | Without `copy` | Right | The program |
|-|-|-|-|-|
| `out` | 03:00 to 03:12 | supported, pay 600 | the same | partial, pay 500, refuse 100 |
| `back` | 03:12 to 03:23 | supported, pay 600 | the same | partial, pay 300, refuse 300 |
| `copy` | 03:00 to 03:12 | | contradicted, refuse 600 | partial, pay 400, refuse 200 |

**Why.** Rule 7 in NOTES.md gives the first of identical rows just what it would get alone, and
README.md says that it gets all of a broken trip. NOTES.md waives that if the truck plows the stretch
again. But the ticket that set the rule has no such exception, and here the second trip has an honest
row of its own. Both honest rows are told that their pass "already supports copy", so the dispatcher
can't tell which to strike. If another contractor bills `copy`, they're paid for 4 km of this work.

With up to two dead ends cleared each way, at whole kilometers, 25 of the 512 cases go wrong. This one
comes out right if the rows give their directions. But rows that give them failed too, on a 1 km and a
2 km road that were plowed out, back and out again.

### Bug 2. On a ring, a lap's second bill is mostly paid, and an honest row is refused instead
**Input.** Road M is a square ring of 4 km. T joins it at 1 km at 03:00, plows forward to the ring's
start, and then plows one full lap. The rows are `forward`, and are divided at the start, since
README.md says that a stretch can't run through it.

| Row | Stretch | Times | Without `copy` | Right | The program |
|-|-|-|-|-|-|
| `a` | 1 to 4 km | 03:00:00 to 03:05:00 | supported, pay 300 | the same | contradicted, refuse 300 |
| `b` | all | 03:05:00 to 03:11:40 | supported, pay 400 | the same | the same |
| `copy` | all | 03:05:00 to 03:11:40 | | contradicted, refuse 400 | partial, pay 300, refuse 100 |

**Why.** T plowed just the stretch of `a`, at just its times, and no other row bills that drive. Yet it
is refused in full as a double bill, while the lap's two rows are paid for 7 km.

### For the owner to decide
README.md or NOTES.md allows each of these, except the last. Each was seen, and could hurt someone.

**A contractor's report**
- **It can show another's name and rate,** against the ticket's "must hold". A name that ends in LLC
  is enough. With Northland billing as `Northland LLC`, Birch's report printed "already supports
  Northland-1" and "ruled pay: Northland gets 45.50 for this". A truck called `Northland-1` that Birch
  bills is shown too. This is the open question in NOTES.md.
- It can hide a contractor's own note. If Birch and Birch Bros both bill, "Birch Bros sent photos" is
  left out of Birch Bros' report, "as it names another contractor".
- If the example's C7 is billed by `birch`, `--contractor Birch` pays 63.00 and not 126.00, with no
  warning. The whole settlement would stop, since `birch` has no rate.

**Honest work is refused or held**
- Positions that are all far off the map contradict the claims. With the minus signs lost from the
  example's longitudes, all of Northland's 478.50 is refused, with no warning.
- A tracker that freezes for 25 minutes, is silent for 4 and comes back 6 km on, looks parked. The
  honest row in that time is refused in full.
- A contractor who bills someone else's truck, in an earlier row, is paid. Its owner is refused.
- A row that's 20 minutes late is refused in full if a side street broke its trip in half.
- A backward row through a ring's start is refused in full.
- Of an unbroken drive that's billed in halves, one half is held. So is 110 of an honest 400 if the
  truck in bug 2 plows and bills two laps, with no copy.
- Rows for 0 to 6 km and 0 to 5.99 km of one broken trip are each about half refused.
- At 30 s between positions, a stretch of up to 400 m was contradicted as "the blade was up", though it
  was plowed. Those are the 3 honest rows above.

**The wrong amount is paid, or a false bill isn't refused**
- A rate for `Main Street`, where the claims say `Main St`, goes unused: C1 is paid 120.00, not 136.50.
- Under the heading `RoadName`, Main St's rate is applied to every road. Under `start_km` and `end_km`,
  C4's 1 km is priced as 3 km.
- A whole-road claim whose road is misspelled has the price 0.00, even if it's ruled `pay`.
- A false claim is held, and not refused, if its times run past the truck's last position.
- A stretch that was plowed 35 minutes before a claim's times supports it, if the truck then paused
  and went on along that road.
- `--rulings A --rulings B` ignores A, with no warning.
