# plowcheck

Fits snowplow trucks' noisy positions to a road network, and compares the blade-down passes with what
contractors billed. It marks each claim supported, partial, contradicted or impossible to check, and
lists the work that nobody claimed. Given rates, it says what to pay, hold and refuse.

    stet build -o tmp/plowcheck
    tmp/plowcheck audit example/roads.geojson example/positions.csv example/claims.csv

    Claims (km)
    Claim  Truck  Road         Direction  Verdict              Claimed  Supported  Contradicted  Unchecked
    C1     T1     Main St      east       supported              3.000      2.978         0.000      0.022
    C2     T1     Main St      east       contradicted           3.000      0.000         2.986      0.014
    C3     T1     Frontage Rd  east       contradicted           2.000      0.000         2.000      0.000
    C4     T1     Main St      west       contradicted           1.000      0.000         0.583      0.417
    C5     T1     North Rd     west       partial                2.000      0.806         0.903      0.291
    C6     T2     Frontage Rd  east       supported              2.000      1.983         0.000      0.017
    C7     T2     North Rd     west       impossible to check    2.000      0.000         0.000      2.000

[The whole report](example/report.txt) goes on to the reasons, the unclaimed work and each
contractor's totals. `--csv` prints one sheet instead, and `routes` prints the fitted routes as
GeoJSON, to look at on a map:

    tmp/plowcheck audit example/roads.geojson example/positions.csv example/claims.csv --csv
    tmp/plowcheck routes example/roads.geojson example/positions.csv

Times are printed in UTC. The exit code is 0 whatever the verdicts are, 2 for a bad option or file,
a claim with no rate or a contractor with no claim, 3 if the output couldn't be written, and 141 if
its reader went away.

## Verdicts
Each claimed meter is one of these:
- **Supported:** the route covers it, between two blade-down positions, in a pass paired with the claim.
- **Contradicted:** the truck was tracked throughout the claim's times, and was elsewhere, had its
  blade up, went the other way, or made only a pass that another claim bills.
- **Unchecked:** the positions can't say. There was a long gap, the blade changed between two
  positions or wasn't reported, the positions fit no route, a parallel road fits nearly as well, the
  stretch could be plowed between two positions, or it's past the end of the road.

| Verdict | When |
|-|-|
| supported | At least 80% is supported, nothing is contradicted, and at most 100 m is hidden only by a long gap or by positions that fit no route |
| partial | Something is supported, but the claim falls short of that |
| contradicted | Nothing is supported, and something is contradicted |
| impossible to check | Nothing is supported or contradicted |

That 100 m doesn't count a stretch that lies between two positions with no long gap between them, even
if the tracker jumped over it.

A side street, a dropout or over 500 m with the blade up breaks a trip into several passes, which one
row can add up. If two rows bill that trip alike, the first gets all of it.

**Copies.** A copy is a row with an earlier row's truck, road, direction, stretch and times. Suppose
that without it, all rows for that truck and road are supported, and none of that plowing is unclaimed.
Then the copy changes no other row's verdict or pay. If several rows could be that copy, it's the last.
Identical rows for separate trips are each supported.

A copy can still take passes, and so pay, from another row:
- if even without it, some row for that truck and road isn't supported, or some of that plowing is
  unclaimed. One false row or one long gap anywhere in the sheet can be enough.
- now and then, if that truck and road have several needless copies, and also identical rows for
  separate trips. Not every way to tell them apart is tried.

A row whose times or stretch differ at all is no copy, and competes like any other. So if a reason says
that a pass "already supports" a double bill, strike that row and run the audit again.

| Option | Default | Meaning |
|-|-|-|
| `--gps-error METERS` | 10 | a position's typical error |
| `--max-gap TIME` | 3m | more time than this between positions is a long gap |
| `--slack TIME` | 5m | how far off a claim's times may be |
| `--enough PERCENT` | 80 | how much of a supported claim must be seen plowed |

**Where a route breaks.** A truck can leave a road where the map has no link, as to park or to cut
across to a frontage road. Its route is then broken, sooner than put a long run of positions on the
wrong road. Each piece is still connected, nothing is paid for the way between them, and nothing
nearby is contradicted at that time.

The threshold is that a break must improve the fit by 20. A position counts half the square of its
distance from its road, in units of `--gps-error`, and corners and detours count a little too. So by
default it takes **five positions** that are exactly on a road 30 m away, or nine if the route has to
break back again. Positions within 50 m of each other count as one. A shorter run can still be put on
the wrong road, and paid there. So can a run of any length that fits no other road in an allowed
direction, as on a lane that isn't on the map, since the map may just be a little off.

**A parked truck's wild position.** A lone position is ignored if the truck stands in one other spot,
to within 50 m, for at least a minute both before and after it. So a real dash out and back, from a
standstill and seen just once, is held too. The position is believed if its neighbors are a long gap
apart. A dead end that's cleared in passing is still supported.

## Settling the bills
`settle` takes the audit's options, and turns its findings into money:

    tmp/plowcheck settle example/roads.geojson example/positions.csv example/claims.csv \
      example/rates.csv --rulings example/rulings.csv

    Payments
    Claim  Contractor  Verdict               Rate   Price     Pay   Hold  Refuse
    C1     Northland   supported            45.50  136.50  136.50   0.00    0.00
    C2     Northland   contradicted         45.50  136.50    0.00   0.00  136.50
    C3     Northland   contradicted         40.00   80.00    0.00   0.00   80.00
    C4     Northland   contradicted         45.50   45.50    0.00  18.97   26.53
    C5     Northland   partial              40.00   80.00   32.24  11.64   36.12
    C6     Birch       supported            31.50   63.00   63.00   0.00    0.00
    C7     Birch       impossible to check  31.50   63.00   63.00   0.00    0.00

[The whole settlement](example/settlement.txt) goes on to the notes and each contractor's totals. C7
would be held but for its ruling. `--csv` prints just a row for each claim.

A length is worth its meters at the claim's rate, to the nearest cent, with halves rounded up. The
price is the worth of the claimed length. Pay is the worth of the paid meters, pay and hold together
are the worth of the paid and held meters, and the rest of the price is refused.

| Verdict | Supported meters | Unchecked meters | Contradicted meters |
|-|-|-|-|
| supported | paid | paid | |
| partial | paid | held, or paid if there are at most 100 | refused |
| contradicted | | held, or refused if there are at most 100 | refused |
| impossible to check | | held | |

That 100 is ten times `--gps-error`.

**Wrong times.** A contradicted claim is held in full if a pass stands in for it. That pass must:
- be listed as unclaimed, and support no claim;
- be by the claim's truck, on its road and in its direction;
- have plowed at least `--enough` of its stretch;
- have at most 2 hours between its times and the claim's, without slack.

Claims choose in sheet order. Each takes the nearest such pass in time that's still free, and the
earlier on a tie. Unclaimed work earns nothing else. One pass alone can stand in, so a broken trip may
not: its pieces aren't added up. Look at the audit's unclaimed work before you refuse such a bill.

**Rulings** are your own decisions. `pay` pays a claim's whole price, and `refuse` refuses what was
held. They apply last, and change no other claim.

## A report for one contractor
`--contractor NAME` makes either report one that you can send them, with or without `--csv`:

    tmp/plowcheck settle example/roads.geojson example/positions.csv example/claims.csv \
      example/rates.csv --rulings example/rulings.csv --contractor Birch

    Payments
    Claim  Contractor  Verdict               Rate  Price    Pay  Hold  Refuse
    C6     Birch       supported            31.50  63.00  63.00  0.00    0.00
    C7     Birch       impossible to check  31.50  63.00  63.00  0.00    0.00

    Notes
    Claim  Note
    C7     no positions from 2027-01-05T03:34:00Z to 2027-01-05T04:00:00Z
    C7     ruled pay: the foreman saw it plowed

    Totals
    Contractor   Price     Pay  Hold  Refuse
    Birch       126.00  126.00  0.00    0.00

    2 claims: pay 126.00, hold 0.00, refuse 0.00.

It has just their claims, and its totals count only those. An audit lists unclaimed work only for the
trucks that their claims name. Verdicts, money and the passes' numbers are as in the whole report.

NAME must match the claims sheet exactly, apart from spaces around it. Only their claims need a rate,
but a bad row in any sheet is still an error, whoever it belongs to.

**Others' names.** If two contractors bill one pass, a reason cites the other's claim as "another
contractor's claim", whatever its id. A ruling's reason is your own text, and is left out only if it has
another contractor's whole name. That goes by whole words, whatever their case, spacing and punctuation.
Part of a name goes uncaught, as `Acme` does for Acme Paving, and so does a claim's id or an amount that
you typed. So read the rulings' reasons before you send them.

## Files
**Roads** are a GeoJSON FeatureCollection with one LineString for each road. Its properties are `id`
and, optionally, `oneway`: `yes` for forward only, `-1` for backward only, or `no`. Forward is the
order of the line's points. Roads connect only where they share a point, so a bridge is no junction.

The other files are CSV, with columns in any order. Other columns are ignored. Times need a zone,
as in `2027-01-05T03:00:00Z` or `2027-01-04T21:00:00-06:00`.

**Positions** have `truck`, `time`, `lat`, `lon` and `blade`, which is `down` (or `1` or `true`), `up`
(or `0` or `false`), or empty if it isn't known. Rows may be in any order.

**Claims** have a row for each pass, with a unique `claim`, `contractor`, `truck`, `road`, `start` and
`end`. These columns are optional:
- `direction` is `north`, `east`, `south`, `west` (or `northbound` and so on), `forward`, `backward`,
  or `either`, which is the default.
- `from_km` and `to_km` give a stretch, measured from the road's first point. The default is all of it.

A claims sheet is refused if it seems to misspell one of those. That goes by a heading's first word,
which is its leading letters, in any case: `from` with no `from_km` column, `to` with no `to_km`, or
`dir` or `direction` with no `direction`. So `from km` and `Dir.` are caught, and `town` is ignored.
A misspelling with any other first word goes uncaught, as `fromkm`, `form_km`, `km_from`, `start_km`,
`directions` and `heading` do. That column is ignored, so its rows claim the whole road, or either way.

A stretch can't run through the start of a ring's line. On a ring, a row whose `from_km` is greater
than its `to_km` is impossible to check, unless its direction is `backward`. A backward row always
means the part between its two distances, so one that ran through the start is checked against the
rest of the ring, and may be contradicted.

**Rates** have `contractor`, `per_km` and, optionally, `truck` and `road`. A rate is from 0.01 to
100000, with at most two decimals. A claim takes its contractor's row that names both its truck and
its road, else just its road, else just its truck, else neither. Every claim that's printed needs a
rate, and no two rows may have the same contractor, truck and road.

A rates sheet is refused if a heading's first word is `truck` with no `truck` column, or `road` with no
`road` column. So `Truck ID` and `road_name` are caught. A misspelling with any other first word goes
uncaught, as `trucks` and `route` do. That column is ignored, so its rates apply to any truck or road.

**Rulings** have `claim`, `ruling`, which is `pay` or `refuse`, and a `reason` that isn't empty. Each
is on a claim in the claims sheet, and no claim may have two.

## What's proved, and what isn't
The proofs start from the files as they were read, and stop before anything is printed. They hold
whichever route is fitted. Reading, printing, which reasons are given, placing a claim on the map, and
that the fitted route is the one driven are only tested. That takes in where a route breaks, and which
positions are wild. Each 100 m below is ten times `--gps-error`.

**Proved, of routes and passes:**
- Each piece of a route is timed between two of its truck's positions, with no long gap between them.
  It's blade-down only if those two are, and any between them.
- No two pieces of a truck's routes overlap in time.
- A truck's passes hold each meter of road, in each direction, exactly as often as its routes plow it.
  No pass holds a meter twice.
- A pass's times include all of its plowing, and it begins and ends with plowing on its road.

Only tested: where each piece is put on the map, and so where the blade was down; where one pass ends
and the next begins; and that positions with the same time don't make one drive look like two.

**Proved, of the findings:**
- Each claim gets one verdict, and no observed pass supports two claims.
- A pass supports a claim only if it's by that truck, on that road and in that direction. Some of the
  pass must be within the claim's times and their slack, but the rest can be well outside them.
- The supported length is exactly the meters of the claimed stretch that its passes plowed, each
  counted once. So it never exceeds the claimed length, and none of it was driven in a long gap.
- The supported, contradicted and unchecked lengths are never negative, and add up to the claimed
  length.
- If a long gap touches a claim's times, neither the claim nor any meter of it is contradicted.
- The verdict agrees with the lengths, as in the table of verdicts. But if enough is supported and
  over 100 m is unchecked, the choice between supported and partial is only tested.
- Each meter of a pass either supports a claim or is listed once as unclaimed, and never both. A
  leftover may go unlisted only if it's at most 100 m, and at most half of its road.

It isn't proved that honest work is supported, or that false work is contradicted. Which passes a claim
gets, if any, is only tested, and so is whether the rest of it is contradicted or unchecked. That
includes keeping a broken trip together, keeping copies from other rows' passes, and sparing a claim
when a stuck tracker hides a gap, or when its pass went to another row that has a gap.

**Proved, of the payments:**
- A claim's price is its claimed length at its rate, to the nearest cent, with halves rounded up.
- Its pay, hold and refuse are never negative, and add up to that price.
- Whatever the rulings are, a supported claim is paid in full, and a partial one at least the worth of
  its supported meters. Without a ruling, no other claim is paid anything.
- Without a ruling, nothing is refused on a claim whose times a long gap touches, or on any other
  with no contradicted meters.
- A pass stands in only for a contradicted claim, and only if it meets the four conditions under
  "Wrong times". It supports no claim, and stands in for no other.

Only tested: which of its contractor's rates a claim takes; the rest of the split, including that
contradicted meters are refused; what a ruling or a stand-in does to the split; and that a claim gets
the nearest stand-in, or gets any.

**Proved, of a contractor's report:**
- The claims chosen for it are all of theirs and nobody else's, once each and in sheet order.
- Each of those claims takes one of that contractor's own rates.
- Given its rate and its ruling, a claim is settled just as in the whole report, whatever the others'
  rates and rulings are. The others' claims can still change what it's paid, since all of the sheet's
  claims compete for passes.
- The reasons in their findings cite no claim id but their own.
- There are totals for just the contractors who have claims in it, and each is the sum of their rows.

Only tested: picking out their verdicts, rulings and unclaimed work; that the rows which are added up
are the ones printed; and the summary. It isn't proved that the report is free of others' names, rates
and money. Those can get into a ruling's reason, as "Others' names" says above.

**Checked on every run:** each fitted route uses only connected roads, in their allowed directions.
The program stops rather than use a route that fails that check. It's proved that every route is
checked, that the check matches the rule, and that two roads count as connected only if they share a
point, to seven decimal places. Where a junction is along its road, and that none is missed, are only
tested.

A fitted route is the likeliest one, and can be wrong. test/storm.py simulates storms with 10 m of
noise, wild positions and outages, and checks the routes, verdicts and unclaimed work against the
truth. Its grid has frontage roads 45 m from the street. Its hills have bends, dead ends, rings,
bridges and one-way roads. With 200 trucks for a day:

| County | A position every | Honest claims | Supported | With any meter contradicted | False claims | Supported |
|-|-|-|-|-|-|-|
| grid | 30 s | 37,119 | 93% | 0 | 19,099 | 0 |
| grid | 2 min | 37,226 | 66% | 4 | 19,340 | 24, all on the frontage road |
| hills | 30 s | 45,421 | 89% | 1 | 10,428 | 0 |
| hills | 2 min | 46,282 | 60% | 160 | 9,666 | 38, all driven with the blade up |

Some more false claims come out partial: 2, 234, 1 and 5 in those four storms.

In 2 minutes a truck can go up a dead end and back, or raise and lower its blade, unseen. With
positions that sparse, look at `routes` before you dispute a bill for a short road.

test/storm.py also compares settlements with a plain model. With 20 trucks and a position every 30 s,
honest rows have 95% of their price paid, and none refused. If the whole sheet is 20 minutes late, 11
to 15% is still refused. Mostly no free pass has enough of the row's stretch, or the row catches part
of another trip and comes out partial, so that nothing can stand in.

It hasn't been tried on real trackers' data. 6.6 million positions and 113,000 claims
(slow/county.sh) take about 16 seconds and 1 GB on four cores, to audit or to settle. Pairing slows
down sharply if one truck's claims on one road all overlap in time: 2,000 of those take about 10
seconds. If some are copies, it's done again at least once, and at worst once for each copied row.
