# plowcheck

After a storm, contractors bill a county for each pass that their snowplows made along each road.
plowcheck is a command that checks those bills for the county's dispatcher. It fits the trucks' noisy
GPS positions to the road map, finds the passes that were made with the blade down, and compares them
with the contractors' claims. Given the contractors' rates, it also says what to pay, hold and refuse.

It hasn't been tried on real trackers' data, so read [Limits](#limits) before you refuse a bill.

## Audit a storm
You need three [files](#the-files): a map of the roads, the trucks' positions and a sheet of claims. The
folder example/ has a small storm. From the top of this project, build the command and audit that storm:

    stet build -o tmp/plowcheck
    tmp/plowcheck audit example/roads.geojson example/positions.csv example/claims.csv

The audit prints this report, with its times in UTC:

    Claims (km)
    Claim  Truck  Road         Direction  Verdict              Claimed  Supported  Contradicted  Unchecked
    C1     T1     Main St      east       supported              3.000      2.978         0.000      0.022
    C2     T1     Main St      east       contradicted           3.000      0.000         2.986      0.014
    C3     T1     Frontage Rd  east       contradicted           2.000      0.000         2.000      0.000
    C4     T1     Main St      west       contradicted           1.000      0.000         0.583      0.417
    C5     T1     North Rd     west       partial                2.000      0.806         0.903      0.291
    C6     T2     Frontage Rd  east       supported              2.000      1.983         0.000      0.017
    C7     T2     North Rd     west       impossible to check    2.000      0.000         0.000      2.000

    Where claims fall short
    Claim  Reason
    C2     the pass at that time already supports C1
    C3     the truck's route leaves out a claimed stretch
    C4     the blade was up
    C4     a stretch was driven, but the positions don't show whether it was plowed
    C5     the blade was up
    C5     a stretch was driven, but the positions don't show whether it was plowed
    C7     no positions from 2027-01-05T03:34:00Z to 2027-01-05T04:00:00Z

    Unclaimed work (km)
    Truck  Road      Direction  Start                 End                   Stretch      Plowed
    T1     East Ave  forward    2027-01-05T03:07:00Z  2027-01-05T03:07:40Z  0.198-0.600   0.402
    T2     East Ave  forward    2027-01-05T03:33:20Z  2027-01-05T03:33:30Z  0.030-0.134   0.104

    Totals (km)
    Contractor  Claimed  Supported  Contradicted  Unchecked
    Northland    11.000      3.784         6.472      0.744
    Birch         4.000      1.983         0.000      2.017

    7 claims: 2 supported, 1 partial, 3 contradicted, 1 impossible to check. 2 passes have unclaimed work.

Each claim gets one of four [verdicts](#verdicts). C1 is **supported**, because the truck was seen to
plow it. C2 is **contradicted**, because it bills the same pass again. C5 is **partial**, because the
blade was up for part of the way. C7 is **impossible to check**, because the tracker was silent. The
report also lists the work that nobody claimed.

Add `--csv` to get one sheet instead. To see where the trucks drove, print their fitted routes as
GeoJSON, and open that on a map:

    tmp/plowcheck routes example/roads.geojson example/positions.csv

## Settle the bills
`settle` makes the same audit, and turns its findings into money. It needs a sheet of rates. You can
also give it a sheet of rulings, which are your own decisions on claims:

    tmp/plowcheck settle example/roads.geojson example/positions.csv example/claims.csv \
      example/rates.csv --rulings example/rulings.csv

It prints this settlement:

    Payments
    Claim  Contractor  Verdict               Rate   Price     Pay   Hold  Refuse
    C1     Northland   supported            45.50  136.50  136.50   0.00    0.00
    C2     Northland   contradicted         45.50  136.50    0.00   0.00  136.50
    C3     Northland   contradicted         40.00   80.00    0.00   0.00   80.00
    C4     Northland   contradicted         45.50   45.50    0.00  18.97   26.53
    C5     Northland   partial              40.00   80.00   32.24  11.64   36.12
    C6     Birch       supported            31.50   63.00   63.00   0.00    0.00
    C7     Birch       impossible to check  31.50   63.00   63.00   0.00    0.00

    Notes
    Claim  Note
    C2     the pass at that time already supports C1
    C3     the truck's route leaves out a claimed stretch
    C4     the blade was up
    C4     a stretch was driven, but the positions don't show whether it was plowed
    C5     the blade was up
    C5     a stretch was driven, but the positions don't show whether it was plowed
    C7     no positions from 2027-01-05T03:34:00Z to 2027-01-05T04:00:00Z
    C7     ruled pay: the foreman saw it plowed

    Totals
    Contractor   Price     Pay   Hold  Refuse
    Northland   478.50  168.74  30.61  279.15
    Birch       126.00  126.00   0.00    0.00

    7 claims: pay 294.74, hold 30.61, refuse 279.15.

Broadly, work that was seen is paid, work that the positions rule out is refused, and the rest is held
for you to decide. C7 would have been held, but a ruling pays it. [Payments](#payments) has the exact
rules. With `--csv`, the settlement is just a row for each claim.

## Send a contractor their part
`--contractor NAME` cuts an audit or a settlement down to a report that you can send to that contractor:

    tmp/plowcheck settle example/roads.geojson example/positions.csv example/claims.csv \
      example/rates.csv --rulings example/rulings.csv --contractor Birch

It prints this settlement:

    Payments
    Claim  Contractor  Verdict               Rate  Price    Pay  Hold  Refuse
    C6     Birch       supported            31.50  63.00  63.00  0.00    0.00
    C7     Birch       impossible to check  31.50  63.00  63.00  0.00    0.00

    Notes
    Claim  Note
    C7     no positions from 2027-01-05T03:34:00Z to 2027-01-05T04:00:00Z
    C7     ruled pay: the foreman saw it plowed

    Totals
    Contractor   Price     Pay  Hold  Refuse
    Birch       126.00  126.00  0.00    0.00

    2 claims: pay 126.00, hold 0.00, refuse 0.00.

Read the rulings' reasons before you send it, since they're your own text.

## Options and exit codes
Every command takes these options:

| Option | Default | Meaning |
|-|-|-|
| `--gps-error METERS` | 10 | a position's typical error |
| `--max-gap TIME` | 3m | more time than this between positions is a long gap |
| `--slack TIME` | 5m | how far off a claim's times may be |
| `--enough PERCENT` | 80 | how much of a supported claim must be seen plowed |

The exit code is 0 whatever the verdicts are. It's 2 for a bad option or file, a claim with no rate or a
contractor with no claim. It's 3 if the output couldn't be written, and 141 if its reader went away.

## The files
**Roads** are a GeoJSON FeatureCollection with one LineString for each road. Its properties are `id`
and, optionally, `oneway`: `yes` for forward only, `-1` for backward only, or `no`. Forward is the
order of the line's points. Roads connect only where they share a point, so a bridge is no junction.

The other files are CSV, with columns in any order. Other columns are ignored. Times need a zone,
as in `2027-01-05T03:00:00Z` or `2027-01-04T21:00:00-06:00`.

**Positions** have `truck`, `time`, `lat`, `lon` and `blade`, which is `down` (or `1` or `true`), `up`
(or `0` or `false`), or empty if it isn't known. Rows may be in any order.

**Claims** have a row for each pass, with a unique `claim`, `contractor`, `truck`, `road`, `start` and
`end`. These columns are optional:
- `direction` is `north`, `east`, `south`, `west` (or `northbound` and so on), `forward`, `backward`,
  or `either`, which is the default.
- `from_km` and `to_km` give a stretch, measured from the road's first point. The default is all of it.

A stretch can't run through the start of a ring's line. On a ring, a row whose `from_km` is greater
than its `to_km` is impossible to check, unless its direction is `backward`. A backward row always
means the part between its two distances, in whichever order it gives them.

**Rates** have `contractor`, `per_km` and, optionally, `truck` and `road`. A rate is from 0.01 to
100000, with at most two decimals. A claim takes its contractor's row that names both its truck and
its road, else just its road, else just its truck, else neither. Every claim that's printed needs a
rate, and no two rows may have the same contractor, truck and road.

**Rulings** have `claim`, `ruling`, which is `pay` or `refuse`, and a `reason` that isn't empty. Each
is on a claim in the claims sheet, and no claim may have two.

**Misspelled headings.** A sheet is refused if it seems to misspell an optional column. That goes by a
heading's first word, which is its leading letters, in any case. In the claims, that's `from` with no
`from_km` column, `to` with no `to_km`, or `dir` or `direction` with no `direction`. In the rates, it's
`truck` with no `truck` column, or `road` with no `road`. So `from km`, `Dir.`, `Truck ID` and
`road_name` are caught, and `town` is ignored.

## How it decides
These are the main rules, and [NOTES.md](NOTES.md) has the finer ones.

### Verdicts
Each claimed meter is one of these:
- **Supported:** the route covers it, between two blade-down positions, in a pass paired with the claim.
- **Contradicted:** the truck was tracked throughout the claim's times, and was elsewhere, had its
  blade up, went the other way, or made only a pass that another claim bills.
- **Unchecked:** the positions can't say. There was a long gap, the blade changed between two
  positions or wasn't reported, the positions fit no route, a parallel road fits nearly as well, the
  stretch could be plowed between two positions, or it's past the end of the road.

| Verdict | When |
|-|-|
| supported | At least 80% is supported, nothing is contradicted, and at most 100 m is hidden only by a long gap or by positions that fit no route |
| partial | Something is supported, but the claim falls short of that |
| contradicted | Nothing is supported, and something is contradicted |
| impossible to check | Nothing is supported or contradicted |

That 100 m doesn't count a stretch that lies between two positions with no long gap between them, even
if the tracker jumped over it.

A pass counts in full if any of it is within the claim's times and their slack. A side street, a dropout
or over 500 m with the blade up breaks a trip into several passes, which one row can add up. A stretch
counts once, however many of them cover it. If two rows bill that trip alike, the first gets all of it.

### Copies
A copy is a row with an earlier row's truck, road, direction, stretch and times. Suppose that without
it, all rows for that truck and road are supported, and none of that plowing is unclaimed. Then the copy
changes no other row's verdict or pay. If several rows could be that copy, it's the last. Identical rows
for separate trips are each supported.

### Where a route breaks
A truck can leave a road where the map has no link, as to park or to cut across to a frontage road. Its
route is then broken, sooner than put a long run of positions on the wrong road. Each piece is still
connected, nothing is paid for the way between them, and nothing nearby is contradicted at that time.

The threshold is that a break must improve the fit by 20. A position counts half the square of its
distance from its road, in units of `--gps-error`, and corners and detours count a little too. So by
default it takes **five positions** that are exactly on a road 30 m away, or nine if the route has to
break back again. Positions within 50 m of each other count as one.

### A parked truck's wild position
A lone position is ignored if the truck stands in one other spot, to within 50 m, for at least a minute
both before and after it. So a real dash out and back, from a standstill and seen just once, is held
too. The position is believed if its neighbors are a long gap apart. A dead end that's cleared in
passing is still supported.

### Payments
A length is worth its meters at the claim's rate, to the nearest cent, with halves rounded up. The
price is the worth of the claimed length. Pay is the worth of the paid meters, pay and hold together
are the worth of the paid and held meters, and the rest of the price is refused.

| Verdict | Supported meters | Unchecked meters | Contradicted meters |
|-|-|-|-|
| supported | paid | paid | |
| partial | paid | held, or paid if there are at most 100 | refused |
| contradicted | | held, or refused if there are at most 100 | refused |
| impossible to check | | held | |

That 100 is ten times `--gps-error`.

**Wrong times.** A contradicted claim is held in full if a pass stands in for it. That pass must:
- be listed as unclaimed, and support no claim;
- be by the claim's truck, on its road and in its direction;
- have plowed at least `--enough` of its stretch;
- have at most 2 hours between its times and the claim's, without slack.

Claims choose in sheet order. Each takes the nearest such pass in time that's still free, and the
earlier on a tie. Unclaimed work earns nothing else.

**Rulings** are your own decisions. `pay` pays a claim's whole price, and `refuse` refuses what was
held. They apply last, and change no other claim, so a claim with a ruling keeps its stand-in.

### A contractor's report
The report has just their claims, and its totals count only those. An audit lists unclaimed work only
for the trucks that their claims name. Everyone's claims still compete for passes and stand-ins, even
those with no rate. So the verdicts, the money and the passes' numbers are as in the whole report.

NAME must match the claims sheet exactly, apart from spaces around it. Only their claims need a rate,
but a bad row in any sheet is still an error, whoever it belongs to.

If two contractors bill one pass, a reason cites the other's claim as "another contractor's claim",
whatever its id. A ruling's reason is left out only if it has another contractor's whole name. That goes
by whole words, whatever their case, spacing and punctuation.

## Limits
You can meet these with no warning from the program.

**Honest work can be refused.**
- Positions that are all far off the map, as when the longitudes have lost their minus signs, seem to
  show that the trucks were elsewhere. Their claims are refused.
- A tracker that freezes, and then falls silent, looks like a parked truck. Claims for the time when it
  was frozen are refused.
- In 2 minutes a truck can go up a dead end and back, or raise and lower its blade, unseen. With
  positions that sparse, look at `routes` before you dispute a bill for a short road.
- Only a single pass can stand in for a row with the wrong times, so a broken trip may not. Look at the
  audit's unclaimed work before you refuse such a bill.
- A backward row that ran through a ring's start is checked against the rest of the ring, and may be
  contradicted.

**The wrong road can be paid.**
- GPS error that drifts to one side for minutes can break a route onto a parallel road, which is then
  paid.
- A run of positions that's too short to break a route can be put on the wrong road, and paid there. So
  can a run of any length that fits no other road in an allowed direction, as on a lane that isn't on
  the map, since the map may just be a little off.

**A double bill can take pay from another row.** If a reason says that a pass "already supports" a
double bill, strike that row and run the audit again.
- A copy can take passes if, even without it, some row for that truck and road isn't supported, or some
  of that plowing is unclaimed. One false row or one long gap anywhere in the sheet can be enough.
- It can also do so now and then if that truck and road have several needless copies, as well as
  identical rows for separate trips. Not every way to tell them apart is tried.
- A row whose times or stretch differ at all is no copy, and competes like any other.

**A slip in a file can change the money.**
- A rate whose road is misspelled goes unused, so its claims take the contractor's next closest rate.
- A whole-road claim whose road is misspelled has no length. It's priced at 0.00, even if you rule
  `pay`.
- A row whose contractor is spelled differently, even as `birch` for `Birch`, drops out of their report.
- A heading that's misspelled in its first word goes uncaught, and its column is ignored. Under
  `fromkm`, `form_km`, `km_from`, `start_km`, `directions` or `heading`, the rows claim the whole road,
  or either way. Under `trucks` or `route`, the rates apply to any truck or road.
- A quoted cell may run over several lines, so two ditto marks (`"`) swallow the rows between them.
- A sheet that's cut short is accepted if its last row still reads, even in the middle of a number.
- The map's property names must be in lower case, so `ONEWAY` and `ID` are ignored.

**A ruling's reason can give away another contractor's business.** Part of a name goes uncaught, as
`Acme` does for Acme Paving, and so does a claim's id or an amount that you typed.

**Some sheets are slow.** A county's two-day storm, with 6.6 million positions and 113,000 claims, takes
8 or 9 seconds and under 1 GB on four cores, to audit or to settle. slow/county.sh measures that time.
But pairing slows down sharply if one truck's claims on one road all overlap in time, and 2,000 of those
have taken from 1 to 28 seconds. If some are copies, it's done again at least once, and at worst once
for each copied row.

## What's proved, and what's only tested
A proof covers every possible input, and a test covers only the inputs that it tries.

The proofs start from the files as they were read, and stop before anything is printed. They hold
whichever route is fitted. Reading, printing, which reasons are given, placing a claim on the map, and
that the fitted route is the one driven are only tested. That takes in where a route breaks, and which
positions are wild. Each 100 m below is ten times `--gps-error`.

**Proved, of routes and passes:**
- Each piece of a route is timed between two of its truck's positions, with no long gap between them.
  It's blade-down only if those two are, and any between them.
- No two pieces of a truck's routes overlap in time.
- A truck's passes hold each meter of road, in each direction, exactly as often as its routes plow it.
  No pass holds a meter twice.
- A pass's times include all of its plowing, and it begins and ends with plowing on its road.

Only tested: where each piece is put on the map, and so where the blade was down; where one pass ends
and the next begins; and that positions with the same time don't make one drive look like two.

**Proved, of the findings:**
- Each claim gets one verdict, and no observed pass supports two claims.
- A pass supports a claim only if it's by that truck, on that road and in that direction. Some of the
  pass must be within the claim's times and their slack, but the rest can be well outside them.
- The supported length is exactly the meters of the claimed stretch that its passes plowed, each
  counted once. So it never exceeds the claimed length, and none of it was driven in a long gap.
- The supported, contradicted and unchecked lengths are never negative, and add up to the claimed
  length.
- If a long gap touches a claim's times, neither the claim nor any meter of it is contradicted.
- The verdict agrees with the lengths, as in the table of verdicts. But if enough is supported and
  over 100 m is unchecked, the choice between supported and partial is only tested.
- Each meter of a pass either supports a claim or is listed once as unclaimed, and never both. A
  leftover may go unlisted only if it's at most 100 m, and at most half of its road.

It isn't proved that honest work is supported, or that false work is contradicted. Which passes a claim
gets, if any, is only tested, and so is whether the rest of it is contradicted or unchecked. That
includes keeping a broken trip together, keeping copies from other rows' passes, and sparing a claim
when a stuck tracker hides a gap, or when its pass went to another row that has a gap.

**Proved, of the payments:**
- A claim's price is its claimed length at its rate, to the nearest cent, with halves rounded up.
- Its pay, hold and refuse are never negative, and add up to that price.
- Whatever the rulings are, a supported claim is paid in full, and a partial one at least the worth of
  its supported meters. Without a ruling, no other claim is paid anything.
- Without a ruling, nothing is refused on a claim whose times a long gap touches, or on any other
  with no contradicted meters.
- A pass stands in only for a contradicted claim, and only if it meets the four conditions under
  "Wrong times". It supports no claim, and stands in for no other.

Only tested: which of its contractor's rates a claim takes; the rest of the split, including that
contradicted meters are refused; what a ruling or a stand-in does to the split; and that a claim gets
the nearest stand-in, or gets any.

**Proved, of a contractor's report:**
- The claims chosen for it are all of theirs and nobody else's, once each and in sheet order.
- Each of those claims takes one of that contractor's own rates.
- Given its rate and its ruling, a claim is settled just as in the whole report, whatever the others'
  rates and rulings are. The others' claims can still change what it's paid, since all of the sheet's
  claims compete for passes.
- The reasons in their findings cite no claim id but their own.
- There are totals for just the contractors who have claims in it, and each is the sum of their rows.

Only tested: picking out their verdicts, rulings and unclaimed work; that the rows which are added up
are the ones printed; and the summary. It isn't proved that the report is free of others' names, rates
and money. Those can get into a ruling's reason, as "Limits" says above.

**Checked on every run:** each fitted route uses only connected roads, in their allowed directions.
The program stops rather than use a route that fails that check. It's proved that every route is
checked, that the check matches the rule, and that two roads count as connected only if they share a
point, to seven decimal places. Where a junction is along its road, and that none is missed, are only
tested.

### How often it's right
A fitted route is the likeliest one, and can be wrong. test/storm.py simulates storms with 10 m of
noise, wild positions and outages, and checks the routes, verdicts and unclaimed work against the
truth. Its grid has frontage roads 45 m from the street. Its hills have bends, dead ends, rings,
bridges and one-way roads. With 200 trucks for a day:

| County | A position every | Honest claims | Supported | With any meter contradicted | False claims | Supported |
|-|-|-|-|-|-|-|
| grid | 30 s | 37,119 | 93% | 0 | 19,099 | 0 |
| grid | 2 min | 37,226 | 66% | 4 | 19,340 | 24, all on the frontage road |
| hills | 30 s | 45,421 | 89% | 1 | 10,428 | 0 |
| hills | 2 min | 46,282 | 60% | 160 | 9,666 | 38, all driven with the blade up |

Some more false claims come out partial: 2, 234, 1 and 5 in those four storms.

test/storm.py also compares settlements with a plain model. With 20 trucks and a position every 30 s,
honest rows have 95% of their price paid, and none refused. If the whole sheet is 20 minutes late, 11
to 15% is still refused. Mostly no free pass has enough of the row's stretch, or the row catches part
of another trip and comes out partial, so that nothing can stand in.

## Working on the code
src/main.stet reads the files and prints, and the work goes through these modules in order:

1. trail.stet fits each truck's positions to the roads, and passes.stet finds the passes in its routes.
2. audit.stet pairs those with the claims, and judges each claim. It states what an audit guarantees.
3. settlement.stet turns the findings into money.
4. excerpt.stet cuts the results down for one contractor, and report.stet and statement.stet word them.

A rule's tests are in the .tests file beside the module that has the rule. Impossible jumps touch
several modules, so they have src/jumps.tests. A change has to pass these:

    stet prove --thorough
    stet test --thorough --scripts
