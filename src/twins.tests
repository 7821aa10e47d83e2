import server/scenarios
import ./audit { audited, outcome, watched }
import ./claims { Claim }
import ./equator { Log, billed_twice, highway, times, with_lift }
import ./fixtures { claim_on, on_main, seconds }
import ./main { printed, rows_of, storm }
import ./network { Direction }
import ./positions { Blade, Position }

test "a trip that clears a side street, and is billed twice, goes to the first row" with scenarios {
  var log = Log((0, 0))
  log.drive([(3000, 0), (3000, 600), (3000, 0), (6000, 0)])
  claims: List<Text> = [
    "claim,contractor,truck,road,direction,start,end,town",
    "a,Acme,T,M,east,{times(0, 720)},Elm",
    "b,Acme,T,M,east,{times(0, 720)},Elm",
  ]
  files = storm(highway([3000]), [log.finished()], []).replacing("claims", claims.join("\n"))
  expect rows_of(files.audit("--csv")) == [
    "a,Acme,T,M,east,{times(0, 720)},0.000-6.000,supported,6.000,6.000,0.000,0.000,,"
      + "P1 at 2027-01-05T00:00:00Z; P4 at 2027-01-05T00:07:00Z,",
    "b,Acme,T,M,east,{times(0, 720)},0.000-6.000,contradicted,6.000,0.000,6.000,0.000,,,"
      + "the pass at that time already supports a",
    ",,T,S3000,forward,{times(300, 360)},0.000-0.600,unclaimed,,,,,0.600,"
      + "P2 at 2027-01-05T00:05:00Z,",
    ",,T,S3000,backward,{times(360, 420)},0.000-0.600,unclaimed,,,,,0.600,"
      + "P3 at 2027-01-05T00:06:00Z,",
  ]
}

test "a trip with a dropout goes to the first row, and the second isn't accused" with scenarios {
  var log = Log((0, 0))
  log.drive([(1800, 0)])
  log.report((4200, 0), "down", 240)
  log.drive([(6000, 0)])
  gap = "no positions from 2027-01-05T00:03:00Z to 2027-01-05T00:07:00Z"
  files = storm(highway(), [log.finished()], billed_twice(0, 600))
  expect rows_of(files.audit("--csv")) == [
    "a,Acme,T,M,east,{times(0, 600)},0.000-6.000,partial,6.000,3.600,0.000,2.400,,"
      + "P1 at 2027-01-05T00:00:00Z; P2 at 2027-01-05T00:07:00Z,{gap}",
    "b,Acme,T,M,east,{times(0, 600)},0.000-6.000,impossible to check,6.000,0.000,0.000,6.000,,,"
      + "the pass at that time already supports a; {gap}",
  ]
}

test "two trips that clear different side streets support both their rows" with scenarios {
  var log = Log((0, 0))
  log.drive([(1800, 0), (1800, 600), (1800, 0), (6000, 0)])
  log.report((6000, 0), "up")
  log.drive([(0, 0)], "up")
  log.report((0, 0), "down")
  log.drive([(4200, 0), (4200, 600), (4200, 0), (6000, 0)])
  expect storm(highway([1800, 4200]), [log.finished()], billed_twice(0, 2100)).audit() == printed([
    "Claims (km)",
    "Claim  Truck  Road  Direction  Verdict    Claimed  Supported  Contradicted  Unchecked",
    "a      T      M     east       supported    6.000      6.000         0.000      0.000",
    "b      T      M     east       supported    6.000      6.000         0.000      0.000",
    "",
    "Unclaimed work (km)",
    "Truck  Road   Direction  Start                 End                   Stretch      Plowed",
    "T      S1800  forward    2027-01-05T00:03:00Z  2027-01-05T00:04:00Z  0.000-0.600   0.600",
    "T      S1800  backward   2027-01-05T00:04:00Z  2027-01-05T00:05:00Z  0.000-0.600   0.600",
    "T      S4200  forward    2027-01-05T00:30:00Z  2027-01-05T00:31:00Z  0.000-0.600   0.600",
    "T      S4200  backward   2027-01-05T00:31:00Z  2027-01-05T00:32:00Z  0.000-0.600   0.600",
    "",
    "Totals (km)",
    "Contractor  Claimed  Supported  Contradicted  Unchecked",
    "Acme         12.000     12.000         0.000      0.000",
    "",
    "2 claims: 2 supported, 0 partial, 0 contradicted, 0 impossible to check. "
      + "4 passes have unclaimed work.",
  ])
}

test "one row adds up the stretches on either side of a town, and a copy gets neither"
    with scenarios {
  expect storm(highway(), [with_lift(3600)], billed_twice(0, 660)).audit() == printed([
    "Claims (km)",
    "Claim  Truck  Road  Direction  Verdict       Claimed  Supported  Contradicted  Unchecked",
    "a      T      M     east       partial         6.000      4.200         1.800      0.000",
    "b      T      M     east       contradicted    6.000      0.000         6.000      0.000",
    "",
    "Where claims fall short",
    "Claim  Reason",
    "a      the blade was up",
    "b      the pass at that time already supports a",
    "b      the blade was up",
    "",
    "Totals (km)",
    "Contractor  Claimed  Supported  Contradicted  Unchecked",
    "Acme         12.000      4.200         7.800      0.000",
    "",
    "2 claims: 0 supported, 1 partial, 1 contradicted, 0 impossible to check. "
      + "0 passes have unclaimed work.",
  ])
}

// What a truck does next, on its way east along Main. Distances are in units of 10 m.
type Event = plows(Ahead) | lifts(Ahead) | drops_out(Ahead) | goes_back(Back, Blade)
type Ahead = Int where 1 <= it <= 90
type Back = Int where 6 <= it <= 70
type Events = List<Event> where it.size <= 8

// One trip along all of Main. The truck never gets more than 700 m behind the furthest it has been.
fn eventful_trip(events: [Event]) -> List<Position> {
  var positions: List<Position> = [on_main(0, 0)], second = 0, east = 0, furthest = 0
  for event in events + List.filled(4, Event.plows(90)) {
    (goal, blade, wait) = match event {
      :plows(ahead) => (east + 10 * ahead, Blade.down, 60)
      :lifts(ahead) => (east + 10 * ahead, Blade.up, 60)
      :drops_out(ahead) => (east + 10 * ahead, Blade.down, 200)
      :goes_back(back, state) => (furthest - 10 * back, state, 60)
    }

    positions.push(on_main(second + 5, east, blade))
    second += 5 + wait
    east = goal.clamp(0, 3000)
    furthest = max(furthest, east)
    positions.push(on_main(second, east, blade))
  }

  watched(positions)
}

test "whatever breaks a trip, billing it again changes nothing for its first row" (events: Events) {
  positions = eventful_trip(events)
  billed = claim_on("main", 0, 3000, seconds(0, 65 * (events.size + 4)), each(:forward, none))
  alone = audited(positions, [billed]).findings[0]
  findings = audited(positions, [billed, Claim { ..billed, id: "C2" }]).findings
  expect outcome(findings[0]) == outcome(alone)
  expect findings[0].passes.sorted() == alone.passes.sorted()
  expect findings[0].reasons == alone.reasons
  if events.any(event => event is :drops_out(_)) { expect findings[1].contradicted == 0 }
}

// Rows for one stretch, each with its start and its length in minutes.
type Twins = List<(u8, u8)> where 2 <= it.size <= 4

fn time_outside(billed: Claim, pass: Pass) -> Duration {
  middle = pass.period.start + 2m
  (middle - min(max(middle, billed.period.start), billed.period.end)).abs()
}

test "no row holds a pass that an earlier one for its stretch has as good a right to" (
  twins: Twins,
  ends: (u8, u8),
  others: Drawn,
  driven: Drawn,
) {
  span = each(Span { low: 0, high: 2560 }, stretch_of(ends.0, ends.1))
  claims = twins.map(((minute, length)) => {
    start = 60 * (Int(minute) % 20)
    claim_on("main", span.low, span.high, seconds(start, start + 60 * (Int(length) % 20)))
  })
    + others.first_items(2)
      .map(((minute, a, b)) => { Claim { ..claim_at(minute % 20), span: stretch_of(a, b) } })
  passes =
    driven.map(((minute, a, b)) => Pass { ..pass_at(minute % 20), plowed: [stretch_of(a, b)] })
  passes_of = pair(claims, passes, Tolerances {}).passes_of
  noise = min(100, span.length() / 2)
  for later in 0..twins.size {
    for earlier in 0..later {
      for pass in passes_of[later] {
        to_earlier = added_by(pass, passes_of[earlier], claims[earlier], passes)
        to_later = added_by(pass, passes_of[later], claims[later], passes)
        expect to_earlier <= noise
          or to_earlier + noise < to_later
          or time_outside(claims[earlier], passes[pass]) > time_outside(claims[later], passes[pass])
          or not can_support(passes[pass], claims[earlier], Tolerances {})
      }
    }
  }
}

// A trip over 2400 m breaks after each of these many times 200 m, and a piece takes a minute.
type Break = Int where 1 <= it <= 11
type Breaks = List<Break> where it.size <= 4

fn broken_trip(minute: Int, breaks: [Break], direction: Direction) -> List<Pass> {
  var ends: List<Size> = [0] + breaks.sorted().map(each => 200 * each) + [2400]
  ends.dedup()
  if direction is :backward { ends.reverse() }
  List.filled_by(ends.size - 1, at => Pass {
    ..pass_at(0, min(ends[at], ends[at + 1]), max(ends[at], ends[at + 1])),
    direction,
    period: seconds(60 * (minute + at), 60 * (minute + at + 1)),
  })
}

// The row's times take in `earlier` and `later` more minutes than its trip.
data HonestTrip { breaks: Breaks, direction: Direction, earlier: Minutes, later: Minutes }
type Minutes = Int where 0 <= it <= 15
type HonestTrips = List<HonestTrip> where it.size <= 3

test "wherever honest trips are broken, each of their rows gets its whole stretch" (
  trips: HonestTrips,
  is_reversed: Bool,
) {
  is_either_way = each(false, true)
  var claims = List<Claim>(), passes = List<Pass>()
  for at, trip in trips {
    pieces = broken_trip(8 * at, trip.breaks, if is_either_way { trip.direction } else { :forward })
    period = seconds(60 * (8 * at - trip.earlier), 60 * (8 * at + pieces.size + trip.later))
    claims.push(claim_on("main", 0, 2400, period, if is_either_way { none } else { :forward }))
    passes += pieces
  }

  if is_reversed { claims.reverse() }
  for holder, own in pair(claims, passes, Tolerances {}).passes_of {
    expect unsupported(claims[holder], passes, own).is_empty()
  }
}

test "a later row keeps a piece that agrees better with its times, or is for another stretch" {
  halves = [pass_at(0, 0, 1000), pass_at(4, 1000, 2000)]
  expect held([claim_at(0), claim_at(4)], halves) == "[[0], [1]]"
  (high, counts) = each((2000, [2, 0]), (1990, [1, 1]))
  paired = pair([claim_at(2), claim_at(2, 0, high)], halves, Tolerances {})
  expect paired.passes_of.map(own => own.size) == counts
}

test "a truck that backs up over a quarter of the stretch is on a second trip" {
  twice = [claim_at(0), claim_at(0)]
  expect held(twice, [pass_at(0, 0, 1500), pass_at(4, 900, 2000)]) == "[[0, 1], []]"
  expect held(twice, [pass_at(0, 0, 1500), pass_at(4, 899, 2000)]) == "[[0], [1]]"
}

test "a piece that adds only noise to the first row of a double bill isn't given to the second" {
  twice = [claim_at(0), claim_at(0)]
  expect held(twice, [pass_at(0, 0, 1920), pass_at(4, 1700, 2000)]) == "[[0], []]"
  expect held(twice, [pass_at(0, 0, 2000), pass_at(4, 1700, 2000)]) == "[[0], [1]]"
}

test "a piece that is kept from a copy may still go to a different row" {
  claims = [claim_at(0), claim_at(0), claim_at(4, 1800, 2000)]
  expect held(claims, [pass_at(0, 0, 1920), pass_at(4, 1700, 2000)]) == "[[0], [], [1]]"
}
