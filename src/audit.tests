import ./fixtures {
  along_ring, around_ring, at_second, claim_on, drive, line, on_main, place, seconds, town,
  trails_of,
}
import ./gaps { Gap }
import ./network { Direction }
import ./positions { Blade, Position }
import ./shortfall { Reason }
import ./verdicts { Verdict }

// Drives east along Main from 0 to 2400, in four minutes.
fn along_main(blade: Blade = :down) -> List<Position> {
  drive(blade, List.filled_by(9, at => (300 * at, 0)))
}

// Has the truck stand, with its tracker on, for 20 minutes before and after a drive.
fn watched(positions: [Position]) -> List<Position> {
  (first, last) = (positions[0], positions[positions.size - 1])
  List.filled_by(20, at => Position { ..first, time: first.time - 1m * (20 - at) })
    + positions
    + List.filled_by(20, at => Position { ..last, time: last.time + 1m * (at + 1) })
}

fn main_claim(id: Str = "C1") -> Claim { claim_on("main", 0, 2400, seconds(0, 240), id: id) }

fn audited(positions: [Position], claims: [Claim] = [main_claim()]) -> Audit {
  audit(town(), trails_of(positions), claims, Tolerances {})
}

fn Finding.outcome(self) -> (Verdict, Int, Int, Int) {
  (@verdict, @supported, @contradicted, @unchecked)
}

test "a pass supports its claim, and a second claim for it is contradicted" {
  result = audited(watched(along_main()), [main_claim(), main_claim("C2")])
  expect result.findings[0].outcome() == (:supported, 2400, 0, 0)
  expect result.findings[1].outcome() == (:contradicted, 0, 2400, 0)
  expect result.findings[1].reasons == [:already_billed(:id("C1"))]
  expect result.unclaimed.is_empty()
}

test "a tracker that gives its times in whole minutes doesn't turn one drive into two" {
  driven = watched(List.filled_by(49, at => on_main(at / 12 * 60, 60 * at)))

  // The order of positions with one time says nothing, and here it's the wrong one.
  positions = driven.sorted_by(each => (each.time, -each.point.x))
  backward = claim_on("main", 0, 2400, seconds(0, 240), :backward, id: "C3")
  findings = audited(positions, [main_claim(), main_claim("C2"), backward]).findings
  expect findings.map(each => each.supported) == [2400, 0, 0]
}

// The truck reports every `interval` seconds, by a clock that only moves every `tick` seconds.
// `order` shuffles the positions that have one time.
data CoarseTracker { speed: Speed, interval: Interval, tick: Tick, order: u16 }
type Speed = Int where 5 <= it <= 15
type Interval = Int where 1 <= it <= 20
type Tick = Int where 1 <= it <= 60

test "however coarse a tracker's clock is, a drive supports just what it plowed" (
  tracker: CoarseTracker,
  lift: u16,
) {
  CoarseTracker { speed, interval, tick, order } = tracker
  stride = speed * interval
  count = 2400 / stride + 1
  var driven = List.filled_by(count, at => on_main(at * interval / tick * tick, at * stride))
  lifted = Int(lift) % count
  driven[lifted].blade = :up
  positions =
    watched(driven).sorted_by(each => (each.time, each.point.x.bits() *% u64(order) % 101))

  honest = claim_on("main", 0, (count - 1) * stride, seconds(0, 2400 / speed))
  result = audited(positions, [honest])
  expect result.findings[0].contradicted == 0
  expect result.passes.all(pass => pass.direction is :forward)

  // No meter is plowed twice, and none where the blade was seen up.
  plowed = result.passes.flat_map(pass => pass.plowed)
  expect spans.total(plowed) == spans.total(spans.inside([honest.span], plowed))
  expect not plowed.any(span => span.low < lifted * stride < span.high)

  // Only what's near the lift, and the two ends, may go unseen.
  expect result.findings[0].supported >= 2400 - 8 * (speed * (tick + interval) + 50)
}

test "a blade that is lifted halfway makes a claim partial" {
  positions = along_main()[..5] + along_main(:up)[5..]
  expect audited(watched(positions)).findings[0].outcome() == (:partial, 1200, 900, 300)
}

test "a blade that is mostly up doesn't support a claim, however close the positions are" {
  // There's a position every 9 m, and the blade is down between just one pair in six.
  positions =
    List.filled_by(271, at => on_main(at, 9 * at, if at % 6 is 0 | 5 { :down } else { :up }))
  expect audited(watched(positions)).findings[0].outcome() == (:partial, 396, 0, 2004)
}

test "a claim is supported if enough is seen and the rest may have been plowed" {
  positions = watched(along_main()[..8] + along_main(:up)[8..])
  for (low, expected) in [(900, Verdict.supported), (901, Verdict.partial)] {
    finding = audited(positions, [claim_on("main", low, 2400, seconds(0, 240))]).findings[0]
    expect finding.outcome() == (expected, 2100 - low, 0, 300)
  }
}

test "a stretch that is left out makes a claim partial, unless noise could account for it" {
  claims = [2500, 2501].map(high => claim_on("main", 0, high, seconds(0, 240)))

  // The truck is too slow to have plowed the rest between two positions.
  slow = drive(:down, List.filled_by(41, at => (60 * at, 0)))
  positions = watched(slow + drive(:up, [(2400, 0), (2460, 0), (2520, 0)], start: 1230))
  expect audited(positions, claims[..1]).findings[0].outcome() == (:supported, 2400, 0, 100)
  expect audited(positions, claims[1..]).findings[0].outcome() == (:partial, 2400, 101, 0)
}

test "stopping short is contradicted, unless there was time to finish and come back" {
  claims = [2600, 3000].map(high => claim_on("main", 0, high, seconds(0, 240)))
  positions = watched(along_main())
  expect audited(positions, claims[..1]).findings[0].outcome() == (:supported, 2400, 0, 200)
  expect audited(positions, claims[1..]).findings[0].outcome() == (:partial, 2400, 600, 0)
}

test "a rounded distance that runs past the end of a dead end isn't held against a claim" {
  there_and_back = List.filled_by(1201, at => {
    on_main(at - 400, 2990 - (at - 700).abs() * 4, if at <= 700 { :down } else { :up })
  })

  finding = audited(there_and_back, [claim_on("main", 2000, 3100, seconds(50, 300))]).findings[0]
  expect finding.verdict is :supported
}

type Overshoot = Int where 0 <= it <= 100
type Length = Int where 1 <= it <= 3000

test "a claim that wasn't driven is contradicted up to the end of its road, and no further" (
  length: Length,
  overshoot: Overshoot,
) {
  billed = claim_on("main", 3000 - length, 3000 + overshoot, seconds(0, 240))
  expect audited(watched(drive(:up, [(0, 600)])), [billed]).findings[0].outcome()
    == (:contradicted, 0, length, overshoot)
}

test "the unseen tip of a pass isn't contradicted by a later drive with the blade up" {
  back = drive(:up, [(2400, 0), (2100, 0), (1800, 0), (2100, 0), (2400, 0), (2700, 0)], start: 270)
  billed = claim_on("main", 0, 2550, seconds(0, 240))
  expect audited(watched(along_main() + back), [billed]).findings[0].outcome()
    == (:supported, 2400, 0, 150)
}

test "a claim for the wrong road, direction or time is contradicted, and the work is unclaimed" {
  billed = each(
    claim_on("frontage", 0, 2000, seconds(0, 240)),
    claim_on("main", 0, 2000, seconds(0, 240), :backward),
    claim_on("main", 0, 2000, seconds(600, 840)),
  )
  result = audited(watched(along_main()), [billed])
  expect result.findings[0].outcome() == (:contradicted, 0, 2000, 0)
  expect result.unclaimed == [Unclaimed { pass: 0, plowed: [Span { low: 0, high: 2400 }] }]
}

test "work beyond a claim's stretch is unclaimed, and adds nothing to the claim" {
  result = audited(along_main(), [claim_on("main", 500, 1500, seconds(0, 240))])
  expect result.findings[0].outcome() == (:supported, 1000, 0, 0)
  expect result.unclaimed[0].plowed == [Span { low: 0, high: 500 }, Span { low: 1500, high: 2400 }]
}

test "the second half of a pass that is billed in two rows is neither supported nor contradicted" {
  halves = [
    claim_on("main", 0, 1200, seconds(0, 120)),
    claim_on("main", 1200, 2400, seconds(120, 240), id: "C2"),
  ]
  finding = audited(watched(along_main()), halves).findings[1]
  expect finding.outcome() == (:uncheckable, 0, 0, 1200)
  expect finding.reasons == [:shared_pass(:id("C1"))]
}

test "two laps of a ring support two claims, and no third" {
  laps = [seconds(0, 240), seconds(240, 480), seconds(240, 480)]
  result = audited(watched(around_ring(:down, 2)), laps.map(lap => claim_on("ring", 0, 2400, lap)))
  expect result.findings.map(each => each.outcome())
    == [(:supported, 2400, 0, 0), (:supported, 2400, 0, 0), (:contradicted, 0, 2400, 0)]
  expect result.unclaimed.is_empty()
}

test "just over six laps, which end between positions, don't support seven claims" {
  claims = List.filled(7, claim_on("ring", 0, 2400, seconds(0, 1260)))
  findings = audited(watched(along_ring(2350, 350, 42)), claims).findings
  expect findings.count(each => each.verdict is :supported) == 6
}

// A claim for each lap of `around_ring`, which takes four minutes.
fn lap_claims(laps: Size) -> List<Claim> {
  List.filled_by(laps, lap => claim_on("ring", 0, 2400, seconds(240 * lap, 240 * lap + 240)))
}

test "the last lap isn't contradicted because the start of the first was unseen" {
  var positions = around_ring(:down, 4)
  for edit position in positions[..3] { position.blade = :unsure }
  expect audited(watched(positions), lap_claims(4)).findings[3].outcome()
    == (:partial, 1500, 0, 900)
}

type Laps = Int where 1 <= it <= 6

test "wherever the blade goes unreported, no honest lap is contradicted" (
  laps: Laps,
  silences: [(u8, u8); 2],
) {
  var positions = around_ring(:down, laps)
  for (from, count) in silences {
    first = Int(from) % positions.size
    for edit position in positions[first..min(first + Int(count) % 12, positions.size)] {
      position.blade = :unsure
    }
  }

  expect audited(watched(positions), lap_claims(laps)).findings.all(each => each.contradicted == 0)
}

test "sparse positions on a ring don't show that it was plowed the other way" {
  (blade, expected) = each((Blade.down, Verdict.uncheckable), (Blade.up, Verdict.contradicted))

  // Each is 1500 m on from the last, which looks like 900 m back.
  sparse = List.filled_by(4, at => {
    Position { ..around_ring(blade, 2)[5 * at], time: at_second(120 * at) }
  })

  billed = claim_on("ring", 0, 2400, seconds(0, 192))
  expect audited(watched(sparse), [billed]).findings[0].verdict == expected
}

test "a long gap in a pass is neither support nor contradiction" {
  positions = along_main()[..3] + drive(:down, [(1800, 0), (2100, 0), (2400, 0)], start: 300)
  finding = audited(watched(positions)).findings[0]
  expect finding.outcome() == (:partial, 1200, 0, 1200)
  expect finding.reasons == [:gap(Gap { after: at_second(60), before: at_second(300) })]
}

test "a claim that is mostly seen is only partial if a long gap hides the rest" {
  later = along_main()[4..].map(each => Position { ..each, time: each.time + 4m })
  expect audited(watched(along_main()[..4] + later)).findings[0].outcome()
    == (:partial, 2100, 0, 300)
}

// Drives along Main every 20 minutes, and back with the blade up.
fn trips_along_main(count: Size) -> List<Position> {
  trip = along_main() + drive(:up, List.filled_by(31, at => (2400 - 80 * at, 0)), start: 270)
  List
    .filled_by(count, at => at)
    .flat_map(at => trip.map(each => Position { ..each, time: each.time + 20m * at }))
}

test "a claim isn't contradicted for losing its pass to one whose own drive may be in a gap" {
  claims = [
    claim_on("main", 0, 2400, seconds(-3600, 240)),
    claim_on("main", 0, 2400, seconds(0, 240), id: "C2"),
  ]
  findings = audited(watched(along_main()), claims).findings
  expect findings.map(each => each.outcome())
    == [(:supported, 2400, 0, 0), (:uncheckable, 0, 0, 2400)]
  expect findings[1].reasons == [:shared_pass(:id("C1"))]
}

test "a claim isn't contradicted for losing its pass to one whose blade wasn't reported" {
  var positions = trips_along_main(2)
  for edit position in positions[..9] { position.blade = :unsure }
  claims = [seconds(0, 1440), seconds(1200, 1440)].map(period => claim_on("main", 0, 2400, period))
  expect audited(watched(positions), claims).findings.map(each => each.verdict)
    == [:supported, :uncheckable]
}

test "a double bill with a gap of its own names both" {
  expect audited(along_main(), [main_claim(), main_claim("C2")]).findings[1].reasons
    == [:already_billed(:id("C1")), :gap(Gap { after: none, before: at_second(0) })]
}

test "a claim isn't contradicted for losing its pass to one that lost its own to a gap" {
  (first_start, last_verdict) = each((-3600, Verdict.uncheckable), (0, Verdict.contradicted))
  times = [seconds(first_start, 240), seconds(0, 1440), seconds(1200, 1440)]
  result =
    audited(watched(trips_along_main(2)), times.map(period => claim_on("main", 0, 2400, period)))
  expect result.findings.map(each => each.verdict) == [:supported, :supported, last_verdict]
}

test "a gap's excuse passes along any number of rows, in any order" {
  times = [seconds(-3600, 240), seconds(1200, 2640), seconds(0, 1440), seconds(2400, 2640)]
  claims = times.map(period => claim_on("main", 0, 2400, period))
  expect audited(watched(trips_along_main(3)), claims).findings.map(each => each.verdict)
    == [:supported, :supported, :supported, :uncheckable]
}

test "a row that lost a short pass to a gap passes the excuse on for all of its stretch" {
  var positions = trips_along_main(2)
  for edit position in positions[5..9] { position.blade = :up }
  claims = [
    claim_on("main", 0, 1200, seconds(-3600, 240)),
    claim_on("main", 0, 2400, seconds(0, 1440)),
    claim_on("main", 0, 2400, seconds(1200, 1440)),
  ]
  expect audited(watched(positions), claims).findings.map(each => each.verdict)
    == [:supported, :supported, :uncheckable]
}

test "a gap excuses no double bill for another stretch of the road" {
  var positions = trips_along_main(2)
  for edit position in positions[5..9] { position.blade = :up }
  claims = [
    claim_on("main", 0, 1200, seconds(-3600, 240)),
    claim_on("main", 1500, 2400, seconds(0, 1440)),
    claim_on("main", 1500, 2400, seconds(1200, 1440)),
  ]
  expect audited(watched(positions), claims).findings.map(each => each.verdict)
    == [:supported, :supported, :contradicted]
}

test "a blade-up drive contradicts nothing if the truck could have come back unseen" {
  expect audited(watched(along_main(:up))).findings[0].outcome() == (:contradicted, 0, 2400, 0)
  expect audited(along_main(:up)).findings[0].outcome() == (:uncheckable, 0, 0, 2400)
}

test "a gap that cuts a slow pass short, after the claim's times, isn't held against it" {
  slow = drive(:down, List.filled_by(31, at => (60 * at, 0)))
  expect audited(watched(slow)[..20] + slow).findings[0].outcome() == (:partial, 1800, 0, 600)
}

test "a truck that drives beside the mapped road isn't accused" {
  finding = audited(watched(drive(:down, List.filled_by(9, at => (300 * at, -90))))).findings[0]
  expect finding.outcome() == (:uncheckable, 0, 0, 2400)
  expect finding.reasons == [:lost(at_second(0))]
}

test "a tracker that sticks, and comes back a short drive away, doesn't show that work was skipped" {
  stuck = drive(:down, List.filled(40, (300, 0)))
  positions = stuck + drive(:down, [(1800, 0), (2000, 0), (2200, 0)], start: 1200)
  finding = audited(watched(positions), [claim_on("north", 0, 2000, seconds(300, 600))]).findings[0]
  expect finding.outcome() == (:uncheckable, 0, 0, 2000)
}

// In the 30 seconds between two positions, no truck could go this many meters.
type Jump = Int where 1200 <= it <= 2400
type StuckFor = Int where 8 <= it <= 60
type Stride = Int where -100 <= it <= 100

test "whatever a truck does after its tracker sticks and jumps, that time proves nothing" (
  stuck_for: StuckFor,
  jump: Jump,
  strides: [Stride; 5],
) {
  after = List.filled_by(6, at => (100 + jump + strides[..at].sum(), 0))
  positions = drive(:down, List.filled(stuck_for, (100, 0)) + after)
  period = seconds(0, 30 * stuck_for)
  claims = [claim_on("north", 0, 2000, period), claim_on("main", 100, 700, period)]
  expect audited(watched(positions), claims).findings.all(each => each.verdict is :uncheckable)
}

test "a claim with no trail or no road is impossible to check" {
  billed = each(
    Claim { ..main_claim(), truck: "T9" },
    Claim { ..main_claim(), place: :unmapped(:unknown_road) },
  )
  expect audited(watched(along_main()), [billed]).findings[0].outcome()
    == (:uncheckable, 0, 0, 2400)
}

// The tracker is silent for `silence` half minutes, from `silent_from` half minutes into the trip's
// 20 minutes. The claim's times take in `earlier` and `later` other trips too.
data Trip { silent_from: HalfMinutes, silence: HalfMinutes, earlier: Few, later: Few }
type HalfMinutes = Int where 0 <= it <= 20
type Few = Int where 0 <= it <= 2
type Trips = List<Trip> where it.size <= 5

test "wherever the long gaps fall, no honest claim is contradicted" (trips: Trips) {
  var positions = watched(trips_along_main(max(trips.size, 1))), claims = List<Claim>()
  for at, trip in trips {
    silence = at_second(1200 * at + 30 * (trip.silent_from - 10))
    positions.retain(each => not silence < each.time < silence + 30s * trip.silence)
    period = seconds(1200 * (at - trip.earlier), 1200 * (at + trip.later) + 240)
    claims.push(claim_on("main", 0, 2400, period, id: "C{at}"))
  }

  expect audited(positions, claims).findings.all(each => each.contradicted == 0)
}

// What the tracker makes of a trip's plowing. A misplaced one is 90 m off the road.
type Reported = rightly | without_blade | misplaced | not_at_all
data ReportedTrip { reported: Reported, earlier: Few, later: Few }
type ReportedTrips = List<ReportedTrip> where it.size <= 5

test "whatever hides some of the drives, no honest claim is contradicted" (trips: ReportedTrips) {
  var positions = watched(trips_along_main(max(trips.size, 1))), claims = List<Claim>()
  for at, trip in trips {
    plowing = seconds(1200 * at, 1200 * at + 240)
    positions = positions.filter_map(each => {
      if not plowing.start <= each.time <= plowing.end { return each }
      east = F64(10 * (each.time - plowing.start).seconds())
      match trip.reported {
        :rightly => each
        :without_blade => Position { ..each, blade: :unsure }
        :misplaced => Position { ..each, point: place(east, -90.0).point() }
        :not_at_all => none
      }
    })

    period = seconds(1200 * (at - trip.earlier), 1200 * (at + trip.later) + 240)
    claims.push(claim_on("main", 0, 2400, period, id: "C{at}"))
  }

  expect audited(positions, claims).findings.all(each => each.contradicted == 0)
}

// What a truck does next, on its way east along Main. Distances are in units of 10 m.
type Event = plows(Ahead) | lifts(Ahead) | drops_out(Ahead) | goes_back(Back, Blade)
type Ahead = Int where 1 <= it <= 90
type Back = Int where 6 <= it <= 70
type Events = List<Event> where it.size <= 8

// One trip along all of Main. The truck never gets more than 700 m behind the furthest it has been.
fn eventful_trip(events: [Event]) -> List<Position> {
  var positions: List<Position> = [on_main(0, 0)], second = 0, east = 0, furthest = 0
  for event in events + List.filled(4, Event.plows(90)) {
    (goal, blade, wait) = match event {
      :plows(ahead) => (east + 10 * ahead, Blade.down, 60)
      :lifts(ahead) => (east + 10 * ahead, Blade.up, 60)
      :drops_out(ahead) => (east + 10 * ahead, Blade.down, 200)
      :goes_back(back, state) => (furthest - 10 * back, state, 60)
    }

    positions.push(on_main(second + 5, east, blade))
    second += 5 + wait
    east = goal.clamp(0, 3000)
    furthest = max(furthest, east)
    positions.push(on_main(second, east, blade))
  }

  watched(positions)
}

test "whatever breaks a trip, billing it again changes nothing for its first row" (events: Events) {
  positions = eventful_trip(events)
  billed = claim_on("main", 0, 3000, seconds(0, 65 * (events.size + 4)), each(:forward, none))
  alone = audited(positions, [billed]).findings[0]
  findings = audited(positions, [billed, Claim { ..billed, id: "C2" }]).findings
  expect findings[0].outcome() == alone.outcome()
  expect findings[0].passes.sorted() == alone.passes.sorted()
  expect findings[0].reasons == alone.reasons
  if events.any(event => event is :drops_out(_)) { expect findings[1].contradicted == 0 }
}

// In units of 100 m.
type RingStart = Int where 0 <= it <= 23
type RingLength = Int where 2 <= it <= 23

test "no honest row for a drive forward around part of a ring is contradicted" (
  start: RingStart,
  length: RingLength,
) {
  end = if start + length > 24 { start + length - 24 } else { start + length }
  sheet = "claim,contractor,truck,road,direction,from_km,to_km,start,end\n"
    + "C1,Acme,T1,ring,{each("forward", "either", "")},{F64(start) / 10.0},{F64(end) / 10.0},"
    + "{at_second(0)},{at_second(30 * length)}"
  positions = watched(along_ring(100 * start, 100, length))
  finding = audited(positions, claims.parse(sheet, town())).findings[0]
  expect finding.verdict == if start < end { Verdict.supported } else { Verdict.uncheckable }
}

// A road of four blocks of 600 m, which is straight or a ring. Each stop has a dead end of 300 m.
type Stop = Int where 0 <= it <= 4

fn stop_at(stop: Int, is_ring: Bool) -> (Int, Int) {
  if is_ring { [(0, 0), (600, 0), (600, 600), (0, 600)][stop % 4] } else { (600 * stop, 0) }
}

fn tip_at(stop: Int, is_ring: Bool) -> (Int, Int) {
  (east, north) = stop_at(stop, is_ring)
  (east, if north > 0 { north + 300 } else { -300 })
}

// The truck plows on to `goal`, or else to the far end, and clears some dead ends on the way. Its
// row gives its own times, or those of the whole shift.
data Errand { goal: Stop?, cleared: [Bool; 5], is_either_way: Bool, is_shift_long: Bool }
type Errands = List<Errand> where 1 <= it.size <= 4
data Shift { is_ring: Bool, start: Stop, errands: Errands }

// The shift's positions, and an honest row for each errand.
fn Shift.worked(self) -> (List<Position>, List<Claim>) {
  var here = @start, places: List<(Int, Int)> = [stop_at(@start, @is_ring)], rows = List<Claim>()
  for errand in @errands {
    from = if @is_ring { here % 4 } else { here }
    goal = errand.goal else if @is_ring or from < 2 { 4 } else { 0 }
    direction: Direction = if goal > from { :forward } else { :backward }
    start = 30 * (places.size - 1)
    here = from
    while here != goal {
      if here != from and errand.cleared[here] {
        places += [tip_at(here, @is_ring), stop_at(here, @is_ring)]
      }

      (left, next) = (stop_at(here, @is_ring), stop_at(here + direction.sign, @is_ring))
      places += [((left.0 + next.0) / 2, (left.1 + next.1) / 2), next]
      here += direction.sign
    }

    if goal == from { continue }
    rows.push(
      claim_on(
        "main",
        600 * min(from, goal),
        600 * max(from, goal),
        if errand.is_shift_long {
          seconds(0, 1680)
        } else {
          seconds(start, 30 * (places.size - 1))
        },
        if errand.is_either_way { none } else { direction },
      )
    )
  }

  (watched(drive(:down, places)), rows)
}

// Each row's verdict and supported meters, and whether any plowing of the road is unclaimed.
fn Shift.judged(self, rows: [Claim]) -> (List<(Verdict, Int)>, Bool) {
  stops = List.filled_by(5, at => stop_at(at, @is_ring))
  dead_ends = [1, 2, 3].map(at => line("dead end", [stops[at], tip_at(at, @is_ring)]))
  map = Network([line("main", stops)] + dead_ends)
  by_truck = Map<Text, List<Position>>.of_pairs([("T1", @worked().0)])
  result = audit(map, trail.fit_all(map, by_truck, Tolerances {}), rows, Tolerances {})
  (
    result.findings.map(each => (each.verdict, each.supported)),
    result.unclaimed.any(work => Int(result.passes[work.pass].road) == 0),
  )
}

type Copied = List<u8> where 1 <= it.size <= 3

test "copies take nothing from rows that account for all the plowing" (
  shift: Shift,
  copied: Copied,
) {
  rows = shift.worked().1
  (alone, is_any_unclaimed) = shift.judged(rows)
  if rows.is_empty() or is_any_unclaimed or alone.any(each => each.0 is not :supported) { return }

  together = shift.judged(rows + copied.map(at => rows[Int(at) % rows.size])).0
  expect together[..rows.size] == alone
  expect together[rows.size..].all(each => each.1 == 0)
}

// The truck plows all of the straight road this many times, and clears a dead end on each trip.
fn back_and_forth(trips: Size) -> Shift {
  errands = List.filled_by(trips, at => Errand {
    goal: none,
    cleared: [false, at == 0, at == 1, at >= 2, false],
    is_either_way: true,
    is_shift_long: false,
  })

  Shift { is_ring: false, start: 0, errands }
}

test "if either of two rows could be the copy, it's the later" {
  early = claim_on("main", 0, 2400, seconds(0, 600), none)
  late = claim_on("main", 0, 2400, seconds(300, 900), none)
  rows = each([early, late, early, late], [early, late, late, early])
  expect back_and_forth(3).judged(rows).0.map(each => each.1) == [2400, 2400, 2400, 0]
}

test "identical rows for separate trips are each supported, among copies that aren't" {
  // Even with their slack, these times take in only the first trip.
  once = claim_on("main", 0, 2400, seconds(-240, -10), none)
  twice = claim_on("main", 0, 2400, seconds(660, 1200), none)
  second = claim_on("main", 0, 2400, seconds(300, 600), none)
  expect back_and_forth(4).judged([once, once, second, twice, twice, twice]).0.map(each => each.1)
    == [2400, 0, 2400, 2400, 2400, 0]
}

test "identical rows for separate trips are each supported, though they're too short to be listed" {
  positions = watched(drive(:down, [(300, 0), (390, 0), (390, 0), (300, 0)]))
  rows = List.filled(each(2..=4), claim_on("main", 300, 390, seconds(0, 90), none))
  expect audited(positions, rows).findings[..2].all(each => each.verdict is :supported)
}

// A truck that's only ever seen standing, on Main or on the ring. After `wait` seconds it's too far
// east to have driven there, by `excess` meters.
data StuckTruck { is_on_ring: Bool, east: Stuck, wait: Wait, excess: Excess }
type Stuck = Int where 0 <= it <= 600
type Wait = Int where 1 <= it <= 180
type Excess = Int where 60 <= it <= 6000
type Ends = (Hundreds, Hundreds)
type Hundreds = Int where 0 <= it <= 20

test "whatever an impossible jump hides is held, and is put down to that jump" (
  truck: StuckTruck,
  ends: Ends,
) {
  north = if truck.is_on_ring { 2000 } else { 0 }
  jumped = truck.east + 34 * truck.wait + 100 + truck.excess
  positions = drive(:down, List.filled(21, (truck.east, north)))
    + drive(:down, [(jumped, north)], start: 600 + truck.wait)
  (low, high) = (100 * min(ends.0, ends.1), 100 * max(ends.0, ends.1) + 200)
  billed = claim_on(each("main", "ring"), low, high, seconds(0, 600), each(:forward, none))
  finding = audited(watched(positions), [billed]).findings[0]
  expect finding.outcome() == (:uncheckable, 0, 0, high - low)
  expect finding.reasons == [:lost(at_second(600))]
}

test "after a jump, a stretch that could be driven between two positions is still called short" {
  stuck = drive(:down, List.filled(21, (300, 0)))
  ahead = drive(:down, [(1800, 0), (1800, 0), (2100, 0), (2400, 0), (2700, 0)], start: 630)
  (low, high, reasons) = each<(Int, Int, List<Reason>)>(
    (300, 3000, [:between_positions, :lost(at_second(600))]),
    (2700, 2850, [:between_positions]),
  )
  billed = claim_on("main", low, high, seconds(0, 750))
  expect audited(watched(stuck + ahead), [billed]).findings[0].reasons == reasons
}

test "a jump that hides one stretch, and casts doubt on another, is named once" {
  positions = drive(:down, List.filled(21, (0, 0)) + [(1300, 0), (1600, 0)])
  billed = claim_on("main", 0, 3000, seconds(0, 660))
  expect audited(watched(positions), [billed]).findings[0].reasons == [:lost(at_second(600))]
}
