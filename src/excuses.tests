import server/scenarios
import ./audit { along_main, audited, outcome, watched }
import ./claims { Claim }
import ./equator { Log, road, times }
import ./fixtures { around_ring, at_second, claim_on, drive, place, seconds }
import ./main { rows_of, storm }
import ./positions { Position }
import ./verdicts { Verdict }

test "a row that loses its pass is held if a long gap touches the winner's times, and else refused"
    with scenarios {
  logs = ["T", "U"].map(truck => {
    var log = Log((0, 0), truck, minutes: 18)
    log.drive([(3000, 0)], interval: 60)
    log.finished()
  })

  files = storm([road("M", [(0, 0), (3000, 0)])], logs, [
    "a,Acme,T,M,east,,,{times(-3600, 300)}",
    "b,Acme,T,M,east,,,{times(0, 300)}",
    "c,Acme,U,M,east,,,{times(-600, 300)}",
    "d,Acme,U,M,east,,,{times(0, 300)}",
  ])
  expect rows_of(files.settle("--csv")) == [
    "a,Acme,supported,100.00,300.00,300.00,0.00,0.00,",
    "b,Acme,impossible to check,100.00,300.00,0.00,300.00,0.00,"
      + "a stretch was plowed, but in the pass that supports a",
    "c,Acme,supported,100.00,300.00,300.00,0.00,0.00,",
    "d,Acme,contradicted,100.00,300.00,0.00,0.00,300.00,the pass at that time already supports c",
  ]
}

// Drives along Main every 20 minutes, and back with the blade up.
fn trips_along_main(count: Size) -> List<Position> {
  trip = along_main() + drive(:up, List.filled_by(31, at => (2400 - 80 * at, 0)), start: 270)
  List
    .filled_by(count, at => at)
    .flat_map(at => trip.map(each => Position { ..each, time: each.time + 20m * at }))
}

test "a claim isn't contradicted for losing its pass to one whose own drive may be in a gap" {
  claims = [
    claim_on("main", 0, 2400, seconds(-3600, 240)),
    claim_on("main", 0, 2400, seconds(0, 240), id: "C2"),
  ]
  findings = audited(watched(along_main()), claims).findings
  expect findings.map(outcome) == [(:supported, 2400, 0, 0), (:uncheckable, 0, 0, 2400)]
  expect findings[1].reasons == [:shared_pass(:id("C1"))]
}

test "a claim isn't contradicted for losing its pass to one whose blade wasn't reported" {
  var positions = trips_along_main(2)
  for edit position in positions[..9] { position.blade = :unsure }
  claims = [seconds(0, 1440), seconds(1200, 1440)].map(period => claim_on("main", 0, 2400, period))
  expect audited(watched(positions), claims).findings.map(each => each.verdict)
    == [:supported, :uncheckable]
}

test "a claim isn't contradicted for losing its pass to one that lost its own to a gap" {
  (first_start, last_verdict) = each((-3600, Verdict.uncheckable), (0, Verdict.contradicted))
  times = [seconds(first_start, 240), seconds(0, 1440), seconds(1200, 1440)]
  result =
    audited(watched(trips_along_main(2)), times.map(period => claim_on("main", 0, 2400, period)))
  expect result.findings.map(each => each.verdict) == [:supported, :supported, last_verdict]
}

test "a gap's excuse passes along any number of rows, in any order" {
  times = [seconds(-3600, 240), seconds(1200, 2640), seconds(0, 1440), seconds(2400, 2640)]
  claims = times.map(period => claim_on("main", 0, 2400, period))
  expect audited(watched(trips_along_main(3)), claims).findings.map(each => each.verdict)
    == [:supported, :supported, :supported, :uncheckable]
}

test "a row that lost a short pass to a gap passes the excuse on for all of its stretch" {
  var positions = trips_along_main(2)
  for edit position in positions[5..9] { position.blade = :up }
  claims = [
    claim_on("main", 0, 1200, seconds(-3600, 240)),
    claim_on("main", 0, 2400, seconds(0, 1440)),
    claim_on("main", 0, 2400, seconds(1200, 1440)),
  ]
  expect audited(watched(positions), claims).findings.map(each => each.verdict)
    == [:supported, :supported, :uncheckable]
}

test "a gap excuses no double bill for another stretch of the road" {
  var positions = trips_along_main(2)
  for edit position in positions[5..9] { position.blade = :up }
  claims = [
    claim_on("main", 0, 1200, seconds(-3600, 240)),
    claim_on("main", 1500, 2400, seconds(0, 1440)),
    claim_on("main", 1500, 2400, seconds(1200, 1440)),
  ]
  expect audited(watched(positions), claims).findings.map(each => each.verdict)
    == [:supported, :supported, :contradicted]
}

// A claim for each lap of `around_ring`, which takes four minutes.
fn lap_claims(laps: Size) -> List<Claim> {
  List.filled_by(laps, lap => claim_on("ring", 0, 2400, seconds(240 * lap, 240 * lap + 240)))
}

test "the last lap isn't contradicted because the start of the first was unseen" {
  var positions = around_ring(:down, 4)
  for edit position in positions[..3] { position.blade = :unsure }
  expect outcome(audited(watched(positions), lap_claims(4)).findings[3]) == (:partial, 1500, 0, 900)
}

type Laps = Int where 1 <= it <= 6

test "wherever the blade goes unreported, no honest lap is contradicted" (
  laps: Laps,
  silences: [(u8, u8); 2],
) {
  var positions = around_ring(:down, laps)
  for (from, count) in silences {
    first = Int(from) % positions.size
    for edit position in positions[first..min(first + Int(count) % 12, positions.size)] {
      position.blade = :unsure
    }
  }

  expect audited(watched(positions), lap_claims(laps)).findings.all(each => each.contradicted == 0)
}

// The tracker is silent for `silence` half minutes, from `silent_from` half minutes into the trip's
// 20 minutes. The claim's times take in `earlier` and `later` other trips too.
data Trip { silent_from: HalfMinutes, silence: HalfMinutes, earlier: Few, later: Few }
type HalfMinutes = Int where 0 <= it <= 20
type Few = Int where 0 <= it <= 2
type Trips = List<Trip> where it.size <= 5

test "wherever the long gaps fall, no honest claim is contradicted" (trips: Trips) {
  var positions = watched(trips_along_main(max(trips.size, 1))), claims = List<Claim>()
  for at, trip in trips {
    silence = at_second(1200 * at + 30 * (trip.silent_from - 10))
    positions.retain(each => not silence < each.time < silence + 30s * trip.silence)
    period = seconds(1200 * (at - trip.earlier), 1200 * (at + trip.later) + 240)
    claims.push(claim_on("main", 0, 2400, period, id: "C{at}"))
  }

  expect audited(positions, claims).findings.all(each => each.contradicted == 0)
}

// What the tracker makes of a trip's plowing. A misplaced one is 90 m off the road.
type Reported = rightly | without_blade | misplaced | not_at_all
data ReportedTrip { reported: Reported, earlier: Few, later: Few }
type ReportedTrips = List<ReportedTrip> where it.size <= 5

test "whatever hides some of the drives, no honest claim is contradicted" (trips: ReportedTrips) {
  var positions = watched(trips_along_main(max(trips.size, 1))), claims = List<Claim>()
  for at, trip in trips {
    plowing = seconds(1200 * at, 1200 * at + 240)
    positions = positions.filter_map(each => {
      if not plowing.start <= each.time <= plowing.end { return each }
      east = F64(10 * (each.time - plowing.start).seconds())
      match trip.reported {
        :rightly => each
        :without_blade => Position { ..each, blade: :unsure }
        :misplaced => Position { ..each, point: place(east, -90.0).point() }
        :not_at_all => none
      }
    })

    period = seconds(1200 * (at - trip.earlier), 1200 * (at + trip.later) + 240)
    claims.push(claim_on("main", 0, 2400, period, id: "C{at}"))
  }

  expect audited(positions, claims).findings.all(each => each.contradicted == 0)
}
