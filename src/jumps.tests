// What a claim comes to when its truck seems to go further than any truck could.
import server/scenarios
import ./audit { audited, outcome, watched }
import ./blind_spots { hops_during }
import ./equator { Log, highway, road, times }
import ./fixtures { at_second, claim_on, drive, seconds, trails_of }
import ./main { rows_of, storm }
import ./shortfall { Reason }
import ./tolerances { Tolerances }

test "a stretch that a stuck tracker jumps over isn't called short" with scenarios {
  var log = Log((0, 0))
  for _ in 0..20 { log.report((0, 0), "down") }
  log.report((6000, 0), "up")
  files = storm(highway(), [log.finished()], ["a,Acme,T,M,east,,,{times(0, 600)}"])
  expect rows_of(files.settle("--csv")) == [
    "a,Acme,impossible to check,100.00,600.00,0.00,600.00,0.00,"
      + "the truck's positions fit no route on the map at 2027-01-05T00:10:00Z",
  ]
}

test "a claim that's enough seen is supported if a jump hides the rest, but not if a long gap does"
    with scenarios {
  logs = [("T", 30), ("U", 270)].map(((truck, wait)) => {
    var log = Log((0, 0), truck)
    log.drive([(6000, 0)], interval: 150)
    log.report((7500, 0), "down", wait)
    log.drive([(12_000, 0)], interval: 150)
    log.finished()
  })

  files = storm([road("M", [(0, 0), (12_000, 0)])], logs, [
    "jump,Acme,T,M,east,,,{times(0, 1080)}",
    "gap,Acme,U,M,east,,,{times(0, 1320)}",
  ])
  expect rows_of(files.settle("--csv")) == [
    "jump,Acme,supported,100.00,1200.00,1200.00,0.00,0.00,",
    "gap,Acme,partial,100.00,1200.00,1050.00,150.00,0.00,"
      + "no positions from 2027-01-05T00:10:00Z to 2027-01-05T00:14:30Z",
  ]
}

test "a jump between sightings is 50 m longer than one between positions" {
  // In 30 seconds, a truck can seem to go 1102 m. These places are off the map, so the trail
  // breaks.
  (east, expected) =
    each((1100, (0, false)), (1105, (1, false)), (1150, (1, false)), (1155, (1, true)))
  trail = trails_of(drive(:down, [(0, -500), (east, -500)]))["T1"]
  hops = hops_during(trail, seconds(0, 30), Tolerances {})
  expect (hops.jumps.size, trail.breaks[0].from.jumps_to(trail.breaks[0].to, Tolerances {}))
    == expected
}

test "a tracker that sticks, and comes back a short drive away, doesn't show that work was skipped" {
  stuck = drive(:down, List.filled(40, (300, 0)))
  positions = stuck + drive(:down, [(1800, 0), (2000, 0), (2200, 0)], start: 1200)
  finding = audited(watched(positions), [claim_on("north", 0, 2000, seconds(300, 600))]).findings[0]
  expect outcome(finding) == (:uncheckable, 0, 0, 2000)
}

// In the 30 seconds between two positions, no truck could go this many meters.
type Jump = Int where 1200 <= it <= 2400
type StuckFor = Int where 8 <= it <= 60
type Stride = Int where -100 <= it <= 100

test "whatever a truck does after its tracker sticks and jumps, that time proves nothing" (
  stuck_for: StuckFor,
  jump: Jump,
  strides: [Stride; 5],
) {
  after = List.filled_by(6, at => (100 + jump + strides[..at].sum(), 0))
  positions = drive(:down, List.filled(stuck_for, (100, 0)) + after)
  period = seconds(0, 30 * stuck_for)
  claims = [claim_on("north", 0, 2000, period), claim_on("main", 100, 700, period)]
  expect audited(watched(positions), claims).findings.all(each => each.verdict is :uncheckable)
}

// A truck that's only ever seen standing, on Main or on the ring. After `wait` seconds it's too far
// east to have driven there, by `excess` meters.
data StuckTruck { is_on_ring: Bool, east: Stuck, wait: Wait, excess: Excess }
type Stuck = Int where 0 <= it <= 600
type Wait = Int where 1 <= it <= 180
type Excess = Int where 60 <= it <= 6000
type Ends = (Hundreds, Hundreds)
type Hundreds = Int where 0 <= it <= 20

test "whatever an impossible jump hides is held, and is put down to that jump" (
  truck: StuckTruck,
  ends: Ends,
) {
  north = if truck.is_on_ring { 2000 } else { 0 }
  jumped = truck.east + 34 * truck.wait + 100 + truck.excess
  positions = drive(:down, List.filled(21, (truck.east, north)))
    + drive(:down, [(jumped, north)], start: 600 + truck.wait)
  (low, high) = (100 * min(ends.0, ends.1), 100 * max(ends.0, ends.1) + 200)
  billed = claim_on(each("main", "ring"), low, high, seconds(0, 600), each(:forward, none))
  finding = audited(watched(positions), [billed]).findings[0]
  expect outcome(finding) == (:uncheckable, 0, 0, high - low)
  expect finding.reasons == [:lost(at_second(600))]
}

test "after a jump, a stretch that could be driven between two positions is still called short" {
  stuck = drive(:down, List.filled(21, (300, 0)))
  ahead = drive(:down, [(1800, 0), (1800, 0), (2100, 0), (2400, 0), (2700, 0)], start: 630)
  (low, high, reasons) = each<(Int, Int, List<Reason>)>(
    (300, 3000, [:between_positions, :lost(at_second(600))]),
    (2700, 2850, [:between_positions]),
  )
  billed = claim_on("main", low, high, seconds(0, 750))
  expect audited(watched(stuck + ahead), [billed]).findings[0].reasons == reasons
}

test "a jump that hides one stretch, and casts doubt on another, is named once" {
  positions = drive(:down, List.filled(21, (0, 0)) + [(1300, 0), (1600, 0)])
  billed = claim_on("main", 0, 3000, seconds(0, 660))
  expect audited(watched(positions), [billed]).findings[0].reasons == [:lost(at_second(600))]
}
