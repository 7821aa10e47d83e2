// What a claim comes to when its truck seems to go further than any truck could.
import server/scenarios
import ./blind_spots { hops_during }
import ./equator { Log, highway, road, times }
import ./fixtures { drive, seconds, trails_of }
import ./main { rows_of, storm }
import ./tolerances { Tolerances }

test "a stretch that a stuck tracker jumps over isn't called short" with scenarios {
  var log = Log((0, 0))
  for _ in 0..20 { log.report((0, 0), "down") }
  log.report((6000, 0), "up")
  files = storm(highway(), [log.finished()], ["a,Acme,T,M,east,,,{times(0, 600)}"])
  expect rows_of(files.settle("--csv")) == [
    "a,Acme,impossible to check,100.00,600.00,0.00,600.00,0.00,"
      + "the truck's positions fit no route on the map at 2027-01-05T00:10:00Z",
  ]
}

test "a claim that's enough seen is supported if a jump hides the rest, but not if a long gap does"
    with scenarios {
  logs = [("T", 30), ("U", 270)].map(((truck, wait)) => {
    var log = Log((0, 0), truck)
    log.drive([(6000, 0)], interval: 150)
    log.report((7500, 0), "down", wait)
    log.drive([(12_000, 0)], interval: 150)
    log.finished()
  })

  files = storm([road("M", [(0, 0), (12_000, 0)])], logs, [
    "jump,Acme,T,M,east,,,{times(0, 1080)}",
    "gap,Acme,U,M,east,,,{times(0, 1320)}",
  ])
  expect rows_of(files.settle("--csv")) == [
    "jump,Acme,supported,100.00,1200.00,1200.00,0.00,0.00,",
    "gap,Acme,partial,100.00,1200.00,1050.00,150.00,0.00,"
      + "no positions from 2027-01-05T00:10:00Z to 2027-01-05T00:14:30Z",
  ]
}

test "a jump between sightings is 50 m longer than one between positions" {
  // In 30 seconds, a truck can seem to go 1102 m. These places are off the map, so the trail
  // breaks.
  (east, expected) =
    each((1100, (0, false)), (1105, (1, false)), (1150, (1, false)), (1155, (1, true)))
  trail = trails_of(drive(:down, [(0, -500), (east, -500)]))["T1"]
  hops = hops_during(trail, seconds(0, 30), Tolerances {})
  expect (hops.jumps.size, trail.breaks[0].from.jumps_to(trail.breaks[0].to, Tolerances {}))
    == expected
}
