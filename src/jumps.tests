// What a claim comes to when its truck seems to go further than any truck could.
import server/scenarios
import ./equator { Log, highway, times }
import ./main { rows_of, storm }

test "a stretch that a stuck tracker jumps over isn't called short" with scenarios {
  var log = Log((0, 0))
  for _ in 0..20 { log.report((0, 0), "down") }
  log.report((6000, 0), "up")
  files = storm(highway(), [log.finished()], ["a,Acme,T,M,east,,,{times(0, 600)}"])
  expect rows_of(files.settle("--csv")) == [
    "a,Acme,impossible to check,100.00,600.00,0.00,600.00,0.00,"
      + "the truck's positions fit no route on the map at 2027-01-05T00:10:00Z",
  ]
}
