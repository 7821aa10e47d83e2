import server/scenarios
import ./equator { Log, billed_twice, highway, times, with_lift }
import ./main { printed, rows_of, storm }

test "a trip that clears a side street, and is billed twice, goes to the first row" with scenarios {
  var log = Log((0, 0))
  log.drive([(3000, 0), (3000, 600), (3000, 0), (6000, 0)])
  claims: List<Text> = [
    "claim,contractor,truck,road,direction,start,end,town",
    "a,Acme,T,M,east,{times(0, 720)},Elm",
    "b,Acme,T,M,east,{times(0, 720)},Elm",
  ]
  files = storm(highway([3000]), [log.finished()], []).replacing("claims", claims.join("\n"))
  expect rows_of(files.audit("--csv")) == [
    "a,Acme,T,M,east,{times(0, 720)},0.000-6.000,supported,6.000,6.000,0.000,0.000,,"
      + "P1 at 2027-01-05T00:00:00Z; P4 at 2027-01-05T00:07:00Z,",
    "b,Acme,T,M,east,{times(0, 720)},0.000-6.000,contradicted,6.000,0.000,6.000,0.000,,,"
      + "the pass at that time already supports a",
    ",,T,S3000,forward,{times(300, 360)},0.000-0.600,unclaimed,,,,,0.600,"
      + "P2 at 2027-01-05T00:05:00Z,",
    ",,T,S3000,backward,{times(360, 420)},0.000-0.600,unclaimed,,,,,0.600,"
      + "P3 at 2027-01-05T00:06:00Z,",
  ]
}

test "a trip with a dropout goes to the first row, and the second isn't accused" with scenarios {
  var log = Log((0, 0))
  log.drive([(1800, 0)])
  log.report((4200, 0), "down", 240)
  log.drive([(6000, 0)])
  gap = "no positions from 2027-01-05T00:03:00Z to 2027-01-05T00:07:00Z"
  files = storm(highway(), [log.finished()], billed_twice(0, 600))
  expect rows_of(files.audit("--csv")) == [
    "a,Acme,T,M,east,{times(0, 600)},0.000-6.000,partial,6.000,3.600,0.000,2.400,,"
      + "P1 at 2027-01-05T00:00:00Z; P2 at 2027-01-05T00:07:00Z,{gap}",
    "b,Acme,T,M,east,{times(0, 600)},0.000-6.000,impossible to check,6.000,0.000,0.000,6.000,,,"
      + "the pass at that time already supports a; {gap}",
  ]
}

test "two trips that clear different side streets support both their rows" with scenarios {
  var log = Log((0, 0))
  log.drive([(1800, 0), (1800, 600), (1800, 0), (6000, 0)])
  log.report((6000, 0), "up")
  log.drive([(0, 0)], "up")
  log.report((0, 0), "down")
  log.drive([(4200, 0), (4200, 600), (4200, 0), (6000, 0)])
  expect storm(highway([1800, 4200]), [log.finished()], billed_twice(0, 2100)).audit() == printed([
    "Claims (km)",
    "Claim  Truck  Road  Direction  Verdict    Claimed  Supported  Contradicted  Unchecked",
    "a      T      M     east       supported    6.000      6.000         0.000      0.000",
    "b      T      M     east       supported    6.000      6.000         0.000      0.000",
    "",
    "Unclaimed work (km)",
    "Truck  Road   Direction  Start                 End                   Stretch      Plowed",
    "T      S1800  forward    2027-01-05T00:03:00Z  2027-01-05T00:04:00Z  0.000-0.600   0.600",
    "T      S1800  backward   2027-01-05T00:04:00Z  2027-01-05T00:05:00Z  0.000-0.600   0.600",
    "T      S4200  forward    2027-01-05T00:30:00Z  2027-01-05T00:31:00Z  0.000-0.600   0.600",
    "T      S4200  backward   2027-01-05T00:31:00Z  2027-01-05T00:32:00Z  0.000-0.600   0.600",
    "",
    "Totals (km)",
    "Contractor  Claimed  Supported  Contradicted  Unchecked",
    "Acme         12.000     12.000         0.000      0.000",
    "",
    "2 claims: 2 supported, 0 partial, 0 contradicted, 0 impossible to check. "
      + "4 passes have unclaimed work.",
  ])
}

test "one row adds up the stretches on either side of a town, and a copy gets neither"
    with scenarios {
  expect storm(highway(), [with_lift(3600)], billed_twice(0, 660)).audit() == printed([
    "Claims (km)",
    "Claim  Truck  Road  Direction  Verdict       Claimed  Supported  Contradicted  Unchecked",
    "a      T      M     east       partial         6.000      4.200         1.800      0.000",
    "b      T      M     east       contradicted    6.000      0.000         6.000      0.000",
    "",
    "Where claims fall short",
    "Claim  Reason",
    "a      the blade was up",
    "b      the pass at that time already supports a",
    "b      the blade was up",
    "",
    "Totals (km)",
    "Contractor  Claimed  Supported  Contradicted  Unchecked",
    "Acme         12.000      4.200         7.800      0.000",
    "",
    "2 claims: 0 supported, 1 partial, 1 contradicted, 0 impossible to check. "
      + "0 passes have unclaimed work.",
  ])
}
