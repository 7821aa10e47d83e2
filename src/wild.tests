import server/scenarios
import ./equator { Log, road, times }
import ./main { rows_of, storm }

test "one wild position doesn't get a parked truck paid, but a dead end cleared in passing is"
    with scenarios {
  roads = [
    road("M", [(0, 0), (3000, 0)]),
    road("N", [(0, 2000), (1500, 2000), (3000, 2000)]),
    road("D", [(1500, 2000), (1500, 2300)]),
  ]
  wild = each((1900, 0), (1900, 200))
  var parked = Log((1000, 0)), passing = Log((0, 2000), "U")
  for at in 1..=40 {
    parked.report(if at == 20 { wild } else { (1000, 0) }, "down")
  }

  passing.drive([(1500, 2000), (1500, 2300), (1500, 2000), (3000, 2000)])
  passing.stand()
  claims: List<Text> = [
    "e,Acme,T,M,east,1,1.9,{times(540, 660)}",
    "w,Acme,T,M,west,1,1.9,{times(540, 660)}",
    "d,Acme,U,D,north,,,{times(150, 180)}",
  ]
  held = "impossible to check,100.00,90.00,0.00,90.00,0.00,"
    + "a stretch is short enough to have been plowed between two positions"
  files = storm(roads, [parked, passing], claims)
  expect rows_of(files.settle("--csv"))
    == ["e,Acme,{held}", "w,Acme,{held}", "d,Acme,supported,100.00,30.00,30.00,0.00,0.00,"]
}
