import server/scenarios
import ./equator { Log, road, times }
import ./main { Files, rows_of, storm }

// T plows M's 6 km out and back, and clears two dead ends on the way out and one on the way back.
fn out_and_back(claims: [Text]) -> Files {
  roads = [road("M", [0, 1200, 3000, 3600, 6000].map(east => (east, 0)))]
    + [1200, 3000, 3600].map(east => road("S{east}", [(east, 0), (east, 300)]))
  var log = Log((0, 0))
  log.drive([(1200, 0), (1200, 300), (1200, 0), (3600, 0), (3600, 300), (3600, 0), (6000, 0)])
  log.drive([(3000, 0), (3000, 300), (3000, 0), (0, 0)])
  storm(roads, [log.finished()], claims)
}

test "a copied row takes no pay from the rows for a trip out and back" with scenarios {
  claims: List<Text> = [
    "out,Acme,T,M,either,,,{times(0, 720)}",
    "copy,Birch,T,M,either,,,{times(0, 720)}",
    "back,Acme,T,M,either,,,{times(720, 1380)}",
  ]
  expect rows_of(out_and_back(claims).settle("--csv")) == [
    "out,Acme,supported,100.00,600.00,600.00,0.00,0.00,",
    "copy,Birch,contradicted,100.00,600.00,0.00,0.00,600.00,"
      + "the pass at that time already supports out",
    "back,Acme,supported,100.00,600.00,600.00,0.00,0.00,",
  ]
}

test "a sheet that's sent twice is paid once" with scenarios {
  claims: List<Text> = [
    "out,Acme,T,M,either,,,{times(0, 720)}",
    "back,Acme,T,M,either,,,{times(720, 1380)}",
    "out2,Acme,T,M,either,,,{times(0, 720)}",
    "back2,Acme,T,M,either,,,{times(720, 1380)}",
  ]
  refused = "contradicted,100.00,600.00,0.00,0.00,600.00,the pass at that time already supports out"
  expect rows_of(out_and_back(claims).settle("--csv")) == [
    "out,Acme,supported,100.00,600.00,600.00,0.00,0.00,",
    "back,Acme,supported,100.00,600.00,600.00,0.00,0.00,",
    "out2,Acme,{refused}",
    "back2,Acme,{refused}; the pass at that time already supports back",
  ]
}

test "a lap's copy takes no pay from the row for the drive to the ring's start" with scenarios {
  corners = [(0, 0), (1000, 0), (1000, 1000), (0, 1000), (0, 0)]
  var log = Log((1000, 0))
  log.drive(corners[2..] + corners[1..], interval: 20)
  claims: List<Text> = [
    "a,Acme,T,M,forward,1,4,{times(0, 300)}",
    "b,Acme,T,M,forward,,,{times(300, 700)}",
    "copy,Birch,T,M,forward,,,{times(300, 700)}",
  ]
  files = storm([road("M", corners)], [log.finished()], claims)
  expect rows_of(files.settle("--csv")).map(row => row.cut_last(',').0) == [
    "a,Acme,supported,100.00,300.00,300.00,0.00,0.00",
    "b,Acme,supported,100.00,400.00,400.00,0.00,0.00",
    "copy,Birch,contradicted,100.00,400.00,0.00,0.00,400.00",
  ]
}
