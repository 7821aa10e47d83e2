import server/scenarios
import ./equator { Log, road, times }
import ./main { rows_of, storm }

test "a row that loses its pass is held if a long gap touches the winner's times, and else refused"
    with scenarios {
  logs = ["T", "U"].map(truck => {
    var log = Log((0, 0), truck, minutes: 18)
    log.drive([(3000, 0)], interval: 60)
    log.finished()
  })

  files = storm([road("M", [(0, 0), (3000, 0)])], logs, [
    "a,Acme,T,M,east,,,{times(-3600, 300)}",
    "b,Acme,T,M,east,,,{times(0, 300)}",
    "c,Acme,U,M,east,,,{times(-600, 300)}",
    "d,Acme,U,M,east,,,{times(0, 300)}",
  ])
  expect rows_of(files.settle("--csv")) == [
    "a,Acme,supported,100.00,300.00,300.00,0.00,0.00,",
    "b,Acme,impossible to check,100.00,300.00,0.00,300.00,0.00,"
      + "a stretch was plowed, but in the pass that supports a",
    "c,Acme,supported,100.00,300.00,300.00,0.00,0.00,",
    "d,Acme,contradicted,100.00,300.00,0.00,0.00,300.00,the pass at that time already supports c",
  ]
}
