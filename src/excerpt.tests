import server/scenarios { CommandResult }
import ./equator { Log, highway, plowing_before, road, times, two_roads }
import ./main {
  Files, cells_of, claim_columns, example, example_claims, payment_columns, printed, rows_of, storm,
}

// Acme's A1 and Birch Bros' B1 each plow a road and come back unbilled. Nobody bills for X9.
fn two_contractors(claims: [Text] = usual_claims()) -> Files {
  logs = [("A1", 0, 3000), ("B1", 2000, 1500)].map(((truck, north, meters)) => {
    var log = Log((0, north), truck)
    log.drive([(meters, north)])
    log.report((meters, north), "up")
    log.report((meters, north), "down")
    log.drive([(0, north)])
    for _ in 0..5 { log.stand() }
    log
  })

  var stray = Log((0, 4000), "X9")
  stray.drive([(1200, 4000)])
  roads = [
    road("Main St", [(0, 0), (3000, 0)]),
    road("Elm", [(0, 2000), (1500, 2000)]),
    road("Oak", [(0, 4000), (1200, 4000)]),
  ]
  storm(roads, logs + [stray], claims)
}

fn usual_claims() -> List<Text> {
  [
    "acme-0001,Acme,A1,Main St,east,,,{times(0, 300)}",
    "b1,Birch Bros,B1,Elm,east,,,{times(0, 150)}",
    "acme-0002,Acme,A1,Oak,east,,,{times(0, 120)}",
    "b2,Birch Bros,B1,Elm,west,,,{times(1800, 1950)}",
    "b3,Birch Bros,B2,Oak,east,,,{times(0, 120)}",
  ]
}

test "a contractor's audit has just their claims, and their trucks' unclaimed work" with scenarios {
  name = each("'Birch Bros'", "' Birch Bros\t '")
  expect two_contractors().audit("--contractor {name}") == printed([
    "Claims (km)",
    "Claim  Truck  Road  Direction  Verdict              Claimed  Supported  Contradicted  Unchecked",
    "b1     B1     Elm   east       supported              1.500      1.500         0.000      0.000",
    "b2     B1     Elm   west       contradicted           1.500      0.000         1.500      0.000",
    "b3     B2     Oak   east       impossible to check    1.200      0.000         0.000      1.200",
    "",
    "Where claims fall short",
    "Claim  Reason",
    "b2     the truck's route leaves out a claimed stretch",
    "b3     the truck has no positions",
    "",
    "Unclaimed work (km)",
    "Truck  Road  Direction  Start                 End                   Stretch      Plowed",
    "B1     Elm   backward   2027-01-05T00:03:30Z  2027-01-05T00:06:00Z  0.000-1.500   1.500",
    "",
    "Totals (km)",
    "Contractor  Claimed  Supported  Contradicted  Unchecked",
    "Birch Bros    4.200      1.500         1.500      1.200",
    "",
    "3 claims: 1 supported, 0 partial, 1 contradicted, 1 impossible to check. "
      + "1 pass has unclaimed work.",
  ])
}

test "passes keep their numbers in a contractor's sheet" with scenarios {
  expect two_contractors().audit("--contractor 'Birch Bros' --csv") == printed([
    "claim,contractor,truck,road,direction,start,end,stretch_km,verdict,claimed_km,supported_km,"
      + "contradicted_km,unchecked_km,unclaimed_km,passes,reasons",
    "b1,Birch Bros,B1,Elm,east,{times(0, 150)},0.000-1.500,supported,1.500,1.500,0.000,0.000,,"
      + "P3 at 2027-01-05T00:00:00Z,",
    "b2,Birch Bros,B1,Elm,west,{times(1800, 1950)},0.000-1.500,contradicted,1.500,0.000,1.500,"
      + "0.000,,,the truck's route leaves out a claimed stretch",
    "b3,Birch Bros,B2,Oak,east,{times(0, 120)},0.000-1.200,impossible to check,1.200,0.000,0.000,"
      + "1.200,,,the truck has no positions",
    ",,B1,Elm,backward,{times(210, 360)},0.000-1.500,unclaimed,,,,,1.500,"
      + "P4 at 2027-01-05T00:03:30Z,",
  ])
}

test "a contractor that no claim has gives exit code 2 and no report" with scenarios {
  (name, shown) = each(("birch bros", `"birch bros"`), ("Birch", "Birch"), ("", `""`))
  expect two_contractors().audit("--contractor '{name}'") == CommandResult {
    exit_code: 2,
    stderr: "plowcheck: claims: no claim has the contractor {shown}\n",
  }
}

test "a pass that went to another contractor is neither supported again nor unclaimed"
    with scenarios {
  files = two_contractors([
    "a1,Acme,B1,Elm,east,,,{times(0, 150)}",
    "a2,Acme,B1,Elm,west,,,{times(210, 360)}",
    "b1,Birch,B1,Elm,east,,,{times(0, 150)}",
  ])
  expect files.audit("--contractor Birch --csv").stdout.lines()[1..] == [
    "b1,Birch,B1,Elm,east,{times(0, 150)},0.000-1.500,contradicted,1.500,0.000,1.500,0.000,,,"
      + "the pass at that time already supports another contractor's claim",
  ]
}

test "another contractor's bad claim still stops the audit" with scenarios {
  files = example().replacing("claims", example_claims.replace("west,2,3", "west,2,"))
  expect files.audit("--contractor Birch") == CommandResult {
    exit_code: 2,
    stderr: "plowcheck: claims: from_km: must be given with to_km, or both left empty, on line 5\n",
  }
}

test "a contractor's settlement needs only their rates, and allows others' rulings" with scenarios {
  rulings_sheet =
    "claim,ruling,reason\nacme-0002,pay,the foreman saw it\nb3,pay,their tracker was in the shop"
  files = two_contractors()
    .replacing("rates", "contractor,road,per_km\nBirch Bros,,30\nBirch Bros,Oak,25.25")
    .replacing("rulings", rulings_sheet)
  expect files.settle("--contractor 'Birch Bros' --rulings rulings") == printed([
    "Payments",
    "Claim  Contractor  Verdict               Rate  Price    Pay   Hold  Refuse",
    "b1     Birch Bros  supported            30.00  45.00  45.00   0.00    0.00",
    "b2     Birch Bros  contradicted         30.00  45.00   0.00  45.00    0.00",
    "b3     Birch Bros  impossible to check  25.25  30.30  30.30   0.00    0.00",
    "",
    "Notes",
    "Claim  Note",
    "b2     the truck's route leaves out a claimed stretch",
    "b2     may be the unclaimed pass at 2027-01-05T00:03:30Z",
    "b3     the truck has no positions",
    "b3     ruled pay: their tracker was in the shop",
    "",
    "Totals",
    "Contractor   Price    Pay   Hold  Refuse",
    "Birch Bros  120.30  75.30  45.00    0.00",
    "",
    "3 claims: pay 75.30, hold 45.00, refuse 0.00.",
  ])
}

test "a contractor's sheet of payments shows nobody else's rate" with scenarios {
  rate_sheet = "contractor,road,per_km\nAcme,,145.50\nBirch Bros,,30\nBirch Bros,Oak,25.25"
  files = two_contractors().replacing("rates", rate_sheet)
  expect files.settle("--contractor Acme --csv") == printed([
    payment_columns,
    "acme-0001,Acme,supported,145.50,436.50,436.50,0.00,0.00,",
    "acme-0002,Acme,contradicted,145.50,174.60,0.00,0.00,174.60,"
      + "the truck's route leaves out a claimed stretch",
  ])
}

test "a contractor's first claim with no rate stops their settlement, as does anyone's bad row"
    with scenarios {
  (name, text, message) = each(
    (
      "rates",
      "contractor,road,per_km\nBirch Bros,Elm,30",
      `rates: claim b3 has no rate (contractor "Birch Bros", truck B2, road Oak)`,
    ),
    (
      "rates",
      "contractor,per_km\nBirch Bros,30\nAcme,0",
      "rates: per_km: must be from 0.01 to 100000, with at most two decimals, on line 3",
    ),
    (
      "rates",
      "contractor,Truck ID,per_km\nAcme,A1,145.50\nBirch Bros,B1,30",
      "rates: Truck ID: looks like a misspelling of truck, on line 1",
    ),
    (
      "rulings",
      "claim,ruling,reason\nacme-0002,maybe,I'll ask",
      "rulings: ruling: must be pay or refuse, on line 2",
    ),
    (
      "rulings",
      "claim,ruling,reason\nacme-0003,pay,I asked",
      "rulings: claim: isn't in the claims sheet, on line 2",
    ),
    ("claims", claim_columns, `claims: no claim has the contractor "Birch Bros"`),
  )
  files =
    two_contractors().replacing("rates", "contractor,per_km\nBirch Bros,30").replacing(name, text)
  expect files.settle("--contractor 'Birch Bros' --rulings rulings")
    == CommandResult { exit_code: 2, stderr: "plowcheck: {message}\n" }
}

test "another contractor's claim keeps its stand-in, though it has no rate" with scenarios {
  claims: List<Text> = [
    "a,Acme,T,Main,east,,,{times(1800, 2100)}",
    "b,Birch,T,Main,east,,,{times(1800, 2100)}",
  ]
  rate_sheet = "contractor,per_km\nBirch,30"
  files = storm(two_roads(), [plowing_before("T", 24)], claims, rate_sheet)
  expect files.settle("--csv --contractor Birch") == printed([
    payment_columns,
    "b,Birch,contradicted,30.00,90.00,0.00,0.00,90.00,"
      + "the truck's route leaves out a claimed stretch",
  ])
}

test "only the whole report cites another contractor's claim by its id" with scenarios {
  command = each("audit roads positions claims", "settle roads positions claims rates")
  files = two_contractors([
    "acme-0001,Acme,A1,Main St,east,0,2,{times(0, 300)}",
    "b1,Birch,A1,Main St,east,0,2,{times(0, 300)}",
    "b2,Birch,A1,Main St,east,2,3,{times(0, 300)}",
    "for-acme,Birch,B1,Elm,east,,,{times(0, 150)}",
    "b3,Birch,B1,Elm,east,,,{times(0, 150)}",
  ])
  for (option, cited) in [("", "acme-0001"), ("--contractor Birch", "another contractor's claim")] {
    remarks = cells_of(files.run("{command} {option} --csv")).map(row => row[row.size - 1])
    expect remarks.filter(each => not each.is_empty()) == [
      "the pass at that time already supports {cited}",
      "a stretch was plowed, but in the pass that supports {cited}",
      "the pass at that time already supports for-acme",
    ]
  }
}

test "a ruling's reason is left out of a contractor's report if it names someone else"
    with scenarios {
  reason = each("Acme got 145.50 for it", "see acme-0002", "Cedar has yet to bill it")
  files = two_contractors()
    .replacing("rates", "contractor,per_km\nAcme,145.50\nBirch Bros,30\nCedar,50")
    .replacing("rulings", "claim,ruling,reason\nb1,pay,Birch Bros did well\nb3,pay,{reason}")
  expect files.settle("--rulings rulings --csv").stdout.contains("ruled pay: {reason}")
  theirs = files.settle("--rulings rulings --csv --contractor 'Birch Bros'")
  rows = cells_of(theirs).map(row => row[4..].join(","))
  expect rows[0] == "45.00,45.00,0.00,0.00,ruled pay: Birch Bros did well"
  expect rows[2]
    == "36.00,36.00,0.00,0.00,the truck has no positions; "
      + "ruled pay: the reason is left out, as it names another contractor"
}

test "a contractor's report cites nobody else's claim by its id, whatever that is" with scenarios {
  var log = Log((0, 0))
  log.drive([(3000, 0)])
  for (from, to) in [(3000, 0), (0, 3000)] {
    for _ in 0..69 { log.report((from, 0), "up") }
    log.report((from, 0), "down")
    log.drive([(to, 0)])
  }

  claims: List<Text> = [
    "acme-17,Acme Paving,T,M,east,,,{times(0, 300)}",
    "b1,Birch,T,M,east,,,{times(0, 300)}",
    "C7,Cole,T,M,west,,,{times(2400, 2700)}",
    "b2,Birch,T,M,west,,,{times(2400, 2700)}",
    "b3,Birch,T,M,east,,,{times(4800, 5100)}",
    "b4,Birch,T,M,east,,,{times(4800, 5100)}",
  ]
  roads = [road("M", [(0, 0), (3000, 0)])]
  refused = "contradicted,100.00,300.00,0.00,0.00,300.00,the pass at that time already supports"
  files = storm(roads, [log.finished()], claims)
  expect rows_of(files.settle("--csv --contractor Birch")) == [
    "b1,Birch,{refused} another contractor's claim",
    "b2,Birch,{refused} another contractor's claim",
    "b3,Birch,supported,100.00,300.00,300.00,0.00,0.00,",
    "b4,Birch,{refused} b3",
  ]
}

test "two citations that read alike are given once" with scenarios {
  (contractor, id) = each(("Cole", "c1"), ("Birch", "another contractor's claim"))
  var log = Log((0, 0))
  log.drive([(3000, 0), (3000, 600), (3000, 0), (6000, 0)])
  files = storm(
    highway([3000]),
    [log.finished()],
    [
      "a1,Acme,T,M,east,0,3,{times(0, 300)}",
      "{id},{contractor},T,M,east,3,6,{times(420, 720)}",
      "b1,Birch,T,M,east,2,4,{times(0, 720)}",
    ],
  )
  expect rows_of(files.settle("--csv --contractor Birch")).last()
    == "b1,Birch,contradicted,100.00,200.00,0.00,0.00,200.00,"
      + "the pass at that time already supports another contractor's claim"
}

test "a contractor's notes hide another's claim and name together, and keep their own name"
    with scenarios {
  roads = [road("M", [(0, 0), (1500, 0), (3000, 0)]), road("S", [(1500, 0), (1500, 300)])]
  var broken = Log((0, 0)), whole = Log((0, 0), "U")
  broken.drive([(1500, 0), (1500, 300), (1500, 0), (3000, 0)])
  whole.drive([(3000, 0)], interval: 60)
  claims: List<Text> = [
    "a1,Acme,T,M,east,0.000,1.500,{times(0, 150)}",
    "c1,Cole,T,M,east,1.500,3.000,{times(210, 360)}",
    "b1,Birch,T,M,east,0.000,1.400,{times(0, 360)}",
    "b2,Birch,U,M,east,,,{times(0, 300)}",
  ]
  rulings_sheet =
    "claim,ruling,reason\nb1,refuse,ACME's driver made this pass\nb2,pay,Birch sent photos"
  files =
    storm(roads, [broken.finished(), whole.finished()], claims).replacing("rulings", rulings_sheet)
  expect rows_of(files.settle("--rulings rulings --csv --contractor Birch")) == [
    "b1,Birch,contradicted,100.00,140.00,0.00,0.00,140.00,"
      + "the pass at that time already supports another contractor's claim; "
      + "ruled refuse: the reason is left out, as it names another contractor",
    "b2,Birch,supported,100.00,300.00,300.00,0.00,0.00,ruled pay: Birch sent photos",
  ]
}
