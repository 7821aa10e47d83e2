// Runs the real main on a simulated machine. Every test of the whole tool goes through `Files`.
import csv
import json
import server/scenarios { CommandResult, run_command, start_command }
import ./equator { Log, map_of, positions_of, road, times }

const example_roads: Str = embed "../example/roads.geojson"
const example_positions: Str = embed "../example/positions.csv"
const example_claims: Str = embed "../example/claims.csv"
const example_report: Str = embed "../example/report.txt"
const example_rates: Str = embed "../example/rates.csv"
const example_rulings: Str = embed "../example/rulings.csv"
const example_settlement: Str = embed "../example/settlement.txt"
const example_for_birch: Str = embed "../example/birch.txt"

const claim_columns = "claim,contractor,truck,road,direction,from_km,to_km,start,end"

// The tool's five inputs, by the names that its commands are given.
type Files { by_name: Map<Text, List<u8>> }

fn Files.new(roads: Str, positions: Str, claims: Str, rates: Str, rulings: Str) -> Files {
  Files { by_name: Map() }
    .replacing("roads", roads)
    .replacing("positions", positions)
    .replacing("claims", claims)
    .replacing("rates", rates)
    .replacing("rulings", rulings)
}

// The files in example/.
fn example() -> Files {
  Files(example_roads, example_positions, example_claims, example_rates, example_rulings)
}

// A storm on the equator, with no rulings. Each claim is a row of `claim_columns`.
fn storm(
  roads: [Text],
  logs: [Log],
  claims: [Text],
  rates: Str = "contractor,per_km\nAcme,100\nBirch,100",
) -> Files {
  sheet = "{claim_columns}\n{claims.join("\n")}"
  Files(map_of(roads), positions_of(logs), sheet, rates, "claim,ruling,reason")
}

fn Files.replacing(self, name: Str, contents: [u8]) -> Files {
  var files = copy self
  files.by_name[name] = copy contents
  files
}

fn Files.on_machine(self, scene: fn()) {
  files = @by_name.map((name, contents) => (name[..], contents[..]))
  scenarios.run(main, autostart: false, files: files, scene)
}

fn Files.run(self, command: Str) -> CommandResult {
  var result = CommandResult {}
  @on_machine(() => { result = run_command(command) })
  result
}

fn Files.audit(self, options: Str = "") -> CommandResult {
  @run("audit roads positions claims {options}")
}

fn Files.settle(self, options: Str = "") -> CommandResult {
  @run("settle roads positions claims rates {options}")
}

// A run that succeeds, and prints just these lines.
fn printed(lines: [Text]) -> CommandResult { CommandResult { stdout: lines.join("\n") + "\n" } }

// The cells that --csv printed below its headings.
fn cells_of(result: CommandResult) -> List<List<Text>> {
  expect result.exit_code == 0
  copy csv.rows(result.stdout, ',')[1..]
}

// The same rows as lines, without their quotes.
fn rows_of(result: CommandResult) -> List<Text> { cells_of(result).map(row => row.join(",")) }

test "audit prints the example's report, whatever order the positions are in" with scenarios {
  expect example().audit() == CommandResult { stdout: example_report }
  var lines = example_positions.lines()
  lines[1..].reverse()
  reversed = example().replacing("positions", lines.join("\r\n"))
  expect reversed.audit() == CommandResult { stdout: example_report }
}

test "--csv prints a row for each claim and for each unclaimed pass" with scenarios {
  sheet = example().audit("--csv").stdout
  expect csv.rows(sheet, ',').map(row => row.size) == List.filled(10, 16)
  expect sheet.lines()[6]
    == "C6,Birch,T2,Frontage Rd,east,2027-01-05T03:30:00Z,2027-01-05T03:35:00Z,"
      + "0.000-2.000,supported,2.000,1.983,0.000,0.017,,P4 at 2027-01-05T03:30:01Z,"
  expect sheet.lines()[8]
    == ",,T1,East Ave,forward,2027-01-05T03:07:00Z,2027-01-05T03:07:40Z,"
      + "0.198-0.600,unclaimed,,,,,0.402,P2 at 2027-01-05T03:07:00Z,"
}

test "a contractor's text can't run as a formula or control the terminal" with scenarios {
  hostile = example_claims.replace("Birch", "=1+1").replace("C5", "\u{1b}[2J")
  files = example().replacing("claims", hostile)
  expect files.audit("--csv").stdout.contains("'=1+1")
  expect files.audit().stdout.contains("\u{fffd}[2J")
}

test "each option changes the verdicts" with scenarios {
  (option, counts) = each(
    ("--max-gap 1m", "2 supported, 1 partial, 0 contradicted, 4 impossible"),
    ("--slack 1h", "2 supported, 1 partial, 0 contradicted, 4 impossible"),
    ("--enough 100", "0 supported, 3 partial, 3 contradicted, 1 impossible"),
    ("--gps-error 40", "2 supported, 1 partial, 2 contradicted, 2 impossible"),
  )
  expect example().audit(option).stdout.contains(counts)
}

test "with no claims, all the work is unclaimed" with scenarios {
  files = example().replacing("claims", example_claims.lines()[0])
  expect files.audit().stdout.ends_with("5 passes have unclaimed work.\n")
}

test "a damaged file is audited or refused, and never crashes the tool" (
  which: u8,
  at: u16,
  byte: u8?,
) with scenarios {
  (name, text) = [
    ("roads", example_roads),
    ("positions", example_positions),
    ("claims", example_claims),
  ][which % 3]
  var damaged = copy text.bytes
  index = Int(at) % damaged.size
  if byte is some(new_byte) { damaged[index] = new_byte } else { damaged.truncate(index) }
  result = example().replacing(name, damaged).audit()
  expect result.exit_code == if result.stderr.starts_with("plowcheck: {name}: ") { 2 } else { 0 }
}

test "routes prints where each truck drove" with scenarios {
  result = example().run("routes roads positions")
  expect result.exit_code == 0
  document = json.parse(result.stdout)
  var driven = List<Text>()
  for feature in document.at("features").items() {
    stretch = feature.at("properties")

    // A truck that starts at a junction may be put a few meters up the side road.
    if (stretch.at("to_m").int() - stretch.at("from_m").int()).abs() < 20 { continue }
    driven.push(["truck", "road", "direction"].map(name => stretch.at(name).text()).join(" "))
  }

  driven.dedup()
  expect driven == [
    "T1 Main St forward",
    "T1 Main St backward",
    "T1 East Ave forward",
    "T1 North Rd backward",
    "T1 West Ave backward",
    "T2 Frontage Rd forward",
    "T2 East Ave forward",
  ]
}

test "input that can't be read gives exit code 2, and no output" with scenarios {
  expect example().run("routes x positions")
    == CommandResult { exit_code: 2, stderr: "plowcheck: x: no such file or folder\n" }
  bad = "truck,time,lat,lon,blade\nT1,2027-01-05T03:00:00Z,45,-93,left\n"
  expect example().replacing("positions", bad).run("routes roads positions") == CommandResult {
    exit_code: 2,
    stderr: "plowcheck: positions: blade: must be down, up or empty, on line 2\n",
  }

  expect example().run("routes roads positions --max-gap 0s").exit_code == 2
  expect example().run("--help").stdout.contains("usage")
}

test "a reader that goes away ends the tool with 141" with scenarios {
  example().on_machine(() => {
    process = start_command("routes roads positions")
    process.close_output()
    expect process.wait_for_exit(1m) == 141
  })
}

// M runs 6 km east, and has a dead end of 600 m at each of these distances.
fn highway(side_streets: [Int] = []) -> List<Text> {
  [road("M", ([0] + side_streets + [6000]).map(east => (east, 0)))]
    + side_streets.map(east => road("S{east}", [(east, 0), (east, 600)]))
}

fn billed_twice(start: Int, end: Int) -> List<Text> {
  ["a,Acme,T,M,east,,,{times(start, end)}", "b,Acme,T,M,east,,,{times(start, end)}"]
}

test "a trip that clears a side street, and is billed twice, goes to the first row" with scenarios {
  var log = Log((0, 0))
  log.drive([(3000, 0), (3000, 600), (3000, 0), (6000, 0)])
  claims: List<Text> = [
    "claim,contractor,truck,road,direction,start,end,town",
    "a,Acme,T,M,east,{times(0, 720)},Elm",
    "b,Acme,T,M,east,{times(0, 720)},Elm",
  ]
  files = storm(highway([3000]), [log.finished()], []).replacing("claims", claims.join("\n"))
  expect rows_of(files.audit("--csv")) == [
    "a,Acme,T,M,east,{times(0, 720)},0.000-6.000,supported,6.000,6.000,0.000,0.000,,"
      + "P1 at 2027-01-05T00:00:00Z; P4 at 2027-01-05T00:07:00Z,",
    "b,Acme,T,M,east,{times(0, 720)},0.000-6.000,contradicted,6.000,0.000,6.000,0.000,,,"
      + "the pass at that time already supports a",
    ",,T,S3000,forward,{times(300, 360)},0.000-0.600,unclaimed,,,,,0.600,"
      + "P2 at 2027-01-05T00:05:00Z,",
    ",,T,S3000,backward,{times(360, 420)},0.000-0.600,unclaimed,,,,,0.600,"
      + "P3 at 2027-01-05T00:06:00Z,",
  ]
}

test "a trip with a dropout goes to the first row, and the second isn't accused" with scenarios {
  var log = Log((0, 0))
  log.drive([(1800, 0)])
  log.report((4200, 0), "down", 240)
  log.drive([(6000, 0)])
  gap = "no positions from 2027-01-05T00:03:00Z to 2027-01-05T00:07:00Z"
  files = storm(highway(), [log.finished()], billed_twice(0, 600))
  expect rows_of(files.audit("--csv")) == [
    "a,Acme,T,M,east,{times(0, 600)},0.000-6.000,partial,6.000,3.600,0.000,2.400,,"
      + "P1 at 2027-01-05T00:00:00Z; P2 at 2027-01-05T00:07:00Z,{gap}",
    "b,Acme,T,M,east,{times(0, 600)},0.000-6.000,impossible to check,6.000,0.000,0.000,6.000,,,"
      + "the pass at that time already supports a; {gap}",
  ]
}

test "two trips that clear different side streets support both their rows" with scenarios {
  var log = Log((0, 0))
  log.drive([(1800, 0), (1800, 600), (1800, 0), (6000, 0)])
  log.report((6000, 0), "up")
  log.drive([(0, 0)], "up")
  log.report((0, 0), "down")
  log.drive([(4200, 0), (4200, 600), (4200, 0), (6000, 0)])
  expect storm(highway([1800, 4200]), [log.finished()], billed_twice(0, 2100)).audit() == printed([
    "Claims (km)",
    "Claim  Truck  Road  Direction  Verdict    Claimed  Supported  Contradicted  Unchecked",
    "a      T      M     east       supported    6.000      6.000         0.000      0.000",
    "b      T      M     east       supported    6.000      6.000         0.000      0.000",
    "",
    "Unclaimed work (km)",
    "Truck  Road   Direction  Start                 End                   Stretch      Plowed",
    "T      S1800  forward    2027-01-05T00:03:00Z  2027-01-05T00:04:00Z  0.000-0.600   0.600",
    "T      S1800  backward   2027-01-05T00:04:00Z  2027-01-05T00:05:00Z  0.000-0.600   0.600",
    "T      S4200  forward    2027-01-05T00:30:00Z  2027-01-05T00:31:00Z  0.000-0.600   0.600",
    "T      S4200  backward   2027-01-05T00:31:00Z  2027-01-05T00:32:00Z  0.000-0.600   0.600",
    "",
    "Totals (km)",
    "Contractor  Claimed  Supported  Contradicted  Unchecked",
    "Acme         12.000     12.000         0.000      0.000",
    "",
    "2 claims: 2 supported, 0 partial, 0 contradicted, 0 impossible to check. "
      + "4 passes have unclaimed work.",
  ])
}

// Plows M, apart from 1.8 km to `resumed` meters, where the blade is up.
fn with_lift(resumed: Int) -> Log {
  var log = Log((0, 0))
  log.drive([(1800, 0)])
  log.report((1800, 0), "up")
  log.drive([(resumed, 0)], "up")
  log.report((resumed, 0), "down")
  log.drive([(6000, 0)])
  log.finished()
}

test "the stretches on either side of a town support a row each" with scenarios {
  claims: List<Text> = [
    "a,Acme,T,M,east,0.000,1.800,{times(0, 180)}",
    "b,Acme,T,M,east,3.600,6.000,{times(420, 660)}",
  ]
  files = storm(highway(), [with_lift(3600)], claims)
  expect rows_of(files.audit("--csv")) == [
    "a,Acme,T,M,east,{times(0, 180)},0.000-1.800,supported,1.800,1.800,0.000,0.000,,"
      + "P1 at 2027-01-05T00:00:00Z,",
    "b,Acme,T,M,east,{times(420, 660)},3.600-6.000,supported,2.400,2.400,0.000,0.000,,"
      + "P2 at 2027-01-05T00:07:00Z,",
  ]
}

test "one row adds up the stretches on either side of a town, and a copy gets neither"
    with scenarios {
  expect storm(highway(), [with_lift(3600)], billed_twice(0, 660)).audit() == printed([
    "Claims (km)",
    "Claim  Truck  Road  Direction  Verdict       Claimed  Supported  Contradicted  Unchecked",
    "a      T      M     east       partial         6.000      4.200         1.800      0.000",
    "b      T      M     east       contradicted    6.000      0.000         6.000      0.000",
    "",
    "Where claims fall short",
    "Claim  Reason",
    "a      the blade was up",
    "b      the pass at that time already supports a",
    "b      the blade was up",
    "",
    "Totals (km)",
    "Contractor  Claimed  Supported  Contradicted  Unchecked",
    "Acme         12.000      4.200         7.800      0.000",
    "",
    "2 claims: 0 supported, 1 partial, 1 contradicted, 0 impossible to check. "
      + "0 passes have unclaimed work.",
  ])
}

test "the stretches on either side of a short lift are one pass, and support one row"
    with scenarios {
  claims: List<Text> = [
    "a,Acme,T,M,east,0.000,1.800,{times(0, 180)}",
    "b,Acme,T,M,east,2.100,6.000,{times(270, 660)}",
  ]
  files = storm(highway(), [with_lift(2100)], claims)
  expect rows_of(files.audit("--csv")) == [
    "a,Acme,T,M,east,{times(0, 180)},0.000-1.800,impossible to check,1.800,0.000,0.000,1.800,,,"
      + "a stretch was plowed, but in the pass that supports b",
    "b,Acme,T,M,east,{times(270, 660)},2.100-6.000,supported,3.900,3.900,0.000,0.000,,"
      + "P1 at 2027-01-05T00:00:00Z,",
    ",,T,M,forward,{times(0, 660)},0.000-1.800,unclaimed,,,,,1.800,P1 at 2027-01-05T00:00:00Z,",
  ]
}

test "a sheet that misspells from_km and to_km is refused" with scenarios {
  var log = Log((0, 0))
  log.drive([(3000, 0)])
  claims: List<Text> = [
    "claim,contractor,truck,road,direction,from km,to km,start,end",
    "a,Acme,T,M,east,0.000,3.000,{times(0, 300)}",
  ]
  files = storm(highway(), [log.finished()], []).replacing("claims", claims.join("\n"))
  expect files.audit("--csv") == CommandResult {
    exit_code: 2,
    stderr: "plowcheck: claims: from km: looks like a misspelling of from_km, on line 1\n",
  }
}

test "a row that runs on through a ring's start is impossible to check" with scenarios {
  ring = road("R", [(0, 0), (600, 0), (600, 600), (0, 600), (0, 0)])
  var log = Log((0, 600))
  log.drive([(0, 0), (400, 0)], interval: 10)
  claims: List<Text> = [
    "a,Acme,T,R,forward,1.800,0.400,{times(0, 100)}",
    "b,Acme,T,R,backward,1.800,0.400,{times(0, 100)}",
  ]
  files = storm([ring], [log.finished()], claims)
  expect rows_of(files.audit("--csv")) == [
    "a,Acme,T,R,forward,{times(0, 100)},0.400-1.800,impossible to check,1.400,0.000,0.000,1.400,"
      + ",,the stretch could mean either part of the ring",
    "b,Acme,T,R,backward,{times(0, 100)},0.400-1.800,contradicted,1.400,0.000,1.400,0.000,,,"
      + "the truck's route leaves out a claimed stretch",
    ",,T,R,forward,{times(0, 100)},0.000-0.400 1.800-2.400,unclaimed,,,,,1.000,"
      + "P1 at 2027-01-05T00:00:00Z,",
  ]
}

// Main and North each run 3 km east.
fn two_roads() -> List<Text> {
  [road("Main", [(0, 0), (3000, 0)]), road("North", [(0, 2000), (3000, 2000)])]
}

const flat_rate = "contractor,per_km\nAcme,40"
const payment_columns = "claim,contractor,verdict,per_km,price,pay,hold,refuse,notes"

// Bills each of these rows for the five minutes after midnight.
fn at_midnight(rows: [Str]) -> List<Text> { rows.map(row => "{row},{times(0, 300)}") }

// Plows Main from midnight, for this many meters, and then stands.
fn plowing(truck: Str, meters: Int) -> Log {
  var log = falling_silent(truck, meters)
  log.stand()
  log
}

fn falling_silent(truck: Str, meters: Int) -> Log {
  var log = Log((0, 0), truck)
  log.drive([(meters, 0)])
  log
}

test "settle prints the payments, the notes, each contractor's totals and a summary"
    with scenarios {
  logs = [plowing("T", 3000), plowing("U", 1800)]
  claims = at_midnight([
    "a,Acme,T,Main,east,,", "b,Acme,T,Main,east,,", "c,Birch,U,Main,east,,",
    "d,Birch,V,North,west,,",
  ])
  files = storm(two_roads(), logs, claims, "contractor,per_km\nBirch,31.5\nAcme,40")
  expect files.settle() == printed([
    "Payments",
    "Claim  Contractor  Verdict               Rate   Price     Pay   Hold  Refuse",
    "a      Acme        supported            40.00  120.00  120.00   0.00    0.00",
    "b      Acme        contradicted         40.00  120.00    0.00   0.00  120.00",
    "c      Birch       partial              31.50   94.50   56.70   0.00   37.80",
    "d      Birch       impossible to check  31.50   94.50    0.00  94.50    0.00",
    "",
    "Notes",
    "Claim  Note",
    "b      the pass at that time already supports a",
    "c      the truck's route leaves out a claimed stretch",
    "d      the truck has no positions",
    "",
    "Totals",
    "Contractor   Price     Pay   Hold  Refuse",
    "Acme        240.00  120.00   0.00  120.00",
    "Birch       189.00   56.70  94.50   37.80",
    "",
    "4 claims: pay 176.70, hold 94.50, refuse 157.80.",
  ])
}

test "settle leaves out empty sections, and unclaimed work earns nothing" with scenarios {
  logs = [plowing("T", 3000)]
  files = storm(two_roads(), logs, at_midnight(["a,Acme,T,Main,east,0,1"]), flat_rate)
  expect files.settle() == printed([
    "Payments",
    "Claim  Contractor  Verdict     Rate  Price    Pay  Hold  Refuse",
    "a      Acme        supported  40.00  40.00  40.00  0.00    0.00",
    "",
    "Totals",
    "Contractor  Price    Pay  Hold  Refuse",
    "Acme        40.00  40.00  0.00    0.00",
    "",
    "1 claim: pay 40.00, hold 0.00, refuse 0.00.",
  ])
  expect storm(two_roads(), logs, [], flat_rate).settle()
    == printed(["0 claims: pay 0.00, hold 0.00, refuse 0.00."])
  expect storm(two_roads(), logs, [], flat_rate).settle("--csv") == printed([payment_columns])
}

test "each claim is priced at its closest rate, to the nearest cent" with scenarios {
  claims = at_midnight([
    "a,Acme,T,Main,east,0.000,1.000",
    "b,Acme,U,Main,east,0.000,1.000",
    "c,Acme,T,North,east,0.000,1.000",
    "d,Acme,U,North,east,0.000,1.000",
    "e,Acme,V,North,east,0.000,0.500",
    "f,Acme,V,North,east,0.000,0.499",
    "g,Acme,V,Gone,either,,",
  ])
  rate_sheet = "contractor,truck,road,per_km\nAcme,,,20.01\nAcme,T,,30\nAcme,U,,35\n"
    + "Acme,,Main,40\nAcme,T,Main,50\nBirch,U,North,99\n"
  expect storm(two_roads(), [], claims, rate_sheet).settle("--csv") == printed([
    payment_columns,
    "a,Acme,impossible to check,50.00,50.00,0.00,50.00,0.00,the truck has no positions",
    "b,Acme,impossible to check,40.00,40.00,0.00,40.00,0.00,the truck has no positions",
    "c,Acme,impossible to check,30.00,30.00,0.00,30.00,0.00,the truck has no positions",
    "d,Acme,impossible to check,35.00,35.00,0.00,35.00,0.00,the truck has no positions",
    "e,Acme,impossible to check,20.01,10.01,0.00,10.01,0.00,the truck has no positions",
    "f,Acme,impossible to check,20.01,9.98,0.00,9.98,0.00,the truck has no positions",
    `"g","Acme","impossible to check","20.01","0.00","0.00","0.00","0.00",`
      + `"the road isn't on the map; there is no length to price"`,
  ])
}

test "a supported claim's unseen end is paid, and what a long gap hides is held" with scenarios {
  var lifting = falling_silent("T", 2700)
  lifting.drive([(3000, 0)], "up")
  lifting.stand()
  logs = [lifting, falling_silent("U", 1500)]
  claims = at_midnight(["a,Acme,T,Main,east,,", "b,Acme,U,Main,east,,", "c,Acme,U,Main,east,,"])
  gap = "no positions after 2027-01-05T00:02:30Z"
  files = storm(two_roads(), logs, claims, "contractor,per_km\nAcme,10.01")
  expect files.settle("--csv") == printed([
    payment_columns,
    "a,Acme,supported,10.01,30.03,30.03,0.00,0.00,",
    "b,Acme,partial,10.01,30.03,15.02,15.01,0.00,{gap}",
    `"c","Acme","impossible to check","10.01","30.03","0.00","30.03","0.00",`
      + "\"the pass at that time already supports b; {gap}\"",
  ])
}

// Plows 1.2 km of Main, is next seen `unseen` meters on with its blade up, and drives to the end.
fn giving_up(truck: Str, unseen: Int) -> Log {
  var log = falling_silent(truck, 1200)
  log.report((1200 + unseen, 0), "up", unseen / 10)
  log.drive([(3000, 0)], "up")
  log.stand()
  log
}

test "a few unchecked meters go with the verdict, and more are held" with scenarios {
  logs = [giving_up("T", 80), giving_up("U", 300), giving_up("V", 80)]
  claims = at_midnight(["a,Acme,T,Main,east,,", "b,Acme,U,Main,east,,", "c,Acme,V,Main,east,1.2,3"])
  rate_sheet = "contractor,per_km\nAcme,20"
  notes =
    `"the blade was up; a stretch was driven, but the positions don't show whether it was plowed"`
  expect storm(two_roads(), logs, claims, rate_sheet).settle("--csv") == printed([
    payment_columns,
    `"a","Acme","partial","20.00","60.00","25.60","0.00","34.40",` + notes,
    `"b","Acme","partial","20.00","60.00","24.00","6.00","30.00",` + notes,
    `"c","Acme","contradicted","20.00","36.00","0.00","0.00","36.00",` + notes,
  ])
  expect storm(two_roads(), logs, claims, rate_sheet)
    .settle("--gps-error 7").stdout
    .ends_with("3 claims: pay 48.00, hold 9.20, refuse 98.80.\n")
}

test "a bad rate, or the first claim with no rate, gives exit code 2 and no report" with scenarios {
  claims =
    at_midnight(["B-16,Acme,T,Main,east,,", "B-17,Acme,U,Main,east,,", "B-18,Acme,V,Main,,,"])
  (rows, message) = each(
    ("Acme,T,40\nBirch,,30", "claim B-17 has no rate (contractor Acme, truck U, road Main)"),
    ("Acme,,40.001", "per_km: must be from 0.01 to 100000, with at most two decimals, on line 2"),
    (
      "Acme,,40\nAcme,,30",
      "per_km: is a second rate for the same contractor, truck and road, on line 3",
    ),
  )
  expect storm(two_roads(), [], claims, "contractor,truck,per_km\n{rows}").settle()
    == CommandResult { exit_code: 2, stderr: "plowcheck: rates: {message}\n" }
}

test "a rates sheet that misspells truck or road is refused" with scenarios {
  (heading, column) = each(("Truck ID", "truck"), ("road_name", "road"))
  rate_sheet = "contractor,{heading},per_km\nAcme,A1,145.50\nBirch Bros,B1,30"
  files = storm(two_roads(), [], at_midnight(["a,Acme,A1,Main,east,,"]), rate_sheet)
  expect files.settle() == CommandResult {
    exit_code: 2,
    stderr: "plowcheck: rates: {heading}: looks like a misspelling of {column}, on line 1\n",
  }
}

// Plows all of Main at midnight. After a silence, it's tracked standing from this minute on.
fn plowing_before(truck: Str, minute: Int) -> Log {
  var log = plowing(truck, 3000)
  log.report((3000, 0), "up", 60 * (minute - 13))
  for _ in 0..3 { log.stand() }
  log
}

test "a row with the wrong times is held, but not its copy or one that's over two hours off"
    with scenarios {
  logs = [plowing_before("T", 24), plowing_before("U", 119)]
  claims: List<Text> = [
    "a,Acme,T,Main,west,,,{times(1800, 2100)}",
    "b,Acme,T,Main,east,,,{times(1800, 2100)}",
    "c,Acme,T,Main,east,,,{times(1800, 2100)}",
    "d,Acme,U,Main,east,,,{times(7560, 7800)}",
  ]
  expect storm(two_roads(), logs, claims, flat_rate).settle() == printed([
    "Payments",
    "Claim  Contractor  Verdict        Rate   Price   Pay    Hold  Refuse",
    "a      Acme        contradicted  40.00  120.00  0.00    0.00  120.00",
    "b      Acme        contradicted  40.00  120.00  0.00  120.00    0.00",
    "c      Acme        contradicted  40.00  120.00  0.00    0.00  120.00",
    "d      Acme        contradicted  40.00  120.00  0.00    0.00  120.00",
    "",
    "Notes",
    "Claim  Note",
    "a      the truck's route leaves out a claimed stretch",
    "b      the truck's route leaves out a claimed stretch",
    "b      may be the unclaimed pass at 2027-01-05T00:00:00Z",
    "c      the truck's route leaves out a claimed stretch",
    "d      the truck's route leaves out a claimed stretch",
    "",
    "Totals",
    "Contractor   Price   Pay    Hold  Refuse",
    "Acme        480.00  0.00  120.00  360.00",
    "",
    "4 claims: pay 0.00, hold 120.00, refuse 360.00.",
  ])
}

test "a ruling pays a claim's whole price, or refuses what was held" with scenarios {
  var blade_up = Log((0, 0), blade: "up")
  blade_up.drive([(3000, 0)], "up")
  blade_up.stand()
  logs = [blade_up, falling_silent("U", 1500)]
  claims = at_midnight([
    "a,Acme,T,Main,east,,", "b,Acme,U,Main,east,,", "c,Acme,V,North,east,,", "d,Acme,V,Main,east,,",
  ])
  rulings_sheet = """
    claim,ruling,reason
    c,pay,the foreman saw it
    a,pay,the blade sensor was broken
    b,refuse,the truck broke down
    """
  files = storm(two_roads(), logs, claims, flat_rate).replacing("rulings", rulings_sheet)
  expect files.settle("--rulings rulings") == printed([
    "Payments",
    "Claim  Contractor  Verdict               Rate   Price     Pay    Hold  Refuse",
    "a      Acme        contradicted         40.00  120.00  120.00    0.00    0.00",
    "b      Acme        partial              40.00  120.00   60.00    0.00   60.00",
    "c      Acme        impossible to check  40.00  120.00  120.00    0.00    0.00",
    "d      Acme        impossible to check  40.00  120.00    0.00  120.00    0.00",
    "",
    "Notes",
    "Claim  Note",
    "a      the blade was up",
    "a      ruled pay: the blade sensor was broken",
    "b      no positions after 2027-01-05T00:02:30Z",
    "b      ruled refuse: the truck broke down",
    "c      the truck has no positions",
    "c      ruled pay: the foreman saw it",
    "d      the truck has no positions",
    "",
    "Totals",
    "Contractor   Price     Pay    Hold  Refuse",
    "Acme        480.00  300.00  120.00   60.00",
    "",
    "4 claims: pay 300.00, hold 120.00, refuse 60.00.",
  ])
}

test "a ruling doesn't free a claim's stand-in for the next claim" with scenarios {
  (word, amounts) = each(("pay", "120.00,0.00,0.00"), ("refuse", "0.00,0.00,120.00"))
  claims = ["a", "b"].map(id => "{id},Acme,T,Main,east,,,{times(1800, 2100)}")
  reason = "the truck's route leaves out a claimed stretch"
  files = storm(two_roads(), [plowing_before("T", 24)], claims, flat_rate)
    .replacing("rulings", "claim,ruling,reason\na,{word},I asked")
  expect cells_of(files.settle("--rulings rulings --csv")).map(row => row[5..].join(",")) == [
    "{amounts},{reason}; may be the unclaimed pass at 2027-01-05T00:00:00Z; ruled {word}: I asked",
    "0.00,0.00,120.00,{reason}",
  ]
}

test "a ruling on an unknown claim gives exit code 2 and no report" with scenarios {
  files = storm(two_roads(), [], at_midnight(["B-16,Acme,T,Main,east,,"]), flat_rate)
    .replacing("rulings", "claim,ruling,reason\nB-61,pay,the foreman saw it\n")
  expect files.settle("--rulings rulings") == CommandResult {
    exit_code: 2,
    stderr: "plowcheck: rulings: claim: isn't in the claims sheet, on line 2\n",
  }
}

test "settle prints the example's settlement, and Birch's part of it" with scenarios {
  expect example().settle("--rulings rulings") == CommandResult { stdout: example_settlement }
  expect example().settle("--rulings rulings --contractor Birch")
    == CommandResult { stdout: example_for_birch }
}

test "a settlement's text can't run as a formula or control the terminal" with scenarios {
  files = example()
    .replacing("claims", example_claims.replace("C5", "=1+1"))
    .replacing("rulings", example_rulings.replace("foreman", "\u{1b}[2J"))
  expect files.settle("--rulings rulings --csv").stdout.contains("'=1+1")
  expect files.settle("--rulings rulings").stdout.contains("\u{fffd}[2J")
}

test "damaged rates or rulings are used or refused, and never crash the tool" (at: u8, byte: u8?)
    with scenarios {
  (name, text) = each(("rates", example_rates), ("rulings", example_rulings))
  var damaged = copy text.bytes
  index = Int(at) % damaged.size
  if byte is some(new_byte) { damaged[index] = new_byte } else { damaged.truncate(index) }
  result = example().replacing(name, damaged).settle("--rulings rulings")
  expect result.exit_code == if result.stderr.starts_with("plowcheck: {name}: ") { 2 } else { 0 }
}

// Acme's A1 and Birch Bros' B1 each plow a road and come back unbilled. Nobody bills for X9.
fn two_contractors(claims: [Text] = usual_claims()) -> Files {
  logs = [("A1", 0, 3000), ("B1", 2000, 1500)].map(((truck, north, meters)) => {
    var log = Log((0, north), truck)
    log.drive([(meters, north)])
    log.report((meters, north), "up")
    log.report((meters, north), "down")
    log.drive([(0, north)])
    for _ in 0..5 { log.stand() }
    log
  })

  var stray = Log((0, 4000), "X9")
  stray.drive([(1200, 4000)])
  roads = [
    road("Main St", [(0, 0), (3000, 0)]),
    road("Elm", [(0, 2000), (1500, 2000)]),
    road("Oak", [(0, 4000), (1200, 4000)]),
  ]
  storm(roads, logs + [stray], claims)
}

fn usual_claims() -> List<Text> {
  [
    "acme-0001,Acme,A1,Main St,east,,,{times(0, 300)}",
    "b1,Birch Bros,B1,Elm,east,,,{times(0, 150)}",
    "acme-0002,Acme,A1,Oak,east,,,{times(0, 120)}",
    "b2,Birch Bros,B1,Elm,west,,,{times(1800, 1950)}",
    "b3,Birch Bros,B2,Oak,east,,,{times(0, 120)}",
  ]
}

test "a contractor's audit has just their claims, and their trucks' unclaimed work" with scenarios {
  name = each("'Birch Bros'", "' Birch Bros\t '")
  expect two_contractors().audit("--contractor {name}") == printed([
    "Claims (km)",
    "Claim  Truck  Road  Direction  Verdict              Claimed  Supported  Contradicted  Unchecked",
    "b1     B1     Elm   east       supported              1.500      1.500         0.000      0.000",
    "b2     B1     Elm   west       contradicted           1.500      0.000         1.500      0.000",
    "b3     B2     Oak   east       impossible to check    1.200      0.000         0.000      1.200",
    "",
    "Where claims fall short",
    "Claim  Reason",
    "b2     the truck's route leaves out a claimed stretch",
    "b3     the truck has no positions",
    "",
    "Unclaimed work (km)",
    "Truck  Road  Direction  Start                 End                   Stretch      Plowed",
    "B1     Elm   backward   2027-01-05T00:03:30Z  2027-01-05T00:06:00Z  0.000-1.500   1.500",
    "",
    "Totals (km)",
    "Contractor  Claimed  Supported  Contradicted  Unchecked",
    "Birch Bros    4.200      1.500         1.500      1.200",
    "",
    "3 claims: 1 supported, 0 partial, 1 contradicted, 1 impossible to check. "
      + "1 pass has unclaimed work.",
  ])
}

test "passes keep their numbers in a contractor's sheet" with scenarios {
  expect two_contractors().audit("--contractor 'Birch Bros' --csv") == printed([
    "claim,contractor,truck,road,direction,start,end,stretch_km,verdict,claimed_km,supported_km,"
      + "contradicted_km,unchecked_km,unclaimed_km,passes,reasons",
    "b1,Birch Bros,B1,Elm,east,{times(0, 150)},0.000-1.500,supported,1.500,1.500,0.000,0.000,,"
      + "P3 at 2027-01-05T00:00:00Z,",
    "b2,Birch Bros,B1,Elm,west,{times(1800, 1950)},0.000-1.500,contradicted,1.500,0.000,1.500,"
      + "0.000,,,the truck's route leaves out a claimed stretch",
    "b3,Birch Bros,B2,Oak,east,{times(0, 120)},0.000-1.200,impossible to check,1.200,0.000,0.000,"
      + "1.200,,,the truck has no positions",
    ",,B1,Elm,backward,{times(210, 360)},0.000-1.500,unclaimed,,,,,1.500,"
      + "P4 at 2027-01-05T00:03:30Z,",
  ])
}

test "a contractor that no claim has gives exit code 2 and no report" with scenarios {
  (name, shown) = each(("birch bros", `"birch bros"`), ("Birch", "Birch"), ("", `""`))
  expect two_contractors().audit("--contractor '{name}'") == CommandResult {
    exit_code: 2,
    stderr: "plowcheck: claims: no claim has the contractor {shown}\n",
  }
}

test "a pass that went to another contractor is neither supported again nor unclaimed"
    with scenarios {
  files = two_contractors([
    "a1,Acme,B1,Elm,east,,,{times(0, 150)}",
    "a2,Acme,B1,Elm,west,,,{times(210, 360)}",
    "b1,Birch,B1,Elm,east,,,{times(0, 150)}",
  ])
  expect files.audit("--contractor Birch --csv").stdout.lines()[1..] == [
    "b1,Birch,B1,Elm,east,{times(0, 150)},0.000-1.500,contradicted,1.500,0.000,1.500,0.000,,,"
      + "the pass at that time already supports another contractor's claim",
  ]
}

test "another contractor's bad claim still stops the audit" with scenarios {
  files = example().replacing("claims", example_claims.replace("west,2,3", "west,2,"))
  expect files.audit("--contractor Birch") == CommandResult {
    exit_code: 2,
    stderr: "plowcheck: claims: from_km: must be given with to_km, or both left empty, on line 5\n",
  }
}

test "a contractor's settlement needs only their rates, and allows others' rulings" with scenarios {
  rulings_sheet =
    "claim,ruling,reason\nacme-0002,pay,the foreman saw it\nb3,pay,their tracker was in the shop"
  files = two_contractors()
    .replacing("rates", "contractor,road,per_km\nBirch Bros,,30\nBirch Bros,Oak,25.25")
    .replacing("rulings", rulings_sheet)
  expect files.settle("--contractor 'Birch Bros' --rulings rulings") == printed([
    "Payments",
    "Claim  Contractor  Verdict               Rate  Price    Pay   Hold  Refuse",
    "b1     Birch Bros  supported            30.00  45.00  45.00   0.00    0.00",
    "b2     Birch Bros  contradicted         30.00  45.00   0.00  45.00    0.00",
    "b3     Birch Bros  impossible to check  25.25  30.30  30.30   0.00    0.00",
    "",
    "Notes",
    "Claim  Note",
    "b2     the truck's route leaves out a claimed stretch",
    "b2     may be the unclaimed pass at 2027-01-05T00:03:30Z",
    "b3     the truck has no positions",
    "b3     ruled pay: their tracker was in the shop",
    "",
    "Totals",
    "Contractor   Price    Pay   Hold  Refuse",
    "Birch Bros  120.30  75.30  45.00    0.00",
    "",
    "3 claims: pay 75.30, hold 45.00, refuse 0.00.",
  ])
}

test "a contractor's sheet of payments shows nobody else's rate" with scenarios {
  rate_sheet = "contractor,road,per_km\nAcme,,145.50\nBirch Bros,,30\nBirch Bros,Oak,25.25"
  files = two_contractors().replacing("rates", rate_sheet)
  expect files.settle("--contractor Acme --csv") == printed([
    payment_columns,
    "acme-0001,Acme,supported,145.50,436.50,436.50,0.00,0.00,",
    "acme-0002,Acme,contradicted,145.50,174.60,0.00,0.00,174.60,"
      + "the truck's route leaves out a claimed stretch",
  ])
}

test "a contractor's first claim with no rate stops their settlement, as does anyone's bad row"
    with scenarios {
  (name, text, message) = each(
    (
      "rates",
      "contractor,road,per_km\nBirch Bros,Elm,30",
      `rates: claim b3 has no rate (contractor "Birch Bros", truck B2, road Oak)`,
    ),
    (
      "rates",
      "contractor,per_km\nBirch Bros,30\nAcme,0",
      "rates: per_km: must be from 0.01 to 100000, with at most two decimals, on line 3",
    ),
    (
      "rates",
      "contractor,Truck ID,per_km\nAcme,A1,145.50\nBirch Bros,B1,30",
      "rates: Truck ID: looks like a misspelling of truck, on line 1",
    ),
    (
      "rulings",
      "claim,ruling,reason\nacme-0002,maybe,I'll ask",
      "rulings: ruling: must be pay or refuse, on line 2",
    ),
    (
      "rulings",
      "claim,ruling,reason\nacme-0003,pay,I asked",
      "rulings: claim: isn't in the claims sheet, on line 2",
    ),
    ("claims", claim_columns, `claims: no claim has the contractor "Birch Bros"`),
  )
  files =
    two_contractors().replacing("rates", "contractor,per_km\nBirch Bros,30").replacing(name, text)
  expect files.settle("--contractor 'Birch Bros' --rulings rulings")
    == CommandResult { exit_code: 2, stderr: "plowcheck: {message}\n" }
}

test "another contractor's claim keeps its stand-in, though it has no rate" with scenarios {
  claims: List<Text> = [
    "a,Acme,T,Main,east,,,{times(1800, 2100)}",
    "b,Birch,T,Main,east,,,{times(1800, 2100)}",
  ]
  rate_sheet = "contractor,per_km\nBirch,30"
  files = storm(two_roads(), [plowing_before("T", 24)], claims, rate_sheet)
  expect files.settle("--csv --contractor Birch") == printed([
    payment_columns,
    "b,Birch,contradicted,30.00,90.00,0.00,0.00,90.00,"
      + "the truck's route leaves out a claimed stretch",
  ])
}

test "only the whole report cites another contractor's claim by its id" with scenarios {
  command = each("audit roads positions claims", "settle roads positions claims rates")
  files = two_contractors([
    "acme-0001,Acme,A1,Main St,east,0,2,{times(0, 300)}",
    "b1,Birch,A1,Main St,east,0,2,{times(0, 300)}",
    "b2,Birch,A1,Main St,east,2,3,{times(0, 300)}",
    "for-acme,Birch,B1,Elm,east,,,{times(0, 150)}",
    "b3,Birch,B1,Elm,east,,,{times(0, 150)}",
  ])
  for (option, cited) in [("", "acme-0001"), ("--contractor Birch", "another contractor's claim")] {
    remarks = cells_of(files.run("{command} {option} --csv")).map(row => row[row.size - 1])
    expect remarks.filter(each => not each.is_empty()) == [
      "the pass at that time already supports {cited}",
      "a stretch was plowed, but in the pass that supports {cited}",
      "the pass at that time already supports for-acme",
    ]
  }
}

test "a ruling's reason is left out of a contractor's report if it names someone else"
    with scenarios {
  reason = each("Acme got 145.50 for it", "see acme-0002", "Cedar has yet to bill it")
  files = two_contractors()
    .replacing("rates", "contractor,per_km\nAcme,145.50\nBirch Bros,30\nCedar,50")
    .replacing("rulings", "claim,ruling,reason\nb1,pay,Birch Bros did well\nb3,pay,{reason}")
  expect files.settle("--rulings rulings --csv").stdout.contains("ruled pay: {reason}")
  theirs = files.settle("--rulings rulings --csv --contractor 'Birch Bros'")
  rows = cells_of(theirs).map(row => row[4..].join(","))
  expect rows[0] == "45.00,45.00,0.00,0.00,ruled pay: Birch Bros did well"
  expect rows[2]
    == "36.00,36.00,0.00,0.00,the truck has no positions; "
      + "ruled pay: the reason is left out, as it names another contractor"
}

// H runs 12 km east, and F runs 30 m north of it. They are joined only at their ends.
fn with_frontage() -> List<Text> {
  [
    road("H", [(0, 0), (12_000, 0)]),
    road("F", [(0, 30), (12_000, 30)]),
    road("W", [(0, 0), (0, 30)]),
    road("E", [(12_000, 0), (12_000, 30)]),
  ]
}

test "where a truck parks, or a wild last position, doesn't move its earlier plowing"
    with scenarios {
  var parking = Log((0, 0))
  parking.drive([(6000, 0)], interval: 10)
  parking.drive([(9900, 0)], "up", 10)
  var wild = copy parking
  wild.report((10_000, 60), "up", 10)
  parking.drive([(10_000, 0), (10_000, 65)], "up", 10)
  log = each(parking.finished(), wild)
  claims: List<Text> = [
    "h,Acme,T,H,east,0,6,{times(0, 600)}",
    "f,Acme,T,F,east,0,6,{times(0, 600)}",
  ]
  files = storm(with_frontage(), [log], claims)
  expect rows_of(files.settle("--csv")) == [
    "h,Acme,supported,100.00,600.00,600.00,0.00,0.00,",
    "f,Acme,contradicted,100.00,600.00,0.00,0.00,600.00,"
      + "the truck's route leaves out a claimed stretch",
  ]
}

test "a truck that cuts across to a parallel road is paid for that road" with scenarios {
  var log = Log((0, 0))
  log.drive([(6000, 0)], interval: 10)
  for _ in 0..79 { log.report((6000, 30), "up") }
  log.report((6000, 30), "down")
  log.drive([(9000, 30)], interval: 10)
  claims: List<Text> = [
    "h,Acme,T,H,east,0,6,{times(0, 600)}",
    "f,Acme,T,F,east,6,9,{times(3000, 3300)}",
    "false,Acme,T,H,east,6,9,{times(3000, 3300)}",
  ]
  files = storm(with_frontage(), [log.finished()], claims)
  expect rows_of(files.settle("--csv")) == [
    "h,Acme,supported,100.00,600.00,600.00,0.00,0.00,",
    "f,Acme,supported,100.00,300.00,300.00,0.00,0.00,",
    "false,Acme,impossible to check,100.00,300.00,0.00,300.00,0.00,"
      + "a stretch may have been plowed, but another route fits slightly better; "
      + "the truck's positions fit no route on the map at 2027-01-05T00:50:00Z",
  ]
}

test "a copied row takes no pay from the rows for a trip out and back" with scenarios {
  roads = [road("M", [0, 1200, 3000, 3600, 6000].map(east => (east, 0)))]
    + [1200, 3000, 3600].map(east => road("S{east}", [(east, 0), (east, 300)]))
  var log = Log((0, 0))
  log.drive([(1200, 0), (1200, 300), (1200, 0), (3600, 0), (3600, 300), (3600, 0), (6000, 0)])
  log.drive([(3000, 0), (3000, 300), (3000, 0), (0, 0)])
  claims: List<Text> = [
    "out,Acme,T,M,either,,,{times(0, 720)}",
    "copy,Birch,T,M,either,,,{times(0, 720)}",
    "back,Acme,T,M,either,,,{times(720, 1380)}",
  ]
  files = storm(roads, [log.finished()], claims)
  expect rows_of(files.settle("--csv")) == [
    "out,Acme,supported,100.00,600.00,600.00,0.00,0.00,",
    "copy,Birch,contradicted,100.00,600.00,0.00,0.00,600.00,"
      + "the pass at that time already supports out",
    "back,Acme,supported,100.00,600.00,600.00,0.00,0.00,",
  ]
}

test "a lap's copy takes no pay from the row for the drive to the ring's start" with scenarios {
  corners = [(0, 0), (1000, 0), (1000, 1000), (0, 1000), (0, 0)]
  var log = Log((1000, 0))
  log.drive(corners[2..] + corners[1..], interval: 20)
  claims: List<Text> = [
    "a,Acme,T,M,forward,1,4,{times(0, 300)}",
    "b,Acme,T,M,forward,,,{times(300, 700)}",
    "copy,Birch,T,M,forward,,,{times(300, 700)}",
  ]
  files = storm([road("M", corners)], [log.finished()], claims)
  expect rows_of(files.settle("--csv")).map(row => row.cut_last(',').0) == [
    "a,Acme,supported,100.00,300.00,300.00,0.00,0.00",
    "b,Acme,supported,100.00,400.00,400.00,0.00,0.00",
    "copy,Birch,contradicted,100.00,400.00,0.00,0.00,400.00",
  ]
}

test "one wild position doesn't get a parked truck paid, but a dead end cleared in passing is"
    with scenarios {
  roads = [
    road("M", [(0, 0), (3000, 0)]),
    road("N", [(0, 2000), (1500, 2000), (3000, 2000)]),
    road("D", [(1500, 2000), (1500, 2300)]),
  ]
  wild = each((1900, 0), (1900, 200))
  var parked = Log((1000, 0)), passing = Log((0, 2000), "U")
  for at in 1..=40 {
    parked.report(if at == 20 { wild } else { (1000, 0) }, "down")
  }

  passing.drive([(1500, 2000), (1500, 2300), (1500, 2000), (3000, 2000)])
  passing.stand()
  claims: List<Text> = [
    "e,Acme,T,M,east,1,1.9,{times(540, 660)}",
    "w,Acme,T,M,west,1,1.9,{times(540, 660)}",
    "d,Acme,U,D,north,,,{times(150, 180)}",
  ]
  held = "impossible to check,100.00,90.00,0.00,90.00,0.00,"
    + "a stretch is short enough to have been plowed between two positions"
  files = storm(roads, [parked, passing], claims)
  expect rows_of(files.settle("--csv"))
    == ["e,Acme,{held}", "w,Acme,{held}", "d,Acme,supported,100.00,30.00,30.00,0.00,0.00,"]
}

test "a contractor's report cites nobody else's claim by its id, whatever that is" with scenarios {
  var log = Log((0, 0))
  log.drive([(3000, 0)])
  for (from, to) in [(3000, 0), (0, 3000)] {
    for _ in 0..69 { log.report((from, 0), "up") }
    log.report((from, 0), "down")
    log.drive([(to, 0)])
  }

  claims: List<Text> = [
    "acme-17,Acme Paving,T,M,east,,,{times(0, 300)}",
    "b1,Birch,T,M,east,,,{times(0, 300)}",
    "C7,Cole,T,M,west,,,{times(2400, 2700)}",
    "b2,Birch,T,M,west,,,{times(2400, 2700)}",
    "b3,Birch,T,M,east,,,{times(4800, 5100)}",
    "b4,Birch,T,M,east,,,{times(4800, 5100)}",
  ]
  roads = [road("M", [(0, 0), (3000, 0)])]
  refused = "contradicted,100.00,300.00,0.00,0.00,300.00,the pass at that time already supports"
  files = storm(roads, [log.finished()], claims)
  expect rows_of(files.settle("--csv --contractor Birch")) == [
    "b1,Birch,{refused} another contractor's claim",
    "b2,Birch,{refused} another contractor's claim",
    "b3,Birch,supported,100.00,300.00,300.00,0.00,0.00,",
    "b4,Birch,{refused} b3",
  ]
}

test "a stretch that a stuck tracker jumps over isn't called short" with scenarios {
  var log = Log((0, 0))
  for _ in 0..20 { log.report((0, 0), "down") }
  log.report((6000, 0), "up")
  files = storm(highway(), [log.finished()], ["a,Acme,T,M,east,,,{times(0, 600)}"])
  expect rows_of(files.settle("--csv")) == [
    "a,Acme,impossible to check,100.00,600.00,0.00,600.00,0.00,"
      + "the truck's positions fit no route on the map at 2027-01-05T00:10:00Z",
  ]
}
