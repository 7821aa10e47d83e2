// Runs the real main on a simulated machine. Every test of the whole tool goes through `Files`.
// Those here try the command line. The tests of each rule are beside the module that has the rule.
import csv
import server/scenarios { CommandResult, run_command, start_command }
import ./equator { Log, map_of, positions_of, road, times }

const example_roads: Str = embed "../example/roads.geojson"
const example_positions: Str = embed "../example/positions.csv"
pub const example_claims: Str = embed "../example/claims.csv"
const example_report: Str = embed "../example/report.txt"
const example_rates: Str = embed "../example/rates.csv"
pub const example_rulings: Str = embed "../example/rulings.csv"
const example_settlement: Str = embed "../example/settlement.txt"
const example_for_birch: Str = embed "../example/birch.txt"

pub const claim_columns = "claim,contractor,truck,road,direction,from_km,to_km,start,end"
pub const payment_columns = "claim,contractor,verdict,per_km,price,pay,hold,refuse,notes"

// The tool's five inputs, by the names that its commands are given.
pub type Files { by_name: Map<Text, List<u8>> }

fn Files.new(roads: Str, positions: Str, claims: Str, rates: Str, rulings: Str) -> Files {
  Files { by_name: Map() }
    .replacing("roads", roads)
    .replacing("positions", positions)
    .replacing("claims", claims)
    .replacing("rates", rates)
    .replacing("rulings", rulings)
}

// The files in example/.
pub fn example() -> Files {
  Files(example_roads, example_positions, example_claims, example_rates, example_rulings)
}

// A storm on the equator, with no rulings. Each claim is a row of `claim_columns`.
pub fn storm(
  roads: [Text],
  logs: [Log],
  claims: [Text],
  rates: Str = "contractor,per_km\nAcme,100\nBirch,100",
) -> Files {
  sheet = "{claim_columns}\n{claims.join("\n")}"
  Files(map_of(roads), positions_of(logs), sheet, rates, "claim,ruling,reason")
}

pub fn Files.replacing(self, name: Str, contents: [u8]) -> Files {
  var files = copy self
  files.by_name[name] = copy contents
  files
}

fn Files.on_machine(self, scene: fn()) {
  files = @by_name.map((name, contents) => (name[..], contents[..]))
  scenarios.run(main, autostart: false, files: files, scene)
}

pub fn Files.run(self, command: Str) -> CommandResult {
  var result = CommandResult {}
  @on_machine(() => { result = run_command(command) })
  result
}

pub fn Files.audit(self, options: Str = "") -> CommandResult {
  @run("audit roads positions claims {options}")
}

pub fn Files.settle(self, options: Str = "") -> CommandResult {
  @run("settle roads positions claims rates {options}")
}

// A run that succeeds, and prints just these lines.
pub fn printed(lines: [Text]) -> CommandResult { CommandResult { stdout: lines.join("\n") + "\n" } }

// The cells that --csv printed below its headings.
pub fn cells_of(result: CommandResult) -> List<List<Text>> {
  expect result.exit_code == 0
  copy csv.rows(result.stdout, ',')[1..]
}

// The same rows as lines, without their quotes.
pub fn rows_of(result: CommandResult) -> List<Text> { cells_of(result).map(row => row.join(",")) }

test "audit prints the example's report, whatever order the positions are in" with scenarios {
  expect example().audit() == CommandResult { stdout: example_report }
  var lines = example_positions.lines()
  lines[1..].reverse()
  reversed = example().replacing("positions", lines.join("\r\n"))
  expect reversed.audit() == CommandResult { stdout: example_report }
}

test "settle prints the example's settlement, and Birch's part of it" with scenarios {
  expect example().settle("--rulings rulings") == CommandResult { stdout: example_settlement }
  expect example().settle("--rulings rulings --contractor Birch")
    == CommandResult { stdout: example_for_birch }
}

test "each option changes the verdicts" with scenarios {
  (option, counts) = each(
    ("--max-gap 1m", "2 supported, 1 partial, 0 contradicted, 4 impossible"),
    ("--slack 1h", "2 supported, 1 partial, 0 contradicted, 4 impossible"),
    ("--enough 100", "0 supported, 3 partial, 3 contradicted, 1 impossible"),
    ("--gps-error 40", "2 supported, 1 partial, 2 contradicted, 2 impossible"),
  )
  expect example().audit(option).stdout.contains(counts)
}

test "settle takes each option, so claims that need them are paid" with scenarios {
  var sparse = Log((0, 0), "T", minutes: 13), early = Log((0, 0), "U", minutes: 13)
  var lifting = Log((0, 0), "V", minutes: 13), aside = Log((0, 70), "W", minutes: 13)
  sparse.report((2400, 0), "down", 240)
  early.drive([(3000, 0)], interval: 60)
  lifting.drive([(2100, 0)], interval: 70)
  lifting.report((3000, 0), "up", 90)
  aside.drive([(3000, 70)], interval: 60)
  var logs = [sparse, early, lifting, aside]
  for edit log in logs { log.stand(13) }
  files = storm([road("M", [(0, 0), (3000, 0)])], logs, [
    "gap,Acme,T,M,east,0.000,2.400,{times(0, 240)}",
    "late,Acme,U,M,east,,,{times(900, 1200)}",
    "part,Acme,V,M,east,,,{times(0, 300)}",
    "off,Acme,W,M,east,,,{times(0, 300)}",
  ])
  expect files.settle("--csv --max-gap 4m --slack 10m --enough 70 --gps-error 20") == printed([
    payment_columns,
    "gap,Acme,supported,100.00,240.00,240.00,0.00,0.00,",
    "late,Acme,supported,100.00,300.00,300.00,0.00,0.00,",
    "part,Acme,supported,100.00,300.00,300.00,0.00,0.00,",
    "off,Acme,supported,100.00,300.00,300.00,0.00,0.00,",
  ])
}

test "a damaged file is audited or refused, and never crashes the tool" (
  which: u8,
  at: u16,
  byte: u8?,
) with scenarios {
  (name, text) = [
    ("roads", example_roads),
    ("positions", example_positions),
    ("claims", example_claims),
  ][which % 3]
  var damaged = copy text.bytes
  index = Int(at) % damaged.size
  if byte is some(new_byte) { damaged[index] = new_byte } else { damaged.truncate(index) }
  result = example().replacing(name, damaged).audit()
  expect result.exit_code == if result.stderr.starts_with("plowcheck: {name}: ") { 2 } else { 0 }
}

test "damaged rates or rulings are used or refused, and never crash the tool" (at: u8, byte: u8?)
    with scenarios {
  (name, text) = each(("rates", example_rates), ("rulings", example_rulings))
  var damaged = copy text.bytes
  index = Int(at) % damaged.size
  if byte is some(new_byte) { damaged[index] = new_byte } else { damaged.truncate(index) }
  result = example().replacing(name, damaged).settle("--rulings rulings")
  expect result.exit_code == if result.stderr.starts_with("plowcheck: {name}: ") { 2 } else { 0 }
}

test "input that can't be read gives exit code 2, and no output" with scenarios {
  expect example().run("routes x positions")
    == CommandResult { exit_code: 2, stderr: "plowcheck: x: no such file or folder\n" }
  bad = "truck,time,lat,lon,blade\nT1,2027-01-05T03:00:00Z,45,-93,left\n"
  expect example().replacing("positions", bad).run("routes roads positions") == CommandResult {
    exit_code: 2,
    stderr: "plowcheck: positions: blade: must be down, up or empty, on line 2\n",
  }

  expect example().run("routes roads positions --max-gap 0s").exit_code == 2
  expect example().run("--help").stdout.contains("usage")
}

test "a reader that goes away ends the tool with 141" with scenarios {
  example().on_machine(() => {
    process = start_command("routes roads positions")
    process.close_output()
    expect process.wait_for_exit(1m) == 141
  })
}
