// The command line. This is the only module that reads files or prints.
import cli
import io
import system
import ./audit { Audit }
import ./claims { Claim }
import ./excerpt { Excerpt, are_rows_of }
import ./network { Network }
import ./positions { Position, is_in_order }
import ./rates
import ./report
import ./road_file
import ./route_file
import ./rulings { Ruling }
import ./settlement
import ./sheet
import ./statement { Statement }
import ./tolerances { Percent, Tolerances }
import ./trail

const defaults = Tolerances {}

// Checks snowplow contractors' claims against their trucks' positions.
data Options {
  gps_error: GpsError = defaults.gps_error,  // a position's typical error
  max_gap: MaxGap = defaults.max_gap,        // more time than this between positions is a long gap
  slack: Slack = defaults.slack,             // how far off a claim's times may be
  enough: Percent = defaults.enough,         // how much of a supported claim must be seen plowed
  command: Command,
}

type Command =
  // give each claim a verdict, and list unclaimed work
  | audit(roads: cli.File, positions: cli.File, claims: cli.File, Output)
  | routes(roads: cli.File, positions: cli.File)  // print the fitted routes as GeoJSON
  // say what to pay, hold and refuse of each claim
  | settle(roads: cli.File, positions: cli.File, claims: cli.File, rates: cli.File, Settling)

data Output {
  contractor: Text?,  // print just this contractor's claims
  csv: Bool,          // print one sheet, as CSV
}

data Settling {
  contractor: Text?,   // print just this contractor's claims, and need only their rates
  rulings: cli.File?,  // your own decisions to pay or refuse claims
  csv: Bool,           // print just a row for each claim, as CSV
}

type GpsError = Int where 1 <= it <= 100
type MaxGap = Duration where it > 0s, "must be more than 0s"
type Slack = Duration where it >= 0s, "can't be negative"

Options is cli.Cli {
  gps_error as "--gps-error METERS", enough as "--enough PERCENT", command as "COMMAND"
}

Output is cli.Cli { contractor as "--contractor NAME" }

Settling is cli.Cli {
  contractor as "--contractor NAME", rulings as "--rulings FILE"
}

data BadInput { message: Text }

fn bad_input<E: Shown>(file: cli.File, problem: E) -> BadInput {
  BadInput { message: "{file.text()}: {problem}" }
}

fn load<T: Owned, E: Shown>(file: cli.File, parse: fn(Str) -> T fails E) -> T {
  text = io.read_text(file.path()) catch e { fail BadInput { message: "{e.unquoted()}" } }
  parse(text) catch e { fail bad_input(file, e) }
}

// The map, and each truck's positions.
type Fleet { network: Network, by_truck: Map<Text, List<Position>> }
  claim every _, track in @by_truck { is_in_order(track) }

fn load_fleet(roads_file: cli.File, positions_file: cli.File) -> Fleet {
  network = load(roads_file, road_file.parse)
  Fleet { network, by_truck: load(positions_file, positions.parse) }
}

// What `audit` and `settle` both read. All of the claims are audited, but only some may be `shown`.
type Storm { fleet: Fleet, billed: List<Claim>, shown: Excerpt }
  claim are_rows_of(@shown.rows, @billed) and @shown.claims.size == @shown.rows.size

fn load_storm(
  roads_file: cli.File,
  positions_file: cli.File,
  claims_file: cli.File,
  contractor: Text?,
) -> Storm {
  fleet = load_fleet(roads_file, positions_file)
  billed = load(claims_file, text => claims.parse(text, fleet.network))
  shown = Excerpt(billed, contractor.map(sheet.as_cell)) catch e { fail bad_input(claims_file, e) }
  Storm { fleet, billed, shown }
}

fn Storm.audited(self, tolerances: Tolerances) -> Audit {
  trails = trail.fit_all(@fleet.network, @fleet.by_truck, tolerances)
  audit.audit(@fleet.network, trails, @billed, tolerances)
}

// It takes the fleet, so that the positions are freed before the routes are written out.
fn run_routes(take fleet: Fleet, tolerances: Tolerances) -> Text {
  Fleet { network, by_truck } = take fleet
  route_file.write(network, trail.fit_all(network, by_truck, tolerances))
}

fn run_audit(storm: Storm, output: Output, tolerances: Tolerances) -> Text {
  Storm { fleet, shown, .. } = storm
  found = shown.of_audit(storm.audited(tolerances))
  if output.csv {
    report.as_csv(fleet.network, shown.claims, found)
  } else {
    report.as_text(fleet.network, shown.claims, found)
  }
}

fn run_settle(
  storm: Storm,
  rates_file: cli.File,
  settling: Settling,
  tolerances: Tolerances,
) -> Text {
  Storm { billed, shown, .. } = storm
  rate_sheet = load(rates_file, rates.parse)
  per_km = rate_sheet.for_claims(shown.claims) catch e { fail bad_input(rates_file, e) }
  ruled = if settling.rulings is some(rulings_file) {
    shown.of_rulings(load(rulings_file, text => rulings.parse(text, billed)), rate_sheet)
  } else {
    Map<Text, Ruling>()
  }

  whole = storm.audited(tolerances)
  payments = settlement.settle(billed, whole, shown.rows, per_km, ruled, tolerances)
  found = shown.of_audit(whole)
  settled = Statement { claims: shown.claims, audit: found, payments }
  if settling.csv { settled.as_csv() } else { settled.as_text() }
}

fn run(options: Options) -> Text {
  tolerances = Tolerances {
    gps_error: options.gps_error,
    max_gap: options.max_gap,
    slack: options.slack,
    enough: options.enough,
  }

  match options.command {
    :routes(roads_file, positions_file) =>
      run_routes(load_fleet(roads_file, positions_file), tolerances)
    :audit(roads_file, positions_file, claims_file, output) => {
      storm = load_storm(roads_file, positions_file, claims_file, output.contractor)
      run_audit(storm, output, tolerances)
    }
    :settle(roads_file, positions_file, claims_file, rates_file, settling) => {
      storm = load_storm(roads_file, positions_file, claims_file, settling.contractor)
      run_settle(storm, rates_file, settling, tolerances)
    }
  }
}

fn main() -> u8 {
  options = cli.read<Options>("plowcheck") catch e { return cli.report(e) }
  output = run(options) catch e {
    return io.report(2, "plowcheck: {system.unquoted_line(e.message)}")
  }

  io.with_stdout(add => add(output)) catch e {
    return io.report(3, "plowcheck: the output is incomplete: {e}")
  }

  0
}
