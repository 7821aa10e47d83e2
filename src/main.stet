// The command line. This is the only module that reads files or prints.
import cli
import io
import system
import ./audit
import ./claims { Claim }
import ./excerpt { Excerpt }
import ./positions
import ./rates
import ./report
import ./road_file
import ./route_file
import ./rulings { Ruling }
import ./settlement
import ./sheet
import ./statement { Statement }
import ./tolerances { Percent, Tolerances }
import ./trail

const defaults = Tolerances {}

// Checks snowplow contractors' claims against their trucks' positions.
data Options {
  gps_error: GpsError = defaults.gps_error,  // a position's typical error
  max_gap: MaxGap = defaults.max_gap,        // more time than this between positions is a long gap
  slack: Slack = defaults.slack,             // how far off a claim's times may be
  enough: Percent = defaults.enough,         // how much of a supported claim must be seen plowed
  command: Command,
}

type Command =
  // give each claim a verdict, and list unclaimed work
  | audit(roads: cli.File, positions: cli.File, claims: cli.File, Output)
  | routes(roads: cli.File, positions: cli.File)  // print the fitted routes as GeoJSON
  // say what to pay, hold and refuse of each claim
  | settle(roads: cli.File, positions: cli.File, claims: cli.File, rates: cli.File, Settling)

data Output {
  contractor: Text?,  // print just this contractor's claims
  csv: Bool,          // print one sheet, as CSV
}

data Settling {
  contractor: Text?,   // print just this contractor's claims, and need only their rates
  rulings: cli.File?,  // your own decisions to pay or refuse claims
  csv: Bool,           // print just a row for each claim, as CSV
}

type GpsError = Int where 1 <= it <= 100
type MaxGap = Duration where it > 0s, "must be more than 0s"
type Slack = Duration where it >= 0s, "can't be negative"

Options is cli.Cli {
  gps_error as "--gps-error METERS", enough as "--enough PERCENT", command as "COMMAND"
}

Output is cli.Cli { contractor as "--contractor NAME" }

Settling is cli.Cli {
  contractor as "--contractor NAME", rulings as "--rulings FILE"
}

data BadInput { message: Text }

fn bad_input<E: Shown>(file: cli.File, problem: E) -> BadInput {
  BadInput { message: "{file.text()}: {problem}" }
}

fn load<T: Owned, E: Shown>(file: cli.File, parse: fn(Str) -> T fails E) -> T {
  text = io.read_text(file.path()) catch e { fail BadInput { message: "{e.unquoted()}" } }
  parse(text) catch e { fail bad_input(file, e) }
}

fn select(billed: [Claim], claims_file: cli.File, contractor: Text?) -> Excerpt {
  Excerpt(billed, contractor.map(sheet.as_cell)) catch e { fail bad_input(claims_file, e) }
}

fn run(options: Options) -> Text {
  tolerances = Tolerances {
    gps_error: options.gps_error,
    max_gap: options.max_gap,
    slack: options.slack,
    enough: options.enough,
  }

  match options.command {
    :audit(roads_file, positions_file, claims_file, output) => {
      network = load(roads_file, road_file.parse)
      by_truck = load(positions_file, positions.parse)
      billed = load(claims_file, text => claims.parse(text, network))
      shown = select(billed, claims_file, output.contractor)
      trails = trail.fit_all(network, by_truck, tolerances)
      result = shown.of_audit(audit.audit(network, trails, billed, tolerances))
      if output.csv {
        report.as_csv(network, shown.claims, result)
      } else {
        report.as_text(network, shown.claims, result)
      }
    }
    :routes(roads_file, positions_file) => {
      network = load(roads_file, road_file.parse)
      by_truck = load(positions_file, positions.parse)
      route_file.write(network, trail.fit_all(network, by_truck, tolerances))
    }
    :settle(roads_file, positions_file, claims_file, rates_file, settling) => {
      network = load(roads_file, road_file.parse)
      by_truck = load(positions_file, positions.parse)
      billed = load(claims_file, text => claims.parse(text, network))
      shown = select(billed, claims_file, settling.contractor)
      rate_sheet = load(rates_file, rates.parse)
      per_km = rate_sheet.for_claims(shown.claims) catch e { fail bad_input(rates_file, e) }
      ruled = if settling.rulings is some(rulings_file) {
        shown.of_rulings(load(rulings_file, text => rulings.parse(text, billed)), rate_sheet)
      } else {
        Map<Text, Ruling>()
      }

      trails = trail.fit_all(network, by_truck, tolerances)
      result = audit.audit(network, trails, billed, tolerances)
      payments = settlement.settle(billed, result, shown.rows, per_km, ruled, tolerances)
      found = shown.of_audit(result)
      settled = Statement { claims: shown.claims, audit: found, payments }
      if settling.csv { settled.as_csv() } else { settled.as_text() }
    }
  }
}

fn main() -> u8 {
  options = cli.read<Options>("plowcheck") catch e { return cli.report(e) }
  output = run(options) catch e {
    return io.report(2, "plowcheck: {system.unquoted_line(e.message)}")
  }

  io.with_stdout(add => add(output)) catch e {
    return io.report(3, "plowcheck: the output is incomplete: {e}")
  }

  0
}
