// What's known of each row once the passes are paired.
import ./claims { Claim }
import ./network { Network, RoadId }
import ./pairing { Pairing, can_support, pair }
import ./passes { Pass }
import ./period { Period }
import ./shortfall { Evidence }
import ./spans { Span }
import ./tolerances { Tolerances }
import ./trail { Trail }

// Some rows and passes once they're paired, with the map and the trails to judge them by. `spare`
// is what each pass plowed for no row.
pub data Ledger {
  network: read Network,
  trails: read Map<Text, Trail>,
  claims: [Claim],
  passes: [Pass],
  passes_on: Map<(Text, RoadId), List<Size>>,  // by truck and road
  spare: List<List<Span>>,
  pairing: Pairing,
  tolerances: Tolerances,
}

// The rows that are `left_out` get no pass.
pub fn Ledger.new(
  network: Network,
  trails: Map<Text, Trail>,
  claims: [Claim],
  passes: [Pass],
  left_out: Set<Size>,
  tolerances: Tolerances,
) -> Ledger {
  from network, trails, claims, passes

  pairing = pair(claims, passes, tolerances, left_out)
  var passes_on = Map<(Text, RoadId), List<Size>>()
  for at, pass in passes {
    passes_on.get_or_insert((pass.truck, pass.road), []).push(at)
  }

  Ledger {
    network,
    trails,
    claims,
    passes,
    passes_on,
    spare: pairing.spare(claims, passes),
    pairing,
    tolerances,
  }
}

// There's none if the row isn't on the map, or its truck has no positions.
pub fn Ledger.evidence(self, row: Size) -> Evidence? {
  :mapped(site) = @claims[row].place else return none
  trail = try @trails.get(@claims[row].truck)
  Evidence {
    trail,
    road: @network.roads[site.road],
    site,
    window: @window(row),
    tolerances: @tolerances,
  }
}

// The time in which work would count for a claim. Its own passes may run past its times, and a gap
// that cuts one of them short mustn't count against it either.
fn Ledger.window(self, row: Size) -> Period {
  claim result.start <= @claims[row].period.start - @tolerances.slack
  claim result.end >= @claims[row].period.end + @tolerances.slack

  var period = @claims[row].period
  for pass in @pairing.passes_of[row] {
    period.start = min(period.start, @passes[pass].period.start)
    period.end = max(period.end, @passes[pass].period.end)
  }

  period.widened(@tolerances.slack)
}

// The passes that are as claimed, but aren't the claim's own.
pub fn Ledger.suited(self, row: Size) -> List<Size> {
  (billed, held) = (@claims[row], @pairing.passes_of[row])
  :mapped(site) = billed.place else return []
  on_road = @passes_on.get((billed.truck, site.road)) else return []
  on_road.filter(pass => can_support(@passes[pass], billed, @tolerances) and not held.has(pass))
}
