// A small town for the tests. Places are given in meters east and north of its corner.
import ./claims { Claim, Site }
import ./geo { Location }
import ./network { Centerline, Direction, Network, RoadId }
import ./period { Period }
import ./positions { Blade, Position }
import ./route { Step }
import ./spans { Span }
import ./tolerances { Tolerances }
import ./trail { Trail }

pub fn place(east: F64, north: F64) -> Location {
  Location { lat: 45.0 + north / 111_131.8, lon: -93.0 + east / 78_846.8 }
}

pub fn line(id: Str, vertices: [(Int, Int)], one_way: Direction? = none) -> Centerline {
  Centerline {
    id,
    one_way,
    vertices: vertices.map(((east, north)) => place(F64(east), F64(north))),
  }
}

// The ring is a square of 600 m a side, well north of the rest.
//
//   600 +--------------- north --------------+
//       |                   | court          |
//      west                                 east        ----- island -----
//    30 +------- frontage (one way) -------->+
//     0 +---------------- main --------------+----------+
//       0                 1000              2000       3000
pub fn town() -> Network {
  Network([
    line("main", [(0, 0), (2000, 0), (3000, 0)]),
    line("frontage", [(0, 30), (2000, 30)], :forward),
    line("north", [(0, 600), (1000, 600), (2000, 600)]),
    line("west", [(0, 0), (0, 30), (0, 600)]),
    line("east", [(2000, 0), (2000, 30), (2000, 600)]),
    line("court", [(1000, 600), (1000, 480)]),
    line("island", [(3000, 300), (4000, 300)]),
    line("ring", [(0, 2000), (600, 2000), (600, 2600), (0, 2600), (0, 2000)]),
  ])
}

// A drawn line on a grid of 300 m. With so few places, lines often cross, touch themselves and
// repeat a vertex.
pub type Block = Int where 0 <= it <= 3
pub data Sketch { first: (Block, Block), second: (Block, Block), rest: List<(Block, Block)> }

pub fn Sketch.places(self) -> List<(Int, Int)> {
  ([@first, @second] + @rest.first_items(3)).map(((east, north)) => (300 * east, 300 * north))
}

pub fn road_id(id: Str) -> RoadId {
  RoadId(town().roads.find_where(road => road.id == id) else panic("the town has that road"))
}

pub fn step(road: Str, start: Size, end: Size) -> Step {
  Step {
    road: road_id(road),
    direction: if start <= end { :forward } else { :backward },
    start,
    end,
  }
}

// A number of seconds after 2027-01-05T03:00:00Z.
pub fn at_second(second: Int) -> Moment { Moment.from_seconds(1_799_118_000 + second) }

// Positions at these places, 30 seconds apart.
pub fn drive(blade: Blade, places: [(Int, Int)], start: Int = 0) -> List<Position> {
  List.filled_by(places.size, at => Position {
    time: at_second(start + 30 * at),
    point: place(F64(places[at].0), F64(places[at].1)).point(),
    blade,
  })
}

// A position on Main, at a number of seconds and of meters along it.
pub fn on_main(second: Int, east: Int, blade: Blade = :down) -> Position {
  drive(blade, [(east, 0)], start: second)[0]
}

// Drives forward around the ring from its far corner, with a position every 300 m.
pub fn around_ring(blade: Blade, laps: Size) -> List<Position> {
  lap = [
    (600, 2600),
    (300, 2600),
    (0, 2600),
    (0, 2300),
    (0, 2000),
    (300, 2000),
    (600, 2000),
    (600, 2300),
  ]
  drive(blade, List.filled_by(8 * laps + 1, at => lap[at % 8]))
}

// Drives forward around the ring, from `start` meters along it, with `stride` between positions.
pub fn along_ring(start: Size, stride: Size, strides: Size) -> List<Position> {
  ring = town().roads[road_id("ring")]
  List.filled_by(strides + 1, at => Position {
    time: at_second(30 * at),
    point: ring.point_at((start + stride * at) % ring.length),
    blade: :down,
  })
}

// The trails of a fleet whose only truck is T1.
pub fn trails_of(positions: [Position]) -> Map<Text, Trail> {
  var by_truck = Map<Text, List<Position>>()
  by_truck["T1"] = positions
  trail.fit_all(town(), by_truck, Tolerances {})
}

pub fn seconds(start: Int, end: Int) -> Period {
  Period { start: at_second(start), end: at_second(end) }
}

// A claim that T1 plowed a stretch of one of the town's roads.
pub fn claim_on(
  road: Str,
  low: Size,
  high: Size,
  period: Period,
  direction: Direction? = :forward,
  id: Str = "C1",
) -> Claim {
  Claim {
    id,
    contractor: "Acme",
    truck: "T1",
    road,
    direction: direction?.name else "either",
    place: :mapped(Site { road: road_id(road), direction }),
    span: Span { low, high },
    period,
  }
}
