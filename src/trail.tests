import server/scenarios
import ./equator { Log, times, with_frontage }
import ./fixtures { Sketch, drive, line, on_main, place, road_id, town }
import ./main { printed, rows_of, storm }
import ./positions { Blade }

// Describes each route, joining the moves that carry on along one road.
pub fn fitted(positions: [Position], map: Network = town()) -> List<Text> {
  fit(RoadGraph(map), positions, Tolerances {}).routes.map(each => {
    runs = each.moves.chunks_by(move => (move.step.road, move.step.direction, move.blade))
    runs
      .map(run => {
        id = map.roads[run[0].step.road].id
        "{id} {run[0].step.start}-{run[run.size - 1].step.end} {run[0].blade.name}"
      })
      .join(", ")
  })
}

pub fn plowed_moves(positions: [Position], map: Network) -> List<Move> {
  routes = fit(RoadGraph(map), positions, Tolerances {}).routes
  routes.flat_map(each => each.moves).filter(move => move.blade is :down)
}

test "a route fills in the corners between sparse positions" {
  expect fitted(drive(:down, [(1500, -8), (1850, -5), (2007, 200), (1995, 500), (1800, 610)]))
    == ["main 1500-2000 down, east 0-600 down, north 2000-1800 down"]
}

test "one position that is nearer a parallel road doesn't move the truck there" {
  expect fitted(drive(:down, [(300, 2), (600, 22), (900, -3), (1200, 5)])) == ["main 300-1200 down"]
  expect fitted(drive(:down, [(300, 28), (600, 8), (900, 33), (1200, 25)]))
    == ["frontage 300-1200 down"]
}

test "a truck isn't put on the nearer road if it would be going the wrong way" {
  expect fitted(drive(:down, [(1200, 20), (900, 20), (600, 20)])) == ["main 1200-600 down"]
}

test "a truck may turn around" {
  expect fitted(drive(:down, [(2300, 0), (2600, 0), (2900, 0), (2700, 0), (2400, 0)]))
    == ["main 2300-2900 down, main 2900-2400 down"]
}

test "the noise around a standing truck isn't driving" {
  expect fitted(drive(:down, [(300, 0), (600, 0), (585, 9), (620, -7), (590, 4), (900, 0)]))
    == ["main 300-900 down"]
}

test "the blade's state is unsure between positions that disagree" {
  expect fitted(drive(:down, [(300, 0), (600, 0)]) + drive(:up, [(900, 0), (1200, 0)], start: 60))
    == ["main 300-600 down, main 600-900 unsure, main 900-1200 up"]
}

// How far on from the last one each position is, and its blade.
type Strides = List<(Stride, Blade)> where it.size <= 30
type Stride = Int where 1 <= it <= 60

test "a meter's blade is that of the positions around it, however close they are" (
  strides: Strides,
) {
  easts = List.filled_by(strides.size, at => 100 + strides[..=at].sum(each => each.0))
  positions = List.filled_by(strides.size, at => on_main(5 * at, easts[at], strides[at].1))
  moves = fit(RoadGraph(town()), positions, Tolerances {}).routes.flat_map(each => each.moves)
  for at in 1..easts.size {
    for meter in easts[at - 1]..easts[at] {
      blade =
        moves.first_where(move => move.step.start <= meter < move.step.end)?.blade else :unsure
      expect blade is :unsure or positions[at - 1..=at].all(each => each.blade == blade)

      // It has to be known if it stays the same until the truck has plainly moved on.
      beyond = easts.find_where(east => east > meter + 51) else continue
      if positions[at - 1..=beyond].all(each => each.blade == positions[at].blade) {
        expect blade == positions[at].blade
      }
    }
  }
}

test "one stray position is ignored, and two leave the stretch unsure" {
  stray = each((900, 300), (900, 600), (3500, 300), (900_000, 0))
  expect fitted(drive(:down, [(300, 0), (600, 0), stray, (1200, 0)])) == ["main 300-1200 down"]
  expect fitted(drive(:down, [(300, 0), (600, 0), stray, (1200, -200), (1500, 0)]))
    == ["main 300-600 down, main 600-1500 unsure"]
}

test "a stray position doesn't end the route of a truck that has been parked" {
  parked = List.filled(10, (300, 0))
  expect fitted(drive(:down, parked + [(1800, 0), (300, 0), (600, 0)])) == ["main 300-600 down"]
}

test "no route crosses a long gap" {
  before = drive(:down, [(300, 0), (600, 0)])
  expect fitted(before + drive(:down, [(900, 0), (1200, 0)], start: 210)) == ["main 300-1200 down"]
  expect fitted(before + drive(:down, [(900, 0), (1200, 0)], start: 211))
    == ["main 300-600 down", "main 900-1200 down"]
  expect fitted(before + drive(:down, [(600, 0), (900, 0)], start: 211))
    == ["main 300-600 down", "main 600-900 down"]
}

test "a route ends where the map has no way on" {
  expect fitted(drive(:down, [(2600, 0), (2900, 0), (3100, 300), (3400, 300)]))
    == ["main 2600-2900 down", "island 100-400 down"]
}

test "a route can cross a connector that is shorter than a meter" {
  var lines = [
    line("a", [(0, 0), (500, 0)]),
    line("b", [(500, 0), (500, 0)]),
    line("c", [(500, 0), (900, 0)]),
  ]
  lines[1].vertices[1].lon += 0.000002
  lines[2].vertices[0].lon += 0.000002
  expect fitted(drive(:down, [(300, 0), (600, 0)]), Network(lines))
    == ["a 300-500 down, b 0-0 down, c 0-100 down"]
}

test "positions that are near no road give no route" {
  expect fitted([]).is_empty()
  expect fitted(drive(:down, [(500, 300), (800, 300)])).is_empty()
}

// `fit` panics if a route isn't drivable.
test "any positions give drivable routes, in order of time" (places: List<(u8, u8)>) {
  positions = drive(
    :down,
    places.map(((east, north)) => (Int(east) % 13 * 170, [0, 20, 300, 590][north % 4])),
  )
  moves = fit(RoadGraph(town()), positions, Tolerances {}).routes.flat_map(each => each.moves)
  expect moves.flat_map(move => [move.period.start, move.period.end]).is_sorted()
}

type Sketches = List<(Sketch, Direction?)> where it.size <= 5
type Places = List<(u8, u8)> where it.size <= 12

// This goes by the lines as they were drawn, and not by the junctions that were found in them.
test "on any map, a route changes roads only at a point that they share" (
  drawn: Sketches,
  places: Places,
) {
  map = Network(drawn.map(((sketch, one_way)) => line("road", sketch.places(), one_way)))
  positions =
    drive(:down, places.map(((east, north)) => (Int(east) % 7 * 150, Int(north) % 7 * 150)))
  for each in fit(RoadGraph(map), positions, Tolerances {}).routes {
    steps = each.moves.map(move => move.step)
    expect steps.all(step => drawn[Int(step.road)].1 != step.direction.opposite())
    for at in 1..steps.size {
      (left, entered) = (steps[at - 1], steps[at])
      if left.road == entered.road and left.end == entered.start { continue }
      ends = [
        map.roads[left.road].point_at(left.end),
        map.roads[entered.road].point_at(entered.start),
      ]
      expect drawn[Int(left.road)].0.places().any(vertex => {
        drawn[Int(entered.road)].0.places().has(vertex)
          and ends.all(end => end.distance(place(F64(vertex.0), F64(vertex.1)).point()) < 0.6)
      })
    }
  }
}

fn rival_meters(road: Str, north: Int, blade: Blade) -> Int {
  positions = drive(blade, [(300, north), (600, north), (900, north)])
  rivals = fit(RoadGraph(town()), positions, Tolerances {}).rivals
  rivals.filter(rival => rival.road == road_id(road)).sum(rival => rival.span.length())
}

test "a parallel road is a rival only if plowing it can't be ruled out" {
  expect rival_meters("frontage", 13, :down) == 600
  expect rival_meters("main", 13, :down) == 0
  expect rival_meters("frontage", 13, :up) == 0
  expect rival_meters("frontage", 3, :down) == 0
}

test "noise at junctions doesn't send a route around by a parallel road" {
  map = Network([
    line("main", [(-500, 0), (0, 0), (300, 0), (800, 0)]),
    line("loop", [(0, 0), (0, 40), (300, 40), (300, 0)]),
  ])
  expect fitted(drive(:down, [(-300, 0), (0, 15), (300, 15), (600, 0)]), map)
    == ["main 200-1100 down"]
}

// Two roads that run 12 km east, this many meters apart, and are joined only at their ends.
fn side_by_side(apart: Int) -> Network {
  Network([
    line("south", [(0, 0), (12_000, 0)]),
    line("north", [(0, apart), (12_000, apart)]),
    line("west", [(0, 0), (0, apart)]),
    line("east", [(12_000, 0), (12_000, apart)]),
  ])
}

// A long run of positions, 100 m apart, that are exactly on one of those roads. Before it come a
// few that are any number of meters north, as in a lot or a forecourt, or when they're wild.
data Stint { aside: Aside, is_north: Bool, count: LongRun }
type Aside = List<North> where it.size <= 3
type North = Int where -100 <= it <= 150
type LongRun = Int where 20 <= it <= 30
type Stints = List<Stint> where it.size <= 3
type Apart = Int where 25 <= it <= 60

test "whatever comes before or after it, a long run of positions is put on its own road" (
  apart: Apart,
  stints: Stints,
  last: Aside,
) {
  var norths = List<Int>(), expected = List<(Size, Span)>()
  for stint in stints {
    norths += stint.aside

    // The first and last positions of a run may go with their neighbors.
    low = 500 + 100 * norths.size
    span = Span { low: low + 100, high: low + 100 * (stint.count - 2) }
    expected.push((Int(stint.is_north), span))
    norths += List.filled(stint.count, if stint.is_north { apart } else { 0 })
  }

  norths += last
  positions = drive(:down, List.filled_by(norths.size, at => (500 + 100 * at, norths[at])))
  plowed = plowed_moves(positions, side_by_side(apart))
  for (road, span) in expected {
    there = plowed.map(move => move.step).filter(step => step.span().overlaps(span))
    expect there.all(step => Int(step.road) == road)
    expect spans.outside([span], there.map(step => step.span())).is_empty()
  }
}

test "five positions on a road 30 m away break the route, or nine if it has to break back" {
  (count, after, expected) = each(
    (4, 0, "south 500-3800 down"),
    (5, 0, "south 500-3400 down; north 3500-3900 down"),
    (8, 30, "south 500-7200 down"),
    (9, 30, "south 500-3400 down; north 3500-4300 down; south 4400-7300 down"),
  )
  norths = List.filled(30, 0) + List.filled(count, 30) + List.filled(after, 0)
  positions = drive(:down, List.filled_by(norths.size, at => (500 + 100 * at, norths[at])))
  expect fitted(positions, side_by_side(30)).join("; ") == expected
}

test "a parallel road is a rival if breaking the route for it fits nearly as well" {
  positions = drive(:down, List.filled_by(34, at => (500 + 100 * at, if at < 30 { 0 } else { 30 })))
  rivals = fit(RoadGraph(side_by_side(30)), positions, Tolerances {}).rivals
  expect spans.outside([Span { low: 3500, high: 3800 }], rivals.map(each => each.span)).is_empty()
}

test "a route breaks at once, sooner than ignore two good positions to stay connected" {
  positions = drive(:down, List.filled_by(21, at => (500 + 100 * at, if at == 0 { 0 } else { 51 })))
  expect fitted(positions, side_by_side(51)) == ["", "north 600-2500 down"]
}

test "where a truck parks, or a wild last position, doesn't move its earlier plowing"
    with scenarios {
  var parking = Log((0, 0))
  parking.drive([(6000, 0)], interval: 10)
  parking.drive([(9900, 0)], "up", 10)
  var wild = copy parking
  wild.report((10_000, 60), "up", 10)
  parking.drive([(10_000, 0), (10_000, 65)], "up", 10)
  log = each(parking.finished(), wild)
  claims: List<Text> = [
    "h,Acme,T,H,east,0,6,{times(0, 600)}",
    "f,Acme,T,F,east,0,6,{times(0, 600)}",
  ]
  files = storm(with_frontage(), [log], claims)
  expect rows_of(files.settle("--csv")) == [
    "h,Acme,supported,100.00,600.00,600.00,0.00,0.00,",
    "f,Acme,contradicted,100.00,600.00,0.00,0.00,600.00,"
      + "the truck's route leaves out a claimed stretch",
  ]
}

test "a truck that cuts across to a parallel road is paid for that road" with scenarios {
  var log = Log((0, 0))
  log.drive([(6000, 0)], interval: 10)
  for _ in 0..79 { log.report((6000, 30), "up") }
  log.report((6000, 30), "down")
  log.drive([(9000, 30)], interval: 10)
  claims: List<Text> = [
    "h,Acme,T,H,east,0,6,{times(0, 600)}",
    "f,Acme,T,F,east,6,9,{times(3000, 3300)}",
    "false,Acme,T,H,east,6,9,{times(3000, 3300)}",
  ]
  files = storm(with_frontage(), [log.finished()], claims)
  expect rows_of(files.settle("--csv")) == [
    "h,Acme,supported,100.00,600.00,600.00,0.00,0.00,",
    "f,Acme,supported,100.00,300.00,300.00,0.00,0.00,",
    "false,Acme,impossible to check,100.00,300.00,0.00,300.00,0.00,"
      + "a stretch may have been plowed, but another route fits slightly better; "
      + "the truck's positions fit no route on the map at 2027-01-05T00:50:00Z",
  ]
}

test "four positions on a parallel road are listed on the first road, and five on their own"
    with scenarios {
  logs = [("T", 4300), ("U", 4400)].map(((truck, end)) => {
    var log = Log((3000, 0), truck, minutes: 0)
    log.drive([(3900, 0), (end, 30)], interval: 10)
    log
  })

  expect storm(with_frontage(), logs, []).audit() == printed([
    "Unclaimed work (km)",
    "Truck  Road  Direction  Start                 End                   Stretch      Plowed",
    "T      H     forward    2027-01-05T00:00:00Z  2027-01-05T00:02:10Z  3.000-4.300   1.300",
    "U      H     forward    2027-01-05T00:00:00Z  2027-01-05T00:01:30Z  3.000-3.900   0.900",
    "U      F     forward    2027-01-05T00:01:40Z  2027-01-05T00:02:20Z  4.000-4.400   0.400",
    "",
    "0 claims: 0 supported, 0 partial, 0 contradicted, 0 impossible to check. "
      + "3 passes have unclaimed work.",
  ])
}
