// Writes the files of small storms on the equator, for tests that run the whole tool. Places are in
// meters east and north of 30° E.
import ./period { stamp }

fn coordinates(place: (Int, Int)) -> Text {
  "{(30.0 + F64(place.0) / 111_319.49).to_fixed(7)},{(F64(place.1) / 110_574.3).to_fixed(7)}"
}

pub fn road(id: Str, places: [(Int, Int)]) -> Text {
  points = places.map(place => "[{coordinates(place)}]").join(",")
  "\{\"type\":\"Feature\",\"properties\":\{\"id\":\"{id}\"},"
    + "\"geometry\":\{\"type\":\"LineString\",\"coordinates\":[{points}]}}"
}

pub fn map_of(roads: [Text]) -> Text {
  "\{\"type\":\"FeatureCollection\",\"features\":[{roads.join(",")}]}"
}

// The `start` and `end` cells of a row, from seconds after midnight on 2027-01-05.
pub fn times(start: Int, end: Int) -> Text { "{time_at(start)},{time_at(end)}" }

fn time_at(second: Int) -> Text { stamp(Moment.from_seconds(1_799_107_200 + second)) }

// The positions of a truck, which stands for some minutes and sets its blade at midnight.
pub type Log { truck: Text, text: Text, second: Int, place: (Int, Int) }

pub fn Log.new(place: (Int, Int), truck: Str = "T", blade: Str = "down", minutes: Int = 8) -> Log {
  var log = Log { truck, text: "", second: -60 * minutes - 30, place }
  log.stand(minutes)
  log.report(place, blade)
  log
}

// Stands with the blade up.
pub fn Log.stand(edit self, minutes: Int = 8) {
  for _ in 0..2 * minutes { @report(@place, "up") }
}

pub fn Log.report(edit self, place: (Int, Int), blade: Str, wait: Int = 30) {
  @second += wait
  @place = place
  @text.add("{@truck},{time_at(@second)},{coordinates(place)},{blade}\n")
}

// Drives to each place in turn, along a line of the grid, at 10 meters a second.
pub fn Log.drive(edit self, places: [(Int, Int)], blade: Str = "down", interval: Int = 30) {
  stride = 10 * interval
  for goal in places {
    while @place != goal {
      east = @place.0 + (goal.0 - @place.0).clamp(-stride, stride)
      north = @place.1 + (goal.1 - @place.1).clamp(-stride, stride)
      @report((east, north), blade, interval)
    }
  }
}

// The log, once the truck has lifted its blade and stood for eight minutes more.
pub fn Log.finished(self) -> Log {
  var log = copy self
  log.stand()
  log
}

pub fn positions_of(logs: [Log]) -> Text {
  "truck,time,lon,lat,blade\n{logs.map(log => log.text).join("")}"
}

// The rest are maps, drives and sheets that the tests of several rules share.

// M runs 6 km east, and has a dead end of 600 m at each of these distances.
pub fn highway(side_streets: [Int] = []) -> List<Text> {
  [road("M", ([0] + side_streets + [6000]).map(east => (east, 0)))]
    + side_streets.map(east => road("S{east}", [(east, 0), (east, 600)]))
}

// Main and North each run 3 km east.
pub fn two_roads() -> List<Text> {
  [road("Main", [(0, 0), (3000, 0)]), road("North", [(0, 2000), (3000, 2000)])]
}

// H runs 12 km east, and F runs 30 m north of it. They are joined only at their ends.
pub fn with_frontage() -> List<Text> {
  [
    road("H", [(0, 0), (12_000, 0)]),
    road("F", [(0, 30), (12_000, 30)]),
    road("W", [(0, 0), (0, 30)]),
    road("E", [(12_000, 0), (12_000, 30)]),
  ]
}

// Plows M, apart from 1.8 km to `resumed` meters, where the blade is up.
pub fn with_lift(resumed: Int) -> Log {
  var log = Log((0, 0))
  log.drive([(1800, 0)])
  log.report((1800, 0), "up")
  log.drive([(resumed, 0)], "up")
  log.report((resumed, 0), "down")
  log.drive([(6000, 0)])
  log.finished()
}

// Plows Main from midnight, for this many meters, and then stands.
pub fn plowing(truck: Str, meters: Int) -> Log {
  var log = falling_silent(truck, meters)
  log.stand()
  log
}

pub fn falling_silent(truck: Str, meters: Int) -> Log {
  var log = Log((0, 0), truck)
  log.drive([(meters, 0)])
  log
}

// Plows all of Main at midnight. After a silence, it's tracked standing from this minute on.
pub fn plowing_before(truck: Str, minute: Int) -> Log {
  var log = plowing(truck, 3000)
  log.report((3000, 0), "up", 60 * (minute - 13))
  for _ in 0..3 { log.stand() }
  log
}

pub fn billed_twice(start: Int, end: Int) -> List<Text> {
  ["a,Acme,T,M,east,,,{times(start, end)}", "b,Acme,T,M,east,,,{times(start, end)}"]
}

// Bills each of these rows for the five minutes after midnight.
pub fn at_midnight(rows: [Str]) -> List<Text> { rows.map(row => "{row},{times(0, 300)}") }

pub const flat_rate = "contractor,per_km\nAcme,40"
