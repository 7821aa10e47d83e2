// Writes the files of small storms on the equator, for tests that run the whole tool. Places are in
// meters east and north of 30° E.
import ./period { stamp }

fn coordinates(place: (Int, Int)) -> Text {
  "{(30.0 + F64(place.0) / 111_319.49).to_fixed(7)},{(F64(place.1) / 110_574.3).to_fixed(7)}"
}

pub fn road(id: Str, places: [(Int, Int)]) -> Text {
  points = places.map(place => "[{coordinates(place)}]").join(",")
  "\{\"type\":\"Feature\",\"properties\":\{\"id\":\"{id}\"},"
    + "\"geometry\":\{\"type\":\"LineString\",\"coordinates\":[{points}]}}"
}

pub fn map_of(roads: [Text]) -> Text {
  "\{\"type\":\"FeatureCollection\",\"features\":[{roads.join(",")}]}"
}

// The `start` and `end` cells of a row, from seconds after midnight on 2027-01-05.
pub fn times(start: Int, end: Int) -> Text { "{time_at(start)},{time_at(end)}" }

fn time_at(second: Int) -> Text { stamp(Moment.from_seconds(1_799_107_200 + second)) }

// The positions of a truck, which stands for eight minutes and sets its blade at midnight.
pub type Log { truck: Text, text: Text, second: Int, place: (Int, Int) }

pub fn Log.new(place: (Int, Int), truck: Str = "T", blade: Str = "down") -> Log {
  var log = Log { truck, text: "", second: -510, place }
  log.stand()
  log.report(place, blade)
  log
}

// Stands for eight minutes, with the blade up.
pub fn Log.stand(edit self) {
  for _ in 0..16 { @report(@place, "up") }
}

pub fn Log.report(edit self, place: (Int, Int), blade: Str, wait: Int = 30) {
  @second += wait
  @place = place
  @text.add("{@truck},{time_at(@second)},{coordinates(place)},{blade}\n")
}

// Drives to each place in turn, along a line of the grid, at 10 meters a second.
pub fn Log.drive(edit self, places: [(Int, Int)], blade: Str = "down", interval: Int = 30) {
  stride = 10 * interval
  for goal in places {
    while @place != goal {
      east = @place.0 + (goal.0 - @place.0).clamp(-stride, stride)
      north = @place.1 + (goal.1 - @place.1).clamp(-stride, stride)
      @report((east, north), blade, interval)
    }
  }
}

// The log, once the truck has lifted its blade and stood for eight minutes more.
pub fn Log.finished(self) -> Log {
  var log = copy self
  log.stand()
  log
}

pub fn positions_of(logs: [Log]) -> Text {
  "truck,time,lon,lat,blade\n{logs.map(log => log.text).join("")}"
}
