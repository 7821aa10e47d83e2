// What the trucks' trackers reported, read from CSV.
import csv
import ./geo { Latitude, Location, Longitude, Point }
import ./sheet { Name }

pub type Blade = down | up | unsure

pub data Position { time: Moment, point: Point, blade: Blade }

data Row { truck: Name, time: Moment, lat: Latitude?, lon: Longitude?, blade: Text }
Row is csv.Csv

pub spec fn is_in_order(positions: [Position]) -> Bool {
  every at, position in positions {
    every earlier in 0..at { positions[earlier].time <= position.time }
  }
}

// Returns each truck's positions in order of time, whatever order the rows are in.
pub fn parse(text: Str) -> Map<Text, List<Position>> {
  claim if succeeds {
    every _, positions in result { is_in_order(positions) }
  }

  var by_truck = Map<Text, List<Position>>()
  sheet.each_row<Row>(text, [], (row, line) => {
    blade = parse_blade(row.blade.lower_ascii())
      else fail csv.RecordError { column: "blade", line, message: "must be down, up or empty" }
    if row.location() is some(location) {
      position = Position { time: row.time, point: location.point(), blade }
      by_truck.get_or_insert(row.truck, []).push(position)
    }
  })

  for _, edit positions in by_truck {
    invariant every truck, sorted in by_truck { _rest.has(truck) or is_in_order(sorted) }

    // Ties need only some fixed order. A float's bits have one, even if it isn't a number.
    positions.sort_by(
      each => (each.time, each.point.x.bits(), each.point.y.bits(), each.blade.name)
    )
    positions.dedup()
  }

  by_truck
}

// A receiver that has lost the satellites reports nothing, or 0, 0. Neither says where the truck
// was.
fn Row.location(self) -> Location? {
  location = Location { lat: try @lat, lon: try @lon }
  if location.lat == 0.0 and location.lon == 0.0 { none } else { location }
}

table parse_blade(word: Str) -> Blade? {
  "down" or "1" or "true" => :down
  "up" or "0" or "false"  => :up
  ""                      => :unsure
  else                    => none
}

// The blade's state over a run of positions, which is only known if they all agree.
pub fn blade_throughout(positions: [Position]) -> Blade {
  require positions.size > 0
  claim (result is :down) == positions.all(each => each.blade is :down)
  claim (result is :up) == positions.all(each => each.blade is :up)

  first = positions[0].blade
  if positions.all(each => each.blade == first) { first } else { :unsure }
}
