// The contractors' claims, read from CSV. Each row bills one pass.
import csv
import ./geo
import ./network { Direction, Network, Road, RoadId }
import ./period { Period }
import ./sheet { Name }
import ./spans { Span }

// With no `direction`, a pass either way will do.
pub data Site { road: RoadId, direction: Direction? }

pub fn Site.includes(self, road: RoadId, direction: Direction) -> Bool {
  road == @road and (@direction else direction) == direction
}

// Why a claim can't be put on the map. The map may be at fault, so these don't stop the audit.
pub table Unmapped | message: Str {
  unknown_road     | "the road isn't on the map"
  past_the_end     | "the stretch runs past the end of the road on the map"
  no_such_heading  | "the road doesn't run that way on the map"
  unclear_heading  | "the stretch runs against the road as a whole, so the heading could mean either way"
  unclear_part     | "the stretch could mean either part of the ring"
}

pub type Place = mapped(Site) | unmapped(Unmapped)

// `road` and `direction` are as the sheet gives them. The span of a whole unknown road is empty.
pub data Claim {
  id: Text,
  contractor: Text,
  truck: Text,
  road: Text,
  direction: Text,
  place: Place,
  span: Span,
  period: Period,
}

type Kilometers = F64 where 0.0 <= it <= 40_000.0, "must be a distance along a road, in kilometers"

data Row {
  id: Name,
  contractor: Name,
  truck: Name,
  road: Name,
  direction: Text?,
  from_km: Kilometers?,
  to_km: Kilometers?,
  start: Moment,
  end: Moment,
}

Row is csv.Csv { id as "claim" }

table column_meant_by(first_word: Str) -> Literal? {
  "dir" or "direction" => "direction"
  "from"               => "from_km"
  "to"                 => "to_km"
  else                 => none
}

type Heading = either | forward | backward | north | east | south | west

// A sheet's distances are rounded, so a stretch may end this many meters past the end of its road.
const max_overshoot = 100

pub fn parse(text: Str, network: Network) -> List<Claim> {
  sheet.refuse_misspellings(text, column_meant_by)

  var road_ids = Map<Text, RoadId>()
  for id: RoadId, road in network.roads { road_ids[road.id] = id }

  var parsed = List<Claim>(), ids = Set<Text>()
  sheet.each_row<Row>(text, ["direction", "from_km", "to_km"], (row, line) => {
    if ids.has(row.id) {
      fail csv.RecordError { column: "claim", line, message: "is the id of an earlier claim" }
    }

    ids.add(row.id)
    parsed.push(row.to_claim(line, network, road_ids.get(row.road)))
  })

  parsed
}

fn Row.to_claim(self, line: Int, network: Network, road: RoadId?) -> Claim {
  if @end < @start {
    fail csv.RecordError { column: "end", line, message: "is before the start" }
  }

  heading = Heading.from_name((@direction else "either").lower_ascii().trim_suffix("bound"))
    else fail csv.RecordError {
      column: "direction",
      line,
      message: "must be north, east, south, west, forward, backward or either",
    }

  span = @stretch(line) else Span { low: 0, high: road.map(id => network.roads[id].length) else 0 }
  is_descending = (@from_km, @to_km) is (some(from), some(to)) and from > to
  Claim {
    id: @id,
    contractor: @contractor,
    truck: @truck,
    road: @road,
    direction: heading.name,
    place: locate(network, road, heading, span, is_descending),
    span,
    period: Period { start: @start, end: @end },
  }
}

// Returns none if the row claims the whole road.
fn Row.stretch(self, line: Int) -> Span? {
  if @from_km is none and @to_km is none { return none }
  (some(from_km), some(to_km)) = (@from_km, @to_km) else fail csv.RecordError {
    column: "from_km",
    line,
    message: "must be given with to_km, or both left empty",
  }

  (from, to) = (geo.rounded(from_km * 1000.0), geo.rounded(to_km * 1000.0))
  if from == to {
    fail csv.RecordError { column: "to_km", line, message: "must differ from from_km" }
  }

  Span { low: min(from, to), high: max(from, to) }
}

fn locate(
  network: Network,
  found: RoadId?,
  heading: Heading,
  span: Span,
  is_descending: Bool,
) -> Place {
  id = found else return :unmapped(:unknown_road)
  road = network.roads[id]
  if span.low >= road.length or span.high > road.length + max_overshoot {
    return :unmapped(:past_the_end)
  }

  // Such a row may run on through the ring's start, or just give its distances in the other order.
  if road.is_ring() and is_descending and heading is :forward | :either {
    return :unmapped(:unclear_part)
  }

  if heading is :either { return :mapped(Site { road: id, direction: none }) }

  // A compass heading may be meant of the whole road, as on a highway's signs, or of the stretch.
  direction =
    heading.along(road, Span { low: 0, high: road.length }) else return :unmapped(:no_such_heading)
  if heading.along(road, span) == direction.opposite() { return :unmapped(:unclear_heading) }
  :mapped(Site { road: id, direction })
}

// The one direction in which this stretch has the heading, if there is one.
fn Heading.along(self, road: Road, span: Span) -> Direction? {
  (east, north) = displacement(road, span)
  match self {
    :either => none
    :forward => :forward
    :backward => :backward
    :north => direction_toward(north, east)
    :south => direction_toward(-north, east)
    :east => direction_toward(east, north)
    :west => direction_toward(-east, north)
  }
}

// How far east and north a stretch's last point is from its first, in degrees of latitude.
fn displacement(road: Road, span: Span) -> (F64, F64) {
  (start, end) = (road.point_at(span.low), road.point_at(span.high))

  // A ring's two ends are one place, though rounding may set them a little apart.
  if start.distance(end) < 1.0 { return (0.0, 0.0) }

  (first, last) = (start.location(), end.location())
  (first.degrees_east_to(last) * first.lat.to_radians().cos(), last.lat - first.lat)
}

// A road runs toward a compass point if it goes over half as far that way as it goes across.
fn direction_toward(ahead: F64, across: F64) -> Direction? {
  if 2.0 * ahead.abs() <= across.abs() { none } else if ahead > 0.0 { :forward } else { :backward }
}
