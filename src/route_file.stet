// Writes fitted routes as GeoJSON, so that they can be looked at on a map.
import json { Json }
import ./geo { Point }
import ./network { Network }
import ./period { stamp }
import ./route { Move }
import ./trail { Trail }

data Feature { kind: Text, properties: Properties, geometry: Geometry }
Feature is Json { kind as "type" }

data Geometry { kind: Text, coordinates: List<(F64, F64)> }
Geometry is Json { kind as "type" }

data Properties {
  truck: Text,
  route: Int,
  road: Text,
  direction: Text,
  blade: Text,
  from_m: Int,
  to_m: Int,
  start: Text,
  end: Text,
}

// There's a feature for each stretch that a truck drove along one road with its blade in one state.
pub fn write(network: Network, trails: Map<Text, Trail>) -> Text {
  var lines = List<Text>()
  for truck, fitted in trails {
    for at, each in fitted.routes {
      for stretch in stretches(each.moves) {
        lines.push(json.encode(feature(network, truck, at + 1, stretch)))
      }
    }
  }

  `{"type":"FeatureCollection","features":[` + "\n{lines.join(",\n")}\n]}\n"
}

fn stretches(moves: [Move]) -> List<Move> {
  var joined = List<Move>()
  for move in moves {
    if edit joined.last() is some(open)
        and move.step.continues(open.step)
        and move.blade == open.blade {
      open.step.end = move.step.end
      open.period.end = move.period.end
    } else if move.step.start != move.step.end {
      joined.push(move)
    }
  }

  joined
}

fn feature(network: Network, truck: Str, route_number: Int, move: Move) -> Feature {
  step = move.step
  properties = Properties {
    truck,
    route: route_number,
    road: network.roads[step.road].id,
    direction: step.direction.name,
    blade: move.blade.name,
    from_m: step.start,
    to_m: step.end,
    start: stamp(move.period.start),
    end: stamp(move.period.end),
  }

  var points = network.roads[step.road].points_of(step.span())
  if step.direction is :backward { points.reverse() }
  geometry = Geometry { kind: "LineString", coordinates: points.map(coordinates) }
  Feature { kind: "Feature", properties, geometry }
}

fn coordinates(point: Point) -> (F64, F64) {
  location = point.location()
  ((location.lon * 1e6).round() / 1e6, (location.lat * 1e6).round() / 1e6)
}
