// The county's roads: their shapes, where they meet, and which ways they may be driven.
import ./geo { Location, Point }
import ./spans { Span }

// Forward is the order in which a road's points are listed.
pub table Direction | sign: Int {
  forward           | 1
  backward          | -1
}

pub fn Direction.opposite(self) -> Direction {
  if self is :forward { :backward } else { :forward }
}

// A road as the map gives it. `one_way` is the only direction that's allowed, if there is just one.
pub data Centerline { id: Text, one_way: Direction?, vertices: List<Location> }
  where vertices.size >= 2

// An offset is a number of meters along a road, from its first point.
pub data ShapePoint { offset: F64, point: Point }

// An end of a road, or a vertex that it shares. Roads meet where they have the same `node`.
pub data Junction { offset: Size, shape_index: Size, node: Size }

pub type RoadId = index of Network.roads
pub data Network { roads: List<Road>, node_count: Size }

pub data Road {
  id: Text,
  one_way: Direction?,
  length: Size,
  shape: List<ShapePoint>,
  junctions: List<Junction>,
}

// Longer lines are divided, so that a shape follows the curve of the earth.
const max_shape_step = 200.0

spec fn Centerline.has_point(self, key: (Int, Int)) -> Bool {
  any vertex in @vertices { vertex_key(vertex) == key }
}

spec fn Centerline.shares_point_with(self, other: Centerline) -> Bool {
  any vertex in @vertices { other.has_point(vertex_key(vertex)) }
}

spec fn Road.meets(self, other: Road) -> Bool {
  any here in @junctions {
    any there in other.junctions { here.node == there.node }
  }
}

// Each junction has the node that `nodes` gives for a vertex of the line.
spec fn are_on(junctions: [Junction], line: Centerline, nodes: Map<(Int, Int), Size>) -> Bool {
  every junction in junctions {
    any vertex in line.vertices { nodes.get(vertex_key(vertex)) == junction.node }
  }
}

spec fn are_numbered(nodes: Map<(Int, Int), Size>) -> Bool {
  every key, node in nodes {
    node < nodes.size and every other_key, other in nodes { node != other or key == other_key }
  }
}

pub fn Network.new(lines: [Centerline]) -> Network {
  claim result.roads.size == lines.size
  claim every at, road in result.roads {
    road.id == lines[at].id and road.one_way == lines[at].one_way
  }

  // Roads meet only if they share a point.
  claim every at, road in result.roads {
    every other_at, other in result.roads {
      if road.meets(other) { lines[at].shares_point_with(lines[other_at]) }
    }
  }

  var times_used = Map<(Int, Int), Int>()
  for line in lines {
    for vertex in line.vertices { times_used.increment(vertex_key(vertex)) }
  }

  var nodes = Map<(Int, Int), Size>(), roads = List<Road>()
  for done, line in lines {
    invariant roads.size == done and are_numbered(nodes)

    var shape: List<ShapePoint> = [ShapePoint { offset: 0.0, point: line.vertices[0].point() }]
    var junctions = List<Junction>(), offset = 0
    for at, vertex in line.vertices {
      invariant are_numbered(nodes) and are_on(junctions, line, nodes)
      invariant every earlier, road in roads { are_on(road.junctions, lines[earlier], nodes) }

      if at > 0 { extend_shape(edit shape, line.vertices[at - 1], vertex) }
      offset = geo.rounded(shape[shape.size - 1].offset)
      key = vertex_key(vertex)
      if at == 0 or at == line.vertices.size - 1 or times_used[key] > 1 {
        new_node = nodes.size
        node = nodes.get_or_insert(key, new_node)
        junctions.push(Junction { offset, shape_index: shape.size - 1, node })
      }
    }

    junctions.dedup()  // A map may repeat a vertex.
    roads.push(Road { id: line.id, one_way: line.one_way, length: offset, shape, junctions })
  }

  Network { roads, node_count: nodes.size }
}

// Vertices are the same if they agree to seven decimal places, which is about a centimeter.
fn vertex_key(vertex: Location) -> (Int, Int) {
  (geo.rounded(vertex.lat * 1e7), geo.rounded(vertex.lon * 1e7))
}

fn extend_shape(edit shape: List<ShapePoint>, start: Location, end: Location) {
  steps = geo.rounded((start.point().distance(end.point()) / max_shape_step).ceil())
  for step in 1..=steps {
    last = shape[shape.size - 1]
    point = start.toward(end, F64(step) / F64(steps)).point()
    shape.push(ShapePoint { offset: last.offset + last.point.distance(point), point })
  }
}

pub fn Road.allows(self, direction: Direction) -> Bool { (@one_way else direction) == direction }

pub fn Road.is_ring(self) -> Bool { @junctions[0].node == @junctions[@junctions.size - 1].node }

// An offset past the end of the road gives its last point.
pub fn Road.point_at(self, offset: Size) -> Point {
  next = @shape.partition_point(each => each.offset <= F64(offset))
  start = @shape[next - 1]
  end = @shape.get(next) else return start.point
  start.point.toward(end.point, (F64(offset) - start.offset) / (end.offset - start.offset))
}

// The shape of a stretch, in the forward direction.
pub fn Road.points_of(self, span: Span) -> List<Point> {
  var points: List<Point> = [@point_at(span.low)]
  for each in @shape {
    if F64(span.low) < each.offset < F64(span.high) { points.push(each.point) }
  }

  points.push(@point_at(span.high))
  points
}
