import ./fixtures { Sketch, line, place, town }

test "roads are measured in meters" {
  expect town().roads.map(road => road.length) == [3000, 2000, 2000, 600, 600, 120, 1000, 2400]
  expect town().roads[0].point_at(1234).distance(place(1234.0, 0.0).point()) < 0.1
  expect town().roads[0].point_at(3050).distance(place(3000.0, 0.0).point()) < 0.1
}

test "roads meet at a shared vertex, but not where one only crosses over another" {
  roads = Network([
    line("main", [(0, 0), (100, 0), (100, 0), (150, 0), (300, 0)]),
    line("side", [(100, 0), (100, 50)]),
    line("bridge", [(200, -50), (200, 50)]),
  ]).roads
  expect roads[0].junctions.map(each => (each.offset, each.node)) == [(0, 0), (100, 1), (300, 2)]
  expect roads[1].junctions.map(each => each.node) == [1, 3]
  expect roads[2].junctions.map(each => each.node) == [4, 5]
}

test "a one-way road allows one direction" {
  expect Direction.all.filter(direction => town().roads[0].allows(direction)).size == 2
  expect Direction.all.filter(direction => town().roads[1].allows(direction)) == [:forward]
}

fn place_of(vertex: (Int, Int)) -> Point { place(F64(vertex.0), F64(vertex.1)).point() }

test "a road has a junction just at its ends and its shared points, with a node for each place" (
  drawn: List<Sketch>,
) {
  lines = drawn.first_items(5).map(each => each.places())
  roads = Network(lines.map(places => line("road", places))).roads
  every_vertex = lines.flat_map(places => places)
  var nodes = List<(Size, (Int, Int))>()
  for index, places in lines {
    var expected = List<(F64, (Int, Int))>(), offset = 0.0
    for at, vertex in places {
      if at > 0 {
        offset += place_of(places[at - 1]).distance(place_of(vertex))
      }

      if at == 0 or at == places.size - 1 or every_vertex.count(each => each == vertex) > 1 {
        expected.push((offset, vertex))
      }
    }

    expected.dedup()
    road = roads[index]
    expect road.junctions.size == expected.size
    for at, junction in road.junctions {
      (along, vertex) = expected[at]
      expect (F64(junction.offset) - along).abs() < 0.51
      expect road.shape[junction.shape_index].point.distance(place_of(vertex)) < 0.001
      nodes.push((junction.node, vertex))
    }
  }

  expect nodes.all(a => nodes.all(b => (a.0 == b.0) == (a.1 == b.1)))
}

test "ends that are a hand apart don't meet" {
  (north, east) = each((1e-6, 0.0), (0.0, 1e-6))
  var lines = [line("a", [(0, 0), (100, 0)]), line("b", [(100, 0), (200, 0)])]
  expect Network(lines).node_count == 3
  lines[1].vertices[0].lat += north
  lines[1].vertices[0].lon += east
  expect Network(lines).node_count == 4
}

test "a road that crosses the 180th meridian goes the short way" {
  vertices: List<Location> = [
    Location { lat: 52.0, lon: 179.998 },
    Location { lat: 52.0, lon: -179.998 },
  ]
  expect Network([Centerline { id: "road", one_way: none, vertices }]).roads[0].length == 275
}
