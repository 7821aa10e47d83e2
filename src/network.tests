import ./fixtures { line, place, town }

test "roads are measured in meters" {
  expect town().roads.map(road => road.length) == [3000, 2000, 2000, 600, 600, 120, 1000, 2400]
  expect town().roads[0].point_at(1234).distance(place(1234.0, 0.0).point()) < 0.1
  expect town().roads[0].point_at(3050).distance(place(3000.0, 0.0).point()) < 0.1
}

test "roads meet at a shared vertex, but not where one only crosses over another" {
  roads = Network([
    line("main", [(0, 0), (100, 0), (100, 0), (150, 0), (300, 0)]),
    line("side", [(100, 0), (100, 50)]),
    line("bridge", [(200, -50), (200, 50)]),
  ]).roads
  expect roads[0].junctions.map(each => (each.offset, each.node)) == [(0, 0), (100, 1), (300, 2)]
  expect roads[1].junctions.map(each => each.node) == [1, 3]
  expect roads[2].junctions.map(each => each.node) == [4, 5]
}

test "a one-way road allows one direction" {
  expect Direction.all.filter(direction => town().roads[0].allows(direction)).size == 2
  expect Direction.all.filter(direction => town().roads[1].allows(direction)) == [:forward]
}
