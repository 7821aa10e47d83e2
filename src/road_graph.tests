import ./fixtures { line, place, step, town }

fn spot_at(east: F64, north: F64, direction: Direction) -> Spot {
  roads = RoadGraph(town())
  found = roads.candidates(place(east, north).point(), 1.0).map(each => each.spot)
  found.first_where(spot => roads.links[spot.link].step.direction == direction)
    else panic("no road is there")
}

test "candidates are the allowed directions of the roads nearby, nearest first" {
  roads = RoadGraph(town())
  found = roads.candidates(place(700.0, 20.0).point(), 50.0)
  expect found.map(
    each => (roads.links[each.spot.link].step, each.spot.along, geo.rounded(each.distance))
  )
    == [
      (step("frontage", 0, 2000), 700, 10),
      (step("main", 0, 2000), 700, 20),
      (step("main", 2000, 0), 1300, 20),
    ]
  expect roads.turned(found[0].spot) is none
  expect roads.turned(found[1].spot) == found[2].spot
}

test "a road is found from anywhere within the radius, whatever cell that is in" {
  roads = RoadGraph(town())
  for east in 100..1900 by 7 {
    expect roads.candidates(place(F64(east), -49.0).point(), 50.0).size == 2
    expect roads.candidates(place(F64(east), -51.0).point(), 50.0).is_empty()
  }
}

test "both arms of a hairpin are candidates" {
  roads = RoadGraph(Network([line("pin", [(0, 0), (500, 0), (500, 30), (0, 30)], :forward)]))
  expect roads.candidates(place(100.0, 10.0).point(), 50.0).map(each => each.spot.along)
    == [100, 930]
}

test "the way back along a one-way road goes around the block" {
  roads = RoadGraph(town())
  var search = roads.new_search()
  start = spot_at(900.0, 30.0, :forward)
  target = spot_at(800.0, 30.0, :forward)
  expect (roads.way(edit search, start, target) else []) == [
    step("frontage", 900, 2000),
    step("east", 30, 0),
    step("main", 2000, 0),
    step("west", 0, 30),
    step("frontage", 0, 800),
  ]
  (around, here) = (Distance { length: 3960, corners: 4 }, Distance { length: 0, corners: 0 })
  expect roads.distances(edit search, start, [target, start], 3960) == [around, here]
  expect roads.distances(edit search, start, [target, start], 3959) == [none, here]
}

test "there is no way to a road that isn't connected" {
  roads = RoadGraph(town())
  var search = roads.new_search()
  expect roads.way(edit search, spot_at(900.0, 0.0, :backward), spot_at(3500.0, 300.0, :forward))
    is none
}
