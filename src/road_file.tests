const straight = `"type":"LineString","coordinates":[[-93,45],[-93,45.01,250]]`

fn feature(properties: Str, geometry: Str = straight) -> Text {
  `{"type":"Feature","properties":{` + properties + `},"geometry":{` + geometry + `}}`
}

fn parse_features(features: [Text]) -> Network {
  parse(`{"features":[` + features.join(",") + `]}`)
}

fn refusal(features: [Text]) -> Text {
  _ = parse_features(features) catch e { return "{e}" }
  "accepted"
}

test "a feature becomes a road" {
  roads = parse_features([
    feature(`"id":"Main St","oneway":null`),
    feature(`"id":7,"oneway":true`),
    feature(
      `"id":"c","oneway":-1`,
      `"type":"MultiLineString","coordinates":[[[-93,45],[-93.01,45]]]`,
    ),
    `{"id":"d","properties":{"oneway":"No"},"geometry":{` + straight + `}}`,
  ]).roads
  expect roads.map(road => "{road.id} {road.length}")
    == ["Main St 1111", "7 1111", "c 788", "d 1111"]
  expect roads.map(road => road.one_way) == [none, :forward, :backward, none]
}

test "a mistake in the map is refused, with its place" {
  expect refusal([]).contains("has no roads")
  expect refusal([feature("")]).contains("features[0].properties.id")
  expect refusal([feature(`"id":1`), feature(`"id":"1"`)]).contains("same id as an earlier road")
  expect refusal([feature(`"id":1,"oneway":"FT"`)]).contains("must be yes, no or -1")
  (geometry, message) = each(
    (`"type":"Point","coordinates":[-93,45]`, "must be a single line"),
    (
      `"type":"MultiLineString","coordinates":[[[1,1],[2,2]],[[3,3],[4,4]]]`,
      "must be a single line",
    ),
    (`"type":"LineString","coordinates":[[-93,45]]`, "features[0].geometry.coordinates"),
    (`"type":"LineString","coordinates":[[45,-93],[46,-93]]`, "must be a latitude"),
    (`"type":"LineString","coordinates":[[481000,45],[46,45]]`, "must be a longitude"),
  )
  expect refusal([feature(`"id":1`, geometry)]).contains(message)
}
