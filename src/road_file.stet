// Reads the road network from a GeoJSON FeatureCollection, which has a line for each road.
import json
import ./geo { Latitude, Location, Longitude }
import ./network { Centerline, Direction, Network }

pub fn parse(text: Str) -> Network {
  document = json.parse(text.trim_prefix("\u{feff}"))
  var lines = List<Centerline>(), ids = Set<Text>()
  for feature in document.at("features").items() {
    id = parse_id(feature)
    if ids.has(id) { fail feature.error("has the same id as an earlier road") }
    ids.add(id)
    lines.push(Centerline {
      id,
      one_way: parse_one_way(feature.at("properties").at("oneway")),
      vertices: parse_vertices(feature.at("geometry")),
    })
  }

  if lines.is_empty() { fail document.at("features").error("has no roads") }
  Network(lines)
}

fn parse_id(feature: json.Node) -> Text {
  property = feature.at("properties").at("id")
  node = if property.has_value() { property } else { feature.at("id") }
  if node.as_int() is some(number) { return "{number}" }
  if node.as_text() is some(id) and not id.is_blank() { return id.trim() }
  fail property.error("must be the road's id, as text or a whole number")
}

// The words are OpenStreetMap's. Any other is refused, since a guess could allow a wrong-way route.
fn parse_one_way(node: json.Node) -> Direction? {
  if not node.has_value() { return none }
  match node.json().replace(`"`, "").lower_ascii() {
    "no" | "false" | "0" => none
    "yes" | "true" | "1" => :forward
    "-1" => :backward
    else => fail node.error("must be yes, no or -1")
  }
}

fn parse_vertices(geometry: json.Node) -> List<Location> {
  coordinates = geometry.at("coordinates")
  line = match geometry.at("type").text() {
    "LineString" => coordinates
    "MultiLineString" if not coordinates.item(1).has_value() => coordinates.item(0)
    else => fail geometry.error("must be a single line")
  }

  line.list(min_items: 2, f: vertex => {
    lon = Longitude.of(vertex.item(0).float())
      else fail vertex.item(0).error("must be a longitude, from -180 to 180")
    lat = Latitude.of(vertex.item(1).float())
      else fail vertex.item(1).error("must be a latitude, from -90 to 90")
    Location { lat, lon }
  })
}
