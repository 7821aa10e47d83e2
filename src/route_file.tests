import server/scenarios
import ./equator { Log, road }
import ./fixtures { drive, town }
import ./main { example, printed, storm }
import ./positions { Position }
import ./tolerances { Tolerances }

test "a stretch is drawn along its road, in the direction of travel" {
  by_truck: Map<Text, List<Position>> =
    Map.of_pairs([("T1", drive(:down, [(700, -5), (500, -9), (300, -2)]))])
  features =
    json.parse(write(town(), trail.fit_all(town(), by_truck, Tolerances {}))).at("features").json()
  expect features
    == `[{"type":"Feature","properties":{"truck":"T1","route":1,"road":"main",`
      + `"direction":"backward","blade":"down","from_m":700,"to_m":300,`
      + `"start":"2027-01-05T03:00:00Z","end":"2027-01-05T03:01:00Z"},`
      + `"geometry":{"type":"LineString","coordinates":`
      + `[[-92.991122,45],[-92.993082,45],[-92.995388,45],[-92.996195,45]]}}]`
}

test "routes prints where each truck drove" with scenarios {
  result = example().run("routes roads positions")
  expect result.exit_code == 0
  document = json.parse(result.stdout)
  var driven = List<Text>()
  for feature in document.at("features").items() {
    stretch = feature.at("properties")

    // A truck that starts at a junction may be put a few meters up the side road.
    if (stretch.at("to_m").int() - stretch.at("from_m").int()).abs() < 20 { continue }
    driven.push(["truck", "road", "direction"].map(name => stretch.at(name).text()).join(" "))
  }

  driven.dedup()
  expect driven == [
    "T1 Main St forward",
    "T1 Main St backward",
    "T1 East Ave forward",
    "T1 North Rd backward",
    "T1 West Ave backward",
    "T2 Frontage Rd forward",
    "T2 East Ave forward",
  ]
}

// A line of what `routes` prints for truck T, between these times in the first hour of the day.
fn line_for(properties: Str, start: Str, end: Str, points: Str) -> Text {
  `{"type":"Feature","properties":{"truck":"T",`
    + properties
    + ",\"start\":\"2027-01-05T00:{start}Z\",\"end\":\"2027-01-05T00:{end}Z\"},"
    + "\"geometry\":\{\"type\":\"LineString\",\"coordinates\":{points}}}"
}

test "routes prints a feature for each road and blade, and numbers a truck's routes"
    with scenarios {
  one_way = road("B", [(1110, 0), (1110, 1110)]).replace(`"id":"B"`, `"id":"B","oneway":"yes"`)
  var log = Log((810, 0), minutes: 0)
  log.report((1010, 0), "down", 20)
  log.report((1110, 100), "down", 20)
  log.drive([(1110, 500)], "up", 20)
  log.report((700, 0), "down", 520)
  log.report((500, 0), "down", 20)
  features = [
    line_for(
      `"route":1,"road":"A","direction":"forward","blade":"down","from_m":810,"to_m":1110`,
      "00:00",
      "00:30",
      "[[30.007276,0],[30.008309,0],[30.009971,0]]",
    ),
    line_for(
      `"route":1,"road":"B","direction":"forward","blade":"down","from_m":0,"to_m":100`,
      "00:30",
      "00:40",
      "[[30.009971,0],[30.009971,0.000904]]",
    ),
    line_for(
      `"route":1,"road":"B","direction":"forward","blade":"unsure","from_m":100,"to_m":300`,
      "00:40",
      "01:00",
      "[[30.009971,0.000904],[30.009971,0.001673],[30.009971,0.002713]]",
    ),
    line_for(
      `"route":1,"road":"B","direction":"forward","blade":"up","from_m":300,"to_m":500`,
      "01:00",
      "01:20",
      "[[30.009971,0.002713],[30.009971,0.003346],[30.009971,0.004522]]",
    ),
    line_for(
      `"route":2,"road":"A","direction":"backward","blade":"down","from_m":700,"to_m":500`,
      "10:00",
      "10:20",
      "[[30.006288,0],[30.004986,0],[30.004492,0]]",
    ),
  ]
  expect storm([road("A", [(0, 0), (1110, 0)]), one_way], [log], []).run("routes roads positions")
    == printed([`{"type":"FeatureCollection","features":[`, features.join(",\n"), "]}"])
}
