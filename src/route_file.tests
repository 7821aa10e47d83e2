import server/scenarios
import ./fixtures { drive, town }
import ./main { example }
import ./positions { Position }
import ./tolerances { Tolerances }

test "a stretch is drawn along its road, in the direction of travel" {
  by_truck: Map<Text, List<Position>> =
    Map.of_pairs([("T1", drive(:down, [(700, -5), (500, -9), (300, -2)]))])
  features =
    json.parse(write(town(), trail.fit_all(town(), by_truck, Tolerances {}))).at("features").json()
  expect features
    == `[{"type":"Feature","properties":{"truck":"T1","route":1,"road":"main",`
      + `"direction":"backward","blade":"down","from_m":700,"to_m":300,`
      + `"start":"2027-01-05T03:00:00Z","end":"2027-01-05T03:01:00Z"},`
      + `"geometry":{"type":"LineString","coordinates":`
      + `[[-92.991122,45],[-92.993082,45],[-92.995388,45],[-92.996195,45]]}}]`
}

test "routes prints where each truck drove" with scenarios {
  result = example().run("routes roads positions")
  expect result.exit_code == 0
  document = json.parse(result.stdout)
  var driven = List<Text>()
  for feature in document.at("features").items() {
    stretch = feature.at("properties")

    // A truck that starts at a junction may be put a few meters up the side road.
    if (stretch.at("to_m").int() - stretch.at("from_m").int()).abs() < 20 { continue }
    driven.push(["truck", "road", "direction"].map(name => stretch.at(name).text()).join(" "))
  }

  driven.dedup()
  expect driven == [
    "T1 Main St forward",
    "T1 Main St backward",
    "T1 East Ave forward",
    "T1 North Rd backward",
    "T1 West Ave backward",
    "T2 Frontage Rd forward",
    "T2 East Ave forward",
  ]
}
