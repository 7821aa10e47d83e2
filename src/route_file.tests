import ./fixtures { drive, town }
import ./positions { Position }
import ./tolerances { Tolerances }

test "a stretch is drawn along its road, in the direction of travel" {
  by_truck: Map<Text, List<Position>> =
    Map.of_pairs([("T1", drive(:down, [(700, -5), (500, -9), (300, -2)]))])
  features =
    json.parse(write(town(), trail.fit_all(town(), by_truck, Tolerances {}))).at("features").json()
  expect features
    == `[{"type":"Feature","properties":{"truck":"T1","route":1,"road":"main",`
      + `"direction":"backward","blade":"down","from_m":700,"to_m":300,`
      + `"start":"2027-01-05T03:00:00Z","end":"2027-01-05T03:01:00Z"},`
      + `"geometry":{"type":"LineString","coordinates":`
      + `[[-92.991122,45],[-92.993082,45],[-92.995388,45],[-92.996195,45]]}}]`
}
