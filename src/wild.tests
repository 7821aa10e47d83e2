import server/scenarios
import ./equator { Log, road, times }
import ./fixtures { drive, line, on_main, town }
import ./main { rows_of, storm }
import ./network { Network }
import ./trail { fitted, plowed_moves }

test "one wild position doesn't get a parked truck paid, but a dead end cleared in passing is"
    with scenarios {
  roads = [
    road("M", [(0, 0), (3000, 0)]),
    road("N", [(0, 2000), (1500, 2000), (3000, 2000)]),
    road("D", [(1500, 2000), (1500, 2300)]),
  ]
  wild = each((1900, 0), (1900, 200))
  var parked = Log((1000, 0)), passing = Log((0, 2000), "U")
  for at in 1..=40 {
    parked.report(if at == 20 { wild } else { (1000, 0) }, "down")
  }

  passing.drive([(1500, 2000), (1500, 2300), (1500, 2000), (3000, 2000)])
  passing.stand()
  claims: List<Text> = [
    "e,Acme,T,M,east,1,1.9,{times(540, 660)}",
    "w,Acme,T,M,west,1,1.9,{times(540, 660)}",
    "d,Acme,U,D,north,,,{times(150, 180)}",
  ]
  held = "impossible to check,100.00,90.00,0.00,90.00,0.00,"
    + "a stretch is short enough to have been plowed between two positions"
  files = storm(roads, [parked, passing], claims)
  expect rows_of(files.settle("--csv"))
    == ["e,Acme,{held}", "w,Acme,{held}", "d,Acme,supported,100.00,30.00,30.00,0.00,0.00,"]
}

// Two one-way roads, 30 m apart, with crossovers that let a truck make a short lap.
fn divided_highway() -> Network {
  easts = List.filled_by(16, at => 200 * at)
  Network(
    [
      line("eastbound", easts.map(east => (east, 0)), :forward),
      line("westbound", easts.map(east => (east, 30)), :backward),
    ] + easts.map(east => line("crossover", [(east, 0), (east, 30)]))
  )
}

// A truck stands for at least a minute on either side of one wild position. `drift` is how far its
// positions after that are from those before.
data Parked {
  spot: Along,
  wild: (Along, North),
  drift: Drift,
  interval: Interval,
  longer: (Extra, Extra),
}

type Along = Int where 0 <= it <= 3000
type North = Int where -100 <= it <= 150
type Drift = Int where -45 <= it <= 45
type Interval = Int where 1 <= it <= 90
type Extra = Int where 0 <= it <= 10

test "wherever one wild position lands, a parked truck plows no more than noise" (parked: Parked) {
  Parked { spot, wild, drift, interval, longer } = parked
  if (wild.0 - spot).abs() <= 100 { return }  // That's noise, and not a wild position.

  count = 60.ceil_div(interval) + 1
  var places = List.filled(count + longer.0, (Int(spot), 0))
  places.push((wild.0, each(0, wild.1)))
  places += List.filled(count + longer.1, (spot + drift, 0))
  positions = List.filled_by(places.size, at => drive(:down, [places[at]], interval * at)[0])
  plowed = plowed_moves(positions, each(town(), divided_highway()))
  expect plowed.sum(move => move.step.span().length()) <= if drift == 0 { 0 } else { 100 }
}

test "a dash is believed unless the truck stands in one spot for a minute on both sides of it" {
  (seconds, easts, is_believed) = each(
    ([0, 60, 90, 120, 180], [2200, 2200, 2800, 2200, 2200], false),
    ([1, 60, 90, 120, 180], [2200, 2200, 2800, 2200, 2200], true),
    ([0, 60, 90, 120, 179], [2200, 2200, 2800, 2200, 2200], true),
    ([0, 60, 90, 120, 180], [2050, 2200, 2800, 2200, 2200], true),
    ([0, 60, 90, 120, 180], [2200, 2200, 2800, 2260, 2260], true),
    ([0, 60, 150, 240, 300], [2200, 2200, 2800, 2200, 2200], false),
    ([0, 60, 150, 241, 301], [2200, 2200, 2800, 2200, 2200], true),
    ([0, 181, 210, 240, 300], [2200, 2200, 2800, 2200, 2200], true),
  )
  positions = List.filled_by(5, at => on_main(seconds[at], easts[at]))
  expect fitted(positions).any(each => each.contains("-2800 down")) == is_believed
}

test "a dash from a standstill is believed if it's seen twice" {
  parked = List.filled(3, (2200, 0))
  expect fitted(drive(:down, parked + [(2800, 0), (2800, 0)] + parked))
    == ["main 2200-2800 down, main 2800-2200 down"]
}

test "noise around a parked truck doesn't get its wild position believed" {
  easts = [2170, 2200, 2230, 2800, 2230, 2200, 2170]
  expect not fitted(drive(:down, easts.map(east => (east, 0)))).any(each => each.contains("2800"))
}
