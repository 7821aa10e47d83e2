import server/scenarios
import ./audit { audited, outcome, watched }
import ./equator { highway, times, with_lift }
import ./fixtures {
  along_ring, around_ring, at_second, claim_on, drive, on_main, seconds, town, trails_of,
}
import ./main { rows_of, storm }
import ./positions { Blade, Position }

fn found(positions: [Position]) -> List<Text> {
  find_all(trails_of(positions)).map(pass => {
    plowed = pass.plowed.map(span => "{span.low}-{span.high}").join(" ")
    "{town().roads[pass.road].id} {pass.direction.name} {plowed}"
  })
}

test "each road and each direction is a pass of its own" {
  expect found(drive(:down, [(2300, 0), (2600, 0), (2900, 0), (2600, 0), (2200, 0), (2000, 200)]))
    == ["main forward 2300-2900", "main backward 2000-2900", "east forward 0-200"]
}

test "a pass carries on through a junction, and is timed" {
  positions = drive(:down, [(1500, 0), (1800, 0), (2100, 0)])
  expect found(positions) == ["main forward 1500-2100"]
  expect find_all(trails_of(positions))[0].period
    == Period { start: at_second(0), end: at_second(60) }
}

test "each lap of a ring is one pass, wherever the truck joined it" {
  laps = each(1, 3)
  expect found(around_ring(:down, laps)) == List.filled(laps, "ring forward 1200-2400 0-1200")
}

type Stride = Int where 60 <= it <= 400

test "wherever the positions fall on a ring, each pass but the last is one whole lap" (
  start: u16,
  stride: Stride,
  strides: u8,
  is_backward: Bool,
) {
  forward = along_ring(start, stride, strides % 50)
  positions = if is_backward {
    List.filled_by(forward.size, at => Position {
      ..forward[forward.size - 1 - at],
      time: forward[at].time,
    })
  } else {
    forward
  }

  lengths = find_all(trails_of(positions)).map(pass => spans.total(pass.plowed))
  expect lengths.first_items(max(lengths.size - 1, 0)).all(length => length == 2400)

  // The fit may move either end of the drive a little, where it's near a corner.
  expect (lengths.sum() - stride * (positions.size - 1)).abs() <= 100
}

test "only the way between two blade-down positions is plowed" {
  var positions = drive(:down, [(300, 0), (600, 0), (900, 0), (1200, 0), (1500, 0)])
  positions[2].blade = each(:up, :unsure)
  expect found(positions) == ["main forward 300-600 1200-1500"]
  expect found(drive(:up, [(300, 0), (600, 0)])).is_empty()
}

test "a long gap isn't plowed" {
  expect found(drive(:down, [(300, 0), (600, 0)]) + drive(:down, [(900, 0), (1200, 0)], start: 600))
    == ["main forward 300-600", "main forward 900-1200"]
}

test "a stop of over half an hour starts a new pass" {
  for (stop, count) in [(61, 1), (62, 2)] {
    expect found(drive(:down, [(300, 0)] + List.filled(stop, (600, 0)) + [(900, 0)])).size == count
  }
}

// Drives along Main for these distances in turn, and stops to set the blade before each.
fn in_legs(
  legs: [(Blade, Int)],
  start: Int = 0,
  direction: Direction = :forward,
) -> List<Position> {
  var positions = List<Position>(), east = start
  for at, (blade, length) in legs {
    positions.push(on_main(60 * at, east, blade))
    east += direction.sign * length
    positions.push(on_main(60 * at + 50, east, blade))
  }

  positions
}

test "a pass ends after over 500 m with the blade up" {
  expect found(in_legs([(:down, 300), (:up, 500), (:down, 300)], 300))
    == ["main forward 300-600 1100-1400"]
  expect found(in_legs([(:down, 300), (:up, 501), (:down, 300)], 300))
    == ["main forward 300-600", "main forward 1101-1401"]
}

// In units of 10 m.
type LegLength = Int where 6 <= it <= 55
type Legs = List<(Blade, LegLength)> where it.size <= 7

test "whatever the blade does, a drive is divided just where it's known to be up for long" (
  drawn: Legs,
  direction: Direction,
) {
  var legs = [(Blade.down, 100)] + drawn.map(((blade, length)) => (blade, 10 * length))
  while legs.sum(leg => leg.1) > 2700 { _ = legs.pop() }
  legs.push((:down, 100))

  // A long lift is written as a bar, and each meter that's plowed as a dot.
  sketch = legs
    .map(((blade, length)) => match blade {
      :down => ".".repeat(length)
      :up => "^".repeat(length)
      :unsure => "?"
    })
    .join("")
    .replace("^".repeat(501), "|")
  expected = sketch.split('|').map(part => part.count(".")).filter(length => length > 0)

  positions = in_legs(legs, if direction is :forward { 100 } else { 2900 }, direction)
  expect find_all(trails_of(positions)).map(pass => spans.total(pass.plowed)) == expected
}

test "the stretches on either side of a town support a row each" with scenarios {
  claims: List<Text> = [
    "a,Acme,T,M,east,0.000,1.800,{times(0, 180)}",
    "b,Acme,T,M,east,3.600,6.000,{times(420, 660)}",
  ]
  files = storm(highway(), [with_lift(3600)], claims)
  expect rows_of(files.audit("--csv")) == [
    "a,Acme,T,M,east,{times(0, 180)},0.000-1.800,supported,1.800,1.800,0.000,0.000,,"
      + "P1 at 2027-01-05T00:00:00Z,",
    "b,Acme,T,M,east,{times(420, 660)},3.600-6.000,supported,2.400,2.400,0.000,0.000,,"
      + "P2 at 2027-01-05T00:07:00Z,",
  ]
}

test "the stretches on either side of a short lift are one pass, and support one row"
    with scenarios {
  claims: List<Text> = [
    "a,Acme,T,M,east,0.000,1.800,{times(0, 180)}",
    "b,Acme,T,M,east,2.100,6.000,{times(270, 660)}",
  ]
  files = storm(highway(), [with_lift(2100)], claims)
  expect rows_of(files.audit("--csv")) == [
    "a,Acme,T,M,east,{times(0, 180)},0.000-1.800,impossible to check,1.800,0.000,0.000,1.800,,,"
      + "a stretch was plowed, but in the pass that supports b",
    "b,Acme,T,M,east,{times(270, 660)},2.100-6.000,supported,3.900,3.900,0.000,0.000,,"
      + "P1 at 2027-01-05T00:00:00Z,",
    ",,T,M,forward,{times(0, 660)},0.000-1.800,unclaimed,,,,,1.800,P1 at 2027-01-05T00:00:00Z,",
  ]
}

test "two laps of a ring support two claims, and no third" {
  laps = [seconds(0, 240), seconds(240, 480), seconds(240, 480)]
  result = audited(watched(around_ring(:down, 2)), laps.map(lap => claim_on("ring", 0, 2400, lap)))
  expect result.findings.map(outcome)
    == [(:supported, 2400, 0, 0), (:supported, 2400, 0, 0), (:contradicted, 0, 2400, 0)]
  expect result.unclaimed.is_empty()
}

test "just over six laps, which end between positions, don't support seven claims" {
  claims = List.filled(7, claim_on("ring", 0, 2400, seconds(0, 1260)))
  findings = audited(watched(along_ring(2350, 350, 42)), claims).findings
  expect findings.count(each => each.verdict is :supported) == 6
}
