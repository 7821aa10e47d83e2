import ./fixtures { along_ring, around_ring, at_second, drive, town, trails_of }
import ./positions { Position }

fn found(positions: [Position]) -> List<Text> {
  find_all(trails_of(positions)).map(pass => {
    plowed = pass.plowed.map(span => "{span.low}-{span.high}").join(" ")
    "{town().roads[pass.road].id} {pass.direction.name} {plowed}"
  })
}

test "each road and each direction is a pass of its own" {
  expect found(drive(:down, [(2300, 0), (2600, 0), (2900, 0), (2600, 0), (2200, 0), (2000, 200)]))
    == ["main forward 2300-2900", "main backward 2000-2900", "east forward 0-200"]
}

test "a pass carries on through a junction, and is timed" {
  positions = drive(:down, [(1500, 0), (1800, 0), (2100, 0)])
  expect found(positions) == ["main forward 1500-2100"]
  expect find_all(trails_of(positions))[0].period
    == Period { start: at_second(0), end: at_second(60) }
}

test "each lap of a ring is one pass, wherever the truck joined it" {
  laps = each(1, 3)
  expect found(around_ring(:down, laps)) == List.filled(laps, "ring forward 1200-2400 0-1200")
}

type Stride = Int where 60 <= it <= 400

test "wherever the positions fall on a ring, each pass but the last is one whole lap" (
  start: u16,
  stride: Stride,
  strides: u8,
  is_backward: Bool,
) {
  forward = along_ring(start, stride, strides % 50)
  positions = if is_backward {
    List.filled_by(forward.size, at => Position {
      ..forward[forward.size - 1 - at],
      time: forward[at].time,
    })
  } else {
    forward
  }

  lengths = find_all(trails_of(positions)).map(pass => spans.total(pass.plowed))
  expect lengths.first_items(max(lengths.size - 1, 0)).all(length => length == 2400)

  // The fit may move either end of the drive a little, where it's near a corner.
  expect (lengths.sum() - stride * (positions.size - 1)).abs() <= 100
}

test "only the way between two blade-down positions is plowed" {
  var positions = drive(:down, [(300, 0), (600, 0), (900, 0), (1200, 0), (1500, 0)])
  positions[2].blade = each(:up, :unsure)
  expect found(positions) == ["main forward 300-600 1200-1500"]
  expect found(drive(:up, [(300, 0), (600, 0)])).is_empty()
}

test "a long gap isn't plowed" {
  expect found(drive(:down, [(300, 0), (600, 0)]) + drive(:down, [(900, 0), (1200, 0)], start: 600))
    == ["main forward 300-600", "main forward 900-1200"]
}

test "a stop of over half an hour starts a new pass" {
  for (stop, count) in [(61, 1), (62, 2)] {
    expect found(drive(:down, [(300, 0)] + List.filled(stop, (600, 0)) + [(900, 0)])).size == count
  }
}
