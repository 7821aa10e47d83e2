import ./fixtures { drive, road_id, seconds, town, trails_of }
import ./positions { Position }

// Explains a forward claim on Main from 300 to 1500 that has no pass of its own.
fn explained(positions: [Position], other_passes: [OtherPass] = []) -> Shortfall {
  trails = trails_of(positions)
  map = town()
  Evidence {
    trail: trails["T1"],
    road: map.roads[road_id("main")],
    site: Site { road: road_id("main"), direction: :forward },
    window: seconds(0, 600),
    tolerances: Tolerances {},
  }.explain([Span { low: 300, high: 1500 }], other_passes)
}

fn eastward(north: Int) -> List<(Int, Int)> { List.filled_by(5, at => (300 + 300 * at, north)) }

test "what the truck did instead is named" {
  (positions, fault) = each(
    (drive(:up, eastward(0)), Reason.blade_up),
    (drive(:down, eastward(0).reversed()), Reason.other_direction),
    (drive(:down, eastward(30)), Reason.elsewhere),
  )
  expect explained(positions) == Shortfall { undone: 1200, faults: [fault], doubts: [] }
}

test "a silent blade sensor or a rival route leaves nothing undone" {
  expect explained(drive(:unsure, eastward(0)))
    == Shortfall { undone: 0, faults: [], doubts: [:blade_unsure] }
  expect explained(drive(:down, eastward(17)))
    == Shortfall { undone: 0, faults: [], doubts: [:rival_route] }
}

test "a stretch can't hide between two blade-up positions on its own road" {
  var positions = drive(:unsure, eastward(0))
  for edit position in positions[3..] { position.blade = :up }
  expect explained(positions)
    == Shortfall { undone: 300, faults: [:blade_up], doubts: [:blade_unsure] }
}

test "another claim's pass counts against this one only where that claim bills it" {
  other = OtherPass {
    holder: "C0",
    plowed: [Span { low: 300, high: 1500 }],
    in_doubt: [Span { low: 1200, high: 1500 }],
  }

  expect explained(drive(:down, eastward(0)), [other]) == Shortfall {
    undone: 900,
    faults: [:already_billed(:id("C0"))],
    doubts: [:shared_pass(:id("C0"))],
  }
}
