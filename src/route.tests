import ./fixtures { step, town }

fn is_accepted(steps: [Step]) -> Bool {
  period = Period { start: Moment.epoch(), end: Moment.epoch() }
  Route.checked(town(), period, steps.map(each => Move { step: each, period, blade: :down }))
    is not none
}

test "a route may turn at a junction, and turn around on a two-way road" {
  expect is_accepted([])
  expect is_accepted([step("main", 50, 2000), step("east", 0, 300), step("east", 300, 100)])
  expect is_accepted([step("west", 0, 30), step("frontage", 0, 900)])
}

test "a route may not jump, leave its road or go the wrong way" {
  expect not is_accepted([step("main", 0, 100), step("main", 101, 200)])
  expect not is_accepted([step("main", 0, 100), step("frontage", 100, 200)])
  expect not is_accepted([step("main", 0, 3000), step("island", 0, 200)])
  expect not is_accepted([step("main", 0, 3001)])
  expect not is_accepted([step("frontage", 900, 0)])
  expect not is_accepted([Step { ..step("frontage", 900, 0), direction: :forward }])
}
