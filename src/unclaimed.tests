import server/scenarios
import ./main { example, example_claims }

test "with no claims, all the work is unclaimed" with scenarios {
  files = example().replacing("claims", example_claims.lines()[0])
  expect files.audit().stdout.ends_with("5 passes have unclaimed work.\n")
}
