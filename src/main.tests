// These tests run the real main on a simulated machine, which has the files in example/.
import json
import server/scenarios { CommandResult, run_command, start_command, write_file }

const example_roads: Str = embed "../example/roads.geojson"
const example_positions: Str = embed "../example/positions.csv"

fn with_tool(scene: fn()) {
  scenarios.run(
    main,
    autostart: false,
    files: [("roads", example_roads), ("positions", example_positions)],
    scene,
  )
}

test "routes prints where each truck drove" with scenarios {
  with_tool(() => {
    result = run_command("routes roads positions")
    expect result.exit_code == 0
    document = json.parse(result.stdout)
    var driven = List<Text>()
    for feature in document.at("features").items() {
      stretch = feature.at("properties")

      // A truck that starts at a junction may be put a few meters up the side road.
      if (stretch.at("to_m").int() - stretch.at("from_m").int()).abs() < 20 { continue }
      driven.push(["truck", "road", "direction"].map(name => stretch.at(name).text()).join(" "))
    }

    driven.dedup()
    expect driven == [
      "T1 Main St forward",
      "T1 Main St backward",
      "T1 East Ave forward",
      "T1 North Rd backward",
      "T1 West Ave backward",
      "T2 Frontage Rd forward",
      "T2 East Ave forward",
    ]
  })
}

test "input that can't be read gives exit code 2, and no output" with scenarios {
  with_tool(() => {
    expect run_command("routes x positions")
      == CommandResult { exit_code: 2, stderr: "plowcheck: x: no such file or folder\n" }
    write_file("bad", "truck,time,lat,lon,blade\nT1,2027-01-05T03:00:00Z,45,-93,left\n")
    expect run_command("routes roads bad") == CommandResult {
      exit_code: 2,
      stderr: "plowcheck: bad: blade: must be down, up or empty, on line 2\n",
    }

    expect run_command("routes roads positions --max-gap 0s").exit_code == 2
    expect run_command("--help").stdout.contains("usage")
  })
}

test "a reader that goes away ends the tool with 141" with scenarios {
  with_tool(() => {
    process = start_command("routes roads positions")
    process.close_output()
    expect process.wait_for_exit(1m) == 141
  })
}
