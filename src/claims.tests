import server/scenarios { CommandResult }
import ./audit { audited, watched }
import ./equator { Log, at_midnight, highway, road, times }
import ./fixtures { Sketch, along_ring, at_second, line, road_id, town }
import ./main { printed, rows_of, storm }
import ./network { Centerline }
import ./verdicts { Verdict }

const header = "claim,contractor,truck,start,end,road,direction,from_km,to_km\n"
const first_cells = "C1,Acme,T1,2027-01-05T03:00:00Z,2027-01-05T03:10:00Z,"

fn one_claim(cells: Str) -> Claim { parse("{header}{first_cells}{cells}", town())[0] }

fn refusal(rows: Str) -> Text {
  _ = parse("{header}{rows}", town()) catch e { return "{e}" }
  "accepted"
}

test "a claim is for the whole road, either way, unless it says otherwise" {
  short = parse("claim,contractor,truck,start,end,road\n{first_cells}main", town())[0]
  expect short == one_claim("main,,,")
  expect short.span == Span { low: 0, high: 3000 }
  expect short.place == :mapped(Site { road: road_id("main"), direction: none })
  expect one_claim("main,,2.5,0.25").span == Span { low: 250, high: 2500 }
}

test "a compass heading is turned into a direction along the road" {
  (road, heading, direction) = each(
    ("main", "Eastbound", Direction.forward),
    ("main", "west", Direction.backward),
    ("west", "north", Direction.forward),
    ("court", "north", Direction.backward),
    ("court", "south", Direction.forward),
    ("court", "backward", Direction.backward),
  )
  expect one_claim("{road},{heading},,").place == :mapped(Site { road: road_id(road), direction })
}

test "a claim that doesn't fit the map is kept, with the reason" {
  expect one_claim("elm,,,").place == :unmapped(:unknown_road)
  expect one_claim("main,north,,").place == :unmapped(:no_such_heading)
  expect one_claim("main,,0,3.101").place == :unmapped(:past_the_end)
  expect one_claim("main,,3,3.05").place == :unmapped(:past_the_end)
  expect one_claim("main,,0,3.1").place is :mapped(_)

  ring = Network([line("ring", [(0, 0), (300, 0), (300, 300), (0, 0)])])
  expect parse("{header}{first_cells}ring,east,,", ring)[0].place == :unmapped(:no_such_heading)
}

test "distances that descend are unclear only on a ring, and other reasons come first" {
  expect one_claim("ring,,2.4,0").place == :unmapped(:unclear_part)
  expect one_claim(each("ring,backward,2,1", "ring,,1,2", "main,forward,2,1")).place is :mapped(_)
  expect one_claim("ring,forward,2.6,1").place == :unmapped(:past_the_end)
  expect one_claim("ring,east,2,1").place == :unmapped(:no_such_heading)
}

test "a compass heading isn't read as the opposite of the way that its stretch runs" {
  // The first kilometer runs east, but the road ends far to the west of where it starts.
  hook = Network([line("hook", [(0, 0), (1000, 0), (1000, 400), (-2000, 400)])])
  expect parse("{header}{first_cells}hook,east,0,1", hook)[0].place == :unmapped(:unclear_heading)
  expect parse("{header}{first_cells}hook,east,2,3", hook)[0].place
    == :mapped(Site { road: RoadId(0), direction: :backward })
}

test "a ring has no compass heading, even if its ends are a millimeter apart" {
  var ring = line("ring", [(0, 0), (300, 0), (300, 300), (0, 0)])
  ring.vertices[3].lon += 0.00000001
  expect parse("{header}{first_cells}ring,east,,", Network([ring]))[0].place
    == :unmapped(:no_such_heading)
}

test "on any road, a stretch that is driven as its heading is read doesn't lead the opposite way" (
  sketch: Sketch,
  ends: (u8, u8),
  rounding: i8,
) {
  (heading, east, north) = each(("east", 1, 0), ("west", -1, 0), ("north", 0, 1), ("south", 0, -1))
  places = sketch.places()
  var drawn = line("road", places)
  drawn.vertices[places.size - 1].lon += F64(rounding) * 1e-10

  // The stretch is from one vertex to another.
  (a, b) = (Int(ends.0) % places.size, Int(ends.1) % places.size)
  (from_km, to_km) = (km_along(places[..=min(a, b)]), km_along(places[..=max(a, b)]))
  if from_km == to_km { return }
  billed = parse("{header}{first_cells}road,{heading},{from_km},{to_km}", Network([drawn]))[0]
  :mapped(Site { direction: some(direction), .. }) = billed.place else return

  expect places[0] != places[places.size - 1]
  (low, high) = (places[min(a, b)], places[max(a, b)])
  ahead = direction.sign * ((high.0 - low.0) * east + (high.1 - low.1) * north)
  across = ((high.0 - low.0) * north + (high.1 - low.1) * east).abs()
  expect ahead >= -across
}

test "a road has the same length and heading at any longitude" (shift: i8) {
  west_end = each(0.0, 93.0, 180.0) + F64(shift) / 10_000.0
  vertices = [west_end, west_end + 0.004].map(lon => geo.Location {
    lat: 52.0,
    lon: if lon > 180.0 { lon - 360.0 } else { lon },
  })

  map = Network([Centerline { id: "road", one_way: none, vertices }])
  billed = parse("{header}{first_cells}road,east,,", map)[0]
  expect billed.span.length() == 275
  expect billed.place == :mapped(Site { road: RoadId(0), direction: :forward })
}

fn km_along(places: [(Int, Int)]) -> F64 {
  F64(Network([line("road", places[..1] + places)]).roads[0].length) / 1000.0
}

test "a malformed row is refused" {
  expect refusal("{first_cells}main,,,\n{first_cells}north,,,")
    == "claim: is the id of an earlier claim, on line 3"
  expect refusal("{first_cells}main,up,,").contains("direction: must be")
  expect refusal("{first_cells}main,,1,").contains("must be given with to_km")
  expect refusal("{first_cells}main,,1,1").contains("must differ")
  expect refusal("{first_cells}main,,-1,1").contains("from_km")
  expect refusal("{first_cells}main,,0,1e300").contains("to_km")
  expect refusal("C1,Acme,T1,2027-01-05T03:00:00Z,2027-01-05T02:59:59Z,main,,,")
    == "end: is before the start, on line 2"
}

// What becomes of a sheet with no rows, that has these headings besides the required ones.
fn with_headings(headings: [Text]) -> Text {
  _ = parse("claim,contractor,truck,start,end,road,{headings.join(",")}", town()) catch e {
    return "{e}"
  }

  "accepted"
}

test "a heading is refused only if its first word is that of a missing column" {
  expect with_headings(["town", "total", "toño", "fromage", "dirt", "km from", ""]) == "accepted"
  expect with_headings(["from town", " From_KM ", "to_km", "To"]) == "accepted"
  expect with_headings(["town", " Dir. ", "from"])
    == "Dir.: looks like a misspelling of direction, on line 1"
  expect with_headings(["from_km", "to2"]) == "to2: looks like a misspelling of to_km, on line 1"
}

type Word = from | to | dir | direction | town | fromage | directions | km
type Ending = bare | underscored | spaced | bracketed | numbered
data Spelling { word: Word, ending: Ending, is_upper: Bool }

fn Spelling.heading(self) -> Text {
  heading = @word.name + match @ending {
    :bare => ""
    :underscored => "_km"
    :spaced => " km"
    :bracketed => "(km)"
    :numbered => "1"
  }

  if @is_upper { heading.upper_ascii() } else { heading }
}

test "however a column is misspelled after its first word, its default isn't used" (
  drawn: List<Spelling>,
) {
  spellings =
    drawn.first_items(5).group_by(each => (each.word, each.ending)).values().map(same => same[0])
  headings = spellings.map(each => each.heading())
  complaints = spellings.filter_map(each => {
    wanted = match each.word {
      :from => "from_km"
      :to => "to_km"
      :dir | :direction => "direction"
      else => return none
    }

    if headings.any(heading => heading.lower_ascii() == wanted) { return none }
    "{each.heading()}: looks like a misspelling of {wanted}, on line 1"
  })

  expect with_headings(headings) == (complaints.first() else "accepted")
}

test "a sheet that misspells from_km and to_km is refused" with scenarios {
  var log = Log((0, 0))
  log.drive([(3000, 0)])
  claims: List<Text> = [
    "claim,contractor,truck,road,direction,from km,to km,start,end",
    "a,Acme,T,M,east,0.000,3.000,{times(0, 300)}",
  ]
  files = storm(highway(), [log.finished()], []).replacing("claims", claims.join("\n"))
  expect files.audit("--csv") == CommandResult {
    exit_code: 2,
    stderr: "plowcheck: claims: from km: looks like a misspelling of from_km, on line 1\n",
  }
}

test "a row that runs on through a ring's start is impossible to check" with scenarios {
  ring = road("R", [(0, 0), (600, 0), (600, 600), (0, 600), (0, 0)])
  var log = Log((0, 600))
  log.drive([(0, 0), (400, 0)], interval: 10)
  claims: List<Text> = [
    "a,Acme,T,R,forward,1.800,0.400,{times(0, 100)}",
    "b,Acme,T,R,backward,1.800,0.400,{times(0, 100)}",
  ]
  files = storm([ring], [log.finished()], claims)
  expect rows_of(files.audit("--csv")) == [
    "a,Acme,T,R,forward,{times(0, 100)},0.400-1.800,impossible to check,1.400,0.000,0.000,1.400,"
      + ",,the stretch could mean either part of the ring",
    "b,Acme,T,R,backward,{times(0, 100)},0.400-1.800,contradicted,1.400,0.000,1.400,0.000,,,"
      + "the truck's route leaves out a claimed stretch",
    ",,T,R,forward,{times(0, 100)},0.000-0.400 1.800-2.400,unclaimed,,,,,1.000,"
      + "P1 at 2027-01-05T00:00:00Z,",
  ]
}

test "the report says why each claim that doesn't fit the map is impossible to check"
    with scenarios {
  roads = [
    road("M", [(0, 0), (3000, 0)]),
    road("Hook", [(0, 2000), (1000, 2000), (1000, 2400), (-2000, 2400)]),
  ]
  var log = Log((0, 0))
  log.drive([(3000, 0)], interval: 60)
  claims = at_midnight([
    "a,Acme,T,Elm,east,0.000,1.000", "b,Acme,T,M,east,0.000,3.101", "c,Acme,T,M,north,,",
    "d,Acme,T,Hook,east,0.000,1.000", "e,Acme,T,M,west,,",
  ])
  expect storm(roads, [log.finished()], claims).audit() == printed([
    "Claims (km)",
    "Claim  Truck  Road  Direction  Verdict              Claimed  Supported  Contradicted  Unchecked",
    "a      T      Elm   east       impossible to check    1.000      0.000         0.000      1.000",
    "b      T      M     east       impossible to check    3.101      0.000         0.000      3.101",
    "c      T      M     north      impossible to check    3.000      0.000         0.000      3.000",
    "d      T      Hook  east       impossible to check    1.000      0.000         0.000      1.000",
    "e      T      M     west       contradicted           3.000      0.000         3.000      0.000",
    "",
    "Where claims fall short",
    "Claim  Reason",
    "a      the road isn't on the map",
    "b      the stretch runs past the end of the road on the map",
    "c      the road doesn't run that way on the map",
    "d      the stretch runs against the road as a whole, so the heading could mean either way",
    "e      the truck plowed in the other direction",
    "",
    "Unclaimed work (km)",
    "Truck  Road  Direction  Start                 End                   Stretch      Plowed",
    "T      M     forward    2027-01-05T00:00:00Z  2027-01-05T00:05:00Z  0.000-3.000   3.000",
    "",
    "Totals (km)",
    "Contractor  Claimed  Supported  Contradicted  Unchecked",
    "Acme         11.101      0.000         3.000      8.101",
    "",
    "5 claims: 0 supported, 0 partial, 1 contradicted, 4 impossible to check. "
      + "1 pass has unclaimed work.",
  ])
}

// In units of 100 m.
type RingStart = Int where 0 <= it <= 23
type RingLength = Int where 2 <= it <= 23

test "no honest row for a drive forward around part of a ring is contradicted" (
  start: RingStart,
  length: RingLength,
) {
  end = if start + length > 24 { start + length - 24 } else { start + length }
  sheet = "claim,contractor,truck,road,direction,from_km,to_km,start,end\n"
    + "C1,Acme,T1,ring,{each("forward", "either", "")},{F64(start) / 10.0},{F64(end) / 10.0},"
    + "{at_second(0)},{at_second(30 * length)}"
  positions = watched(along_ring(100 * start, 100, length))
  finding = audited(positions, parse(sheet, town())).findings[0]
  expect finding.verdict == if start < end { Verdict.supported } else { Verdict.uncheckable }
}
