import server/scenarios
import ./audit { audit, audited, watched }
import ./equator { Log, road, times }
import ./fixtures { claim_on, drive, line, seconds }
import ./main { Files, rows_of, storm }
import ./network { Direction }
import ./positions { Position }
import ./verdicts { Verdict }

// T plows M's 6 km out and back, and clears two dead ends on the way out and one on the way back.
fn out_and_back(claims: [Text]) -> Files {
  roads = [road("M", [0, 1200, 3000, 3600, 6000].map(east => (east, 0)))]
    + [1200, 3000, 3600].map(east => road("S{east}", [(east, 0), (east, 300)]))
  var log = Log((0, 0))
  log.drive([(1200, 0), (1200, 300), (1200, 0), (3600, 0), (3600, 300), (3600, 0), (6000, 0)])
  log.drive([(3000, 0), (3000, 300), (3000, 0), (0, 0)])
  storm(roads, [log.finished()], claims)
}

test "a copied row takes no pay from the rows for a trip out and back" with scenarios {
  claims: List<Text> = [
    "out,Acme,T,M,either,,,{times(0, 720)}",
    "copy,Birch,T,M,either,,,{times(0, 720)}",
    "back,Acme,T,M,either,,,{times(720, 1380)}",
  ]
  expect rows_of(out_and_back(claims).settle("--csv")) == [
    "out,Acme,supported,100.00,600.00,600.00,0.00,0.00,",
    "copy,Birch,contradicted,100.00,600.00,0.00,0.00,600.00,"
      + "the pass at that time already supports out",
    "back,Acme,supported,100.00,600.00,600.00,0.00,0.00,",
  ]
}

test "a sheet that's sent twice is paid once" with scenarios {
  claims: List<Text> = [
    "out,Acme,T,M,either,,,{times(0, 720)}",
    "back,Acme,T,M,either,,,{times(720, 1380)}",
    "out2,Acme,T,M,either,,,{times(0, 720)}",
    "back2,Acme,T,M,either,,,{times(720, 1380)}",
  ]
  refused = "contradicted,100.00,600.00,0.00,0.00,600.00,the pass at that time already supports out"
  expect rows_of(out_and_back(claims).settle("--csv")) == [
    "out,Acme,supported,100.00,600.00,600.00,0.00,0.00,",
    "back,Acme,supported,100.00,600.00,600.00,0.00,0.00,",
    "out2,Acme,{refused}",
    "back2,Acme,{refused}; the pass at that time already supports back",
  ]
}

test "a lap's copy takes no pay from the row for the drive to the ring's start" with scenarios {
  corners = [(0, 0), (1000, 0), (1000, 1000), (0, 1000), (0, 0)]
  var log = Log((1000, 0))
  log.drive(corners[2..] + corners[1..], interval: 20)
  claims: List<Text> = [
    "a,Acme,T,M,forward,1,4,{times(0, 300)}",
    "b,Acme,T,M,forward,,,{times(300, 700)}",
    "copy,Birch,T,M,forward,,,{times(300, 700)}",
  ]
  files = storm([road("M", corners)], [log.finished()], claims)
  expect rows_of(files.settle("--csv")).map(row => row.cut_last(',').0) == [
    "a,Acme,supported,100.00,300.00,300.00,0.00,0.00",
    "b,Acme,supported,100.00,400.00,400.00,0.00,0.00",
    "copy,Birch,contradicted,100.00,400.00,0.00,0.00,400.00",
  ]
}

// A road of four blocks of 600 m, which is straight or a ring. Each stop has a dead end of 300 m.
type Stop = Int where 0 <= it <= 4

fn stop_at(stop: Int, is_ring: Bool) -> (Int, Int) {
  if is_ring { [(0, 0), (600, 0), (600, 600), (0, 600)][stop % 4] } else { (600 * stop, 0) }
}

fn tip_at(stop: Int, is_ring: Bool) -> (Int, Int) {
  (east, north) = stop_at(stop, is_ring)
  (east, if north > 0 { north + 300 } else { -300 })
}

// The truck plows on to `goal`, or else to the far end, and clears some dead ends on the way. Its
// row gives its own times, or those of the whole shift.
data Errand { goal: Stop?, cleared: [Bool; 5], is_either_way: Bool, is_shift_long: Bool }
type Errands = List<Errand> where 1 <= it.size <= 4
data Shift { is_ring: Bool, start: Stop, errands: Errands }

// The shift's positions, and an honest row for each errand.
fn Shift.worked(self) -> (List<Position>, List<Claim>) {
  var here = @start, places: List<(Int, Int)> = [stop_at(@start, @is_ring)], rows = List<Claim>()
  for errand in @errands {
    from = if @is_ring { here % 4 } else { here }
    goal = errand.goal else if @is_ring or from < 2 { 4 } else { 0 }
    direction: Direction = if goal > from { :forward } else { :backward }
    start = 30 * (places.size - 1)
    here = from
    while here != goal {
      if here != from and errand.cleared[here] {
        places += [tip_at(here, @is_ring), stop_at(here, @is_ring)]
      }

      (left, next) = (stop_at(here, @is_ring), stop_at(here + direction.sign, @is_ring))
      places += [((left.0 + next.0) / 2, (left.1 + next.1) / 2), next]
      here += direction.sign
    }

    if goal == from { continue }
    rows.push(
      claim_on(
        "main",
        600 * min(from, goal),
        600 * max(from, goal),
        if errand.is_shift_long {
          seconds(0, 1680)
        } else {
          seconds(start, 30 * (places.size - 1))
        },
        if errand.is_either_way { none } else { direction },
      )
    )
  }

  (watched(drive(:down, places)), rows)
}

// Each row's verdict and supported meters, and whether any plowing of the road is unclaimed.
fn Shift.judged(self, rows: [Claim]) -> (List<(Verdict, Int)>, Bool) {
  stops = List.filled_by(5, at => stop_at(at, @is_ring))
  dead_ends = [1, 2, 3].map(at => line("dead end", [stops[at], tip_at(at, @is_ring)]))
  map = Network([line("main", stops)] + dead_ends)
  by_truck = Map<Text, List<Position>>.of_pairs([("T1", @worked().0)])
  result = audit(map, trail.fit_all(map, by_truck, Tolerances {}), rows, Tolerances {})
  (
    result.findings.map(each => (each.verdict, each.supported)),
    result.unclaimed.any(work => Int(result.passes[work.pass].road) == 0),
  )
}

type Copied = List<u8> where 1 <= it.size <= 3

test "copies take nothing from rows that account for all the plowing" (
  shift: Shift,
  copied: Copied,
) {
  rows = shift.worked().1
  (alone, is_any_unclaimed) = shift.judged(rows)
  if rows.is_empty() or is_any_unclaimed or alone.any(each => each.0 is not :supported) { return }

  together = shift.judged(rows + copied.map(at => rows[Int(at) % rows.size])).0
  expect together[..rows.size] == alone
  expect together[rows.size..].all(each => each.1 == 0)
}

// The truck plows all of the straight road this many times, and clears a dead end on each trip.
fn back_and_forth(trips: Size) -> Shift {
  errands = List.filled_by(trips, at => Errand {
    goal: none,
    cleared: [false, at == 0, at == 1, at >= 2, false],
    is_either_way: true,
    is_shift_long: false,
  })

  Shift { is_ring: false, start: 0, errands }
}

test "if either of two rows could be the copy, it's the later" {
  early = claim_on("main", 0, 2400, seconds(0, 600), none)
  late = claim_on("main", 0, 2400, seconds(300, 900), none)
  rows = each([early, late, early, late], [early, late, late, early])
  expect back_and_forth(3).judged(rows).0.map(each => each.1) == [2400, 2400, 2400, 0]
}

test "identical rows for separate trips are each supported, among copies that aren't" {
  // Even with their slack, these times take in only the first trip.
  once = claim_on("main", 0, 2400, seconds(-240, -10), none)
  twice = claim_on("main", 0, 2400, seconds(660, 1200), none)
  second = claim_on("main", 0, 2400, seconds(300, 600), none)
  expect back_and_forth(4).judged([once, once, second, twice, twice, twice]).0.map(each => each.1)
    == [2400, 0, 2400, 2400, 2400, 0]
}

test "identical rows for separate trips are each supported, though they're too short to be listed" {
  positions = watched(drive(:down, [(300, 0), (390, 0), (390, 0), (300, 0)]))
  rows = List.filled(each(2..=4), claim_on("main", 300, 390, seconds(0, 90), none))
  expect audited(positions, rows).findings[..2].all(each => each.verdict is :supported)
}
