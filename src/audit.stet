// Gives each claim its verdict, and lists the work that nobody claimed.
part copies

import ./blind_spots
import ./claims { Claim }
import ./gaps { Gap, has_long_gap }
import ./network { Network, RoadId }
import ./pairing {
  Coverage, Pairing, can_support, counts_toward, coverage, is_as_claimed, is_plowed, meters_plowed,
  pair,
}
import ./passes { LaneMeter, Pass, find_all, is_plowed_by_move, times_in_passes, times_in_trails }
import ./period { Period }
import ./repeats { Identical }
import ./shortfall { Evidence, OtherPass, Reason }
import ./spans { Span, covers, length_of, times_covered }
import ./tolerances { Tolerances }
import ./trail { Trail, is_witnessed }

pub table Verdict | label: Str {
  supported       | "supported"
  partial         | "partial"
  contradicted    | "contradicted"
  uncheckable     | "impossible to check"
}

// The three lengths are in meters, and add up to the claimed length.
pub data Finding {
  verdict: Verdict,
  supported: Int,
  contradicted: Int,
  unchecked: Int,
  passes: List<Size>,
  reasons: List<Reason>,
}

pub data Unclaimed { pass: Size, plowed: List<Span> }

// There's a finding for each claim, in the same order. A pass goes by its index in `passes`.
pub data Audit { passes: List<Pass>, findings: List<Finding>, unclaimed: List<Unclaimed> }

pub fn audit(
  network: Network,
  trails: Map<Text, Trail>,
  claims: [Claim],
  tolerances: Tolerances,
) -> Audit {
  proved require every _, fitted in trails { fitted.is_witnessed(tolerances.max_gap) }
  claim result.findings.size == claims.size

  // The passes hold each meter just as often as their truck's routes plow it, and at those times.
  claim every truck: Text, meter: LaneMeter {
    times_in_passes(result.passes, truck, meter) == times_in_trails(trails, truck, meter)
  }

  claim every pass in result.passes { pass.is_from(trails) and pass.has_no_meter_twice() }

  // One observed pass supports at most one claim.
  claim every at, finding in result.findings {
    every other_at, other in result.findings {
      every pass in finding.passes { at == other_at or not other.passes.has(pass) }
    }
  }

  // Only a pass that is as claimed supports a claim.
  claim every at, finding in result.findings {
    every pass in finding.passes {
      pass < result.passes.size and is_as_claimed(result.passes[pass], claims[at], tolerances.slack)
    }
  }

  // The supported length is just what those passes plowed of the claimed stretch, so nothing is
  // supported without a pass.
  claim every at, finding in result.findings {
    finding.supported == meters_plowed(claims[at].span, result.passes, finding.passes)
  }

  // Nobody is paid for a meter that their truck wasn't seen to plow.
  claim every at, finding in result.findings {
    every offset: Int {
      if is_plowed(result.passes, finding.passes, offset) {
        was_seen_plowed(claims[at], offset, trails, tolerances.max_gap)
      }
    }
  }

  // Supported length never exceeds claimed length.
  claim every at, finding in result.findings { adds_up(finding, claims[at]) }

  // The verdict says what the lengths do.
  claim every finding in result.findings { is_fair(finding, tolerances) }

  // A long gap in positions is never treated as proof that work was skipped.
  claim every at, finding in result.findings {
    if is_unwatched(claims[at], trails, tolerances) { accuses_nobody(finding) }
  }

  // A pass is listed as unclaimed at most once, with just those of its meters that no claim gets.
  claim every at in 1..result.unclaimed.size {
    result.unclaimed[at - 1].pass < result.unclaimed[at].pass
  }

  claim every work in result.unclaimed {
    work.pass < result.passes.size and every meter: Int {
      times_covered(work.plowed, meter) == Int(result.is_spare(claims, work.pass, meter))
    }
  }

  // If it isn't listed, those meters are no more than noise, and no more than half of its road.
  claim every at, pass in result.passes {
    result.unclaimed.any(work => work.pass == at) or every stretch: Span {
      is_scrap(result.spare_length(claims, at, stretch), network, pass, tolerances)
    }
  }

  passes = find_all(trails)
  left_out = needless_copies(network, trails, claims, passes, tolerances)
  ledger = Ledger(network, trails, claims, passes, left_out, tolerances)
  excused = ledger.excused()
  findings = List.filled_by(claims.size, row => ledger.judge(row, excused))
  prove every at, finding in findings { finding.passes == ledger.pairing.passes_of[at] }
  spec spare = ledger.spare
  done = Audit { findings, unclaimed: ledger.unclaimed(), passes }
  proof spare_fits_length(done, claims, spare)
  done
}

// Relates the meters that `audit` promises to list to the lengths that `unclaimed` goes by.
proof fn spare_fits_length(done: Audit, claims: [Claim], spare: [List<Span>]) {
  require every pass, plowed in spare {
    every meter: Int {
      times_covered(plowed, meter) == Int(done.is_spare(claims, pass, meter))
    }
  }

  claim every pass, plowed in spare {
    every stretch: Span {
      done.spare_length(claims, pass, stretch) <= length_of(plowed)
    }
  } by {
    spans.length_bounds_meters(plowed, stretch.low, stretch.high)
    count_same(
      range_list(stretch.low, stretch.high),
      meter => done.is_spare(claims, pass, meter),
      meter => covers(plowed, meter),
    )
  }
}

spec fn Audit.spare_length(self, claims: [Claim], pass: Int, stretch: Span) -> Int {
  range_list(stretch.low, stretch.high).count(meter => @is_spare(claims, pass, meter))
}

// The pass plowed this meter, and no claim gets it from that pass.
spec fn Audit.is_spare(self, claims: [Claim], pass: Int, meter: Int) -> Bool {
  found = @passes.get(pass) else return false
  covers(found.plowed, meter) and not any at, finding in @findings {
    claims.get(at) is some(billed) and counts_toward(billed, @passes, finding.passes, pass, meter)
  }
}

spec fn is_scrap(length: Int, network: Network, pass: Pass, tolerances: Tolerances) -> Bool {
  road = network.roads.get(Int(pass.road)) else return false
  length <= 10 * tolerances.gps_error and 2 * length <= road.length
}

// The claimed truck's route goes over this meter of the claimed road, the claimed way, between two
// blade-down positions that have no long gap between them.
spec fn was_seen_plowed(
  billed: Claim,
  offset: Int,
  trails: Map<Text, Trail>,
  max_gap: Duration,
) -> Bool {
  :mapped(site) = billed.place else return false
  trail = trails.get(billed.truck) else return false
  any route in trail.routes {
    any move in route.moves {
      direction = site.direction else move.step.direction
      is_plowed_by_move(LaneMeter { road: site.road, direction, offset }, move)
        and is_witnessed(move, trail.positions, max_gap)
    }
  }
}

pub spec fn adds_up(finding: Finding, billed: Claim) -> Bool {
  claimed = billed.span.high - billed.span.low
  0 <= finding.supported <= claimed
    and finding.contradicted >= 0
    and finding.unchecked >= 0
    and finding.supported + finding.contradicted + finding.unchecked == claimed
}

// README.md's table of verdicts. Whether more than noise may be hidden is left to the evidence.
spec fn is_fair(finding: Finding, tolerances: Tolerances) -> Bool {
  rest = finding.contradicted + finding.unchecked
  is_enough = 100 * finding.supported >= tolerances.enough * (finding.supported + rest)
  match finding.verdict {
    :supported => finding.supported > 0 and is_enough and finding.contradicted == 0
    :partial => finding.supported > 0 and not (is_enough and rest <= 10 * tolerances.gps_error)
    :contradicted => finding.supported == 0 and finding.contradicted > 0
    :uncheckable => finding.supported == 0 and finding.contradicted == 0
  }
}

pub spec fn accuses_nobody(finding: Finding) -> Bool {
  finding.contradicted == 0 and finding.verdict is not :contradicted
}

pub spec fn is_unwatched(billed: Claim, trails: Map<Text, Trail>, tolerances: Tolerances) -> Bool {
  trail = trails.get(billed.truck) else return true
  has_long_gap(trail.positions, billed.period.widened(tolerances.slack), tolerances.max_gap)
}

// Some rows and passes once they're paired, with the map and the trails to judge them by. `spare`
// is what each pass plowed for no row.
data Ledger {
  network: read Network,
  trails: read Map<Text, Trail>,
  claims: [Claim],
  passes: [Pass],
  passes_on: Map<(Text, RoadId), List<Size>>,  // by truck and road
  spare: List<List<Span>>,
  pairing: Pairing,
  tolerances: Tolerances,
}

// The rows that are `left_out` get no pass.
fn Ledger.new(
  network: Network,
  trails: Map<Text, Trail>,
  claims: [Claim],
  passes: [Pass],
  left_out: Set<Size>,
  tolerances: Tolerances,
) -> Ledger {
  from network, trails, claims, passes

  pairing = pair(claims, passes, tolerances, left_out)
  var passes_on = Map<(Text, RoadId), List<Size>>()
  for at, pass in passes {
    passes_on.get_or_insert((pass.truck, pass.road), []).push(at)
  }

  Ledger {
    network,
    trails,
    claims,
    passes,
    passes_on,
    spare: pairing.spare(claims, passes),
    pairing,
    tolerances,
  }
}

fn Ledger.judge(self, row: Size, excused: [List<Span>]) -> Finding {
  claim result.passes
    == if @claims[row].place is :mapped(_) and @trails.has(@claims[row].truck) {
      @pairing.passes_of[row]
    } else {
      []
    }

  claim result.supported == meters_plowed(@claims[row].span, @passes, result.passes)
  claim adds_up(result, @claims[row])
  claim is_fair(result, @tolerances)
  claim if is_unwatched(@claims[row], @trails, @tolerances) { accuses_nobody(result) }

  (billed, held) = (@claims[row], @pairing.passes_of[row])
  if billed.place is :unmapped(why) { return uncheckable(billed, :unmapped(why)) }
  evidence = @evidence(row) else return uncheckable(billed, :gap(Gap { after: none, before: none }))

  // At first only spare plowing is in doubt. A claim that isn't contradicted even so needs no
  // excuse, and has reasons of its own to give.
  others = @other_passes(row, in_doubt: @spare)
  finding = weigh(evidence, others, billed, @passes, held)
  if finding.contradicted == 0 or others.is_empty() { return finding }
  weigh(evidence, @other_passes(row, in_doubt: excused), billed, @passes, held)
}

// There's none if the row isn't on the map, or its truck has no positions.
fn Ledger.evidence(self, row: Size) -> Evidence? {
  :mapped(site) = @claims[row].place else return none
  trail = try @trails.get(@claims[row].truck)
  Evidence {
    trail,
    road: @network.roads[site.road],
    site,
    window: @window(row),
    tolerances: @tolerances,
  }
}

fn uncheckable(billed: Claim, reason: Reason) -> Finding {
  Finding {
    verdict: :uncheckable,
    supported: 0,
    contradicted: 0,
    unchecked: billed.span.length(),
    passes: [],
    reasons: [reason],
  }
}

fn weigh(
  evidence: Evidence,
  others: [OtherPass],
  billed: Claim,
  passes: [Pass],
  held: [Size],
) -> Finding {
  claim result.passes == held
  claim result.supported == meters_plowed(billed.span, passes, held)
  claim adds_up(result, billed)
  claim is_fair(result, evidence.tolerances)
  claim if has_long_gap(evidence.trail.positions, evidence.window, evidence.tolerances.max_gap) {
    accuses_nobody(result)
  }

  claimed = billed.span.length()
  Coverage { supported, missing } = coverage(billed, passes, held)
  shortfall = evidence.explain(missing, others)
  on_map = min(billed.span.high, evidence.road.length) - billed.span.low
  is_all_undone = supported == 0 and shortfall.undone == on_map
  falls_short = is_all_undone or shortfall.undone > evidence.tolerances.length_error()

  var contradicted = 0, reasons = copy shortfall.doubts
  if falls_short {
    if blindness(evidence, billed.span) is some(reason) {
      reasons = shortfall.faults.filter(fault => fault is not :elsewhere) + reasons
      reasons.push_unique(reason)
    } else {
      contradicted = shortfall.undone
      reasons = shortfall.faults + reasons
    }
  }

  if reasons.is_empty() and supported < claimed { reasons.push(:too_short) }

  is_enough = not falls_short and supported * 100 >= claimed * evidence.tolerances.enough
  Finding {
    verdict: verdict(is_enough, supported > 0, contradicted > 0),
    supported,
    contradicted,
    unchecked: claimed - supported - contradicted,
    passes: held,
    reasons,
  }
}

table verdict(is_enough: Bool, is_any_supported: Bool, is_any_contradicted: Bool) -> Verdict {
  true | true  | false => :supported
  _    | true  | _     => :partial
  _    | false | true  => :contradicted
  _    | false | false => :uncheckable
}

// Returns why the positions can't show that any of the claim was skipped, if they can't.
fn blindness(evidence: Evidence, span: Span) -> Reason? {
  (trail, window, tolerances) = (evidence.trail, evidence.window, evidence.tolerances)
  if gaps.first_gap(trail.positions, window, tolerances.max_gap) is some(gap) { return :gap(gap) }
  :lost(try blind_spots.lost_near(trail, evidence.road, span, window, tolerances))
}

// The time in which work would count for a claim. Its own passes may run past its times, and a gap
// that cuts one of them short mustn't count against it either.
fn Ledger.window(self, row: Size) -> Period {
  claim result.start <= @claims[row].period.start - @tolerances.slack
  claim result.end >= @claims[row].period.end + @tolerances.slack

  var period = @claims[row].period
  for pass in @pairing.passes_of[row] {
    period.start = min(period.start, @passes[pass].period.start)
    period.end = max(period.end, @passes[pass].period.end)
  }

  period.widened(@tolerances.slack)
}

// The passes that are as claimed, but aren't the claim's own.
fn Ledger.suited(self, row: Size) -> List<Size> {
  (billed, held) = (@claims[row], @pairing.passes_of[row])
  :mapped(site) = billed.place else return []
  on_road = @passes_on.get((billed.truck, site.road)) else return []
  on_road.filter(pass => can_support(@passes[pass], billed, @tolerances) and not held.has(pass))
}

// `in_doubt` has some stretches for each of the passes.
fn Ledger.other_passes(self, row: Size, in_doubt: [List<Span>]) -> List<OtherPass> {
  @suited(row).map(pass => OtherPass {
    holder: @pairing.claim_of[pass].map(holder => @claims[holder].id),
    plowed: @passes[pass].plowed,
    in_doubt: in_doubt[pass],
  })
}

// For each pass, the stretches that may really be another row's, and so don't show that the other
// row bills them twice. They are those that are spare, and those that the pass's claim may have
// plowed unseen, or in a pass that is itself excused there.
fn Ledger.excused(self) -> List<List<Span>> {
  passes_of = @pairing.passes_of
  others_of = List.filled_by(@claims.size, at => @suited(at))
  contested = Set.of(others_of.flat_map(others => others))
  holders = List
    .filled_by(@claims.size, at => at)
    .filter(at => passes_of[at].any(pass => contested.has(pass)))

  var excused = copy @spare
  for at in holders { _ = @excuse(edit excused, passes_of[at], @unseen(at)) }

  loop {
    var is_settled = true
    for at in holders {
      stretch = @claims[at].span
      stretches: List<Span> = if others_of[at].any(
        pass => @may_be_misheld(excused, pass, stretch)
      ) {
        [stretch]
      } else {
        (passes_of[at] + others_of[at]).flat_map(pass => excused[pass])
      }

      if @excuse(edit excused, passes_of[at], stretches) { is_settled = false }
    }

    if is_settled { return excused }
  }
}

// Excuses what these passes plowed of the stretches, and returns whether any of that is new.
fn Ledger.excuse(self, edit excused: [List<Span>], held: [Size], stretches: [Span]) -> Bool {
  var is_new = false
  for pass in held {
    added = spans.outside(spans.inside(@passes[pass].plowed, stretches), excused[pass])
    if not added.is_empty() { is_new = true }
    excused[pass] += added
  }

  is_new
}

// The pass touches the stretch, and went to a claim that may have plowed none of it.
fn Ledger.may_be_misheld(self, excused: [List<Span>], pass: Size, stretch: Span) -> Bool {
  plowed = @passes[pass].plowed
  @pairing.claim_of[pass] is not none
    and spans.total(excused[pass]) == spans.total(plowed)
    and plowed.any(span => span.overlaps(stretch))
}

// The parts of a claim's stretch that its truck may have plowed without that showing in any pass,
// as in a long gap or with its blade unreported.
fn Ledger.unseen(self, row: Size) -> List<Span> {
  evidence = @evidence(row) else panic("a row that has a pass is on the map, and has a trail")
  stretch = @claims[row].span
  if blindness(evidence, stretch) is not none { return [stretch] }
  spans.outside([stretch], evidence.undone([stretch]))
}

// Scraps that noise could account for are left out, unless they're most of a short road.
fn Ledger.unclaimed(self) -> List<Unclaimed> {
  claim every at in 1..result.size { result[at - 1].pass < result[at].pass }
  claim every work in result { work.pass < @spare.size and work.plowed == @spare[work.pass] }
  claim every at, plowed in @spare {
    result.any(work => work.pass == at)
      or (@passes.get(at) is some(pass)
        and is_scrap(length_of(plowed), @network, pass, @tolerances))
  }

  var found = List<Unclaimed>()
  for pass, plowed in @spare {
    length = spans.total(plowed)
    if length > @tolerances.length_error()
        or length > @network.roads[@passes[pass].road].length / 2 {
      found.push(Unclaimed { pass, plowed })
    }
  }

  found
}
