// Gives each claim its verdict, and lists the work that nobody claimed. The claims here say what an
// audit guarantees, and each of its steps has a module of its own.
import ./claims { Claim }
import ./copies
import ./excuses
import ./ledger { Ledger }
import ./network { Network }
import ./pairing { counts_toward, is_as_claimed, is_plowed, meters_plowed }
import ./passes { LaneMeter, Pass, find_all, is_plowed_by_move, times_in_passes, times_in_trails }
import ./spans { Span, covers, length_of, times_covered }
import ./tolerances { Tolerances }
import ./trail { Trail, is_witnessed }
import ./unclaimed { Unclaimed, is_scrap }
import ./verdicts { Finding, accuses_nobody, adds_up, is_fair, is_unwatched }

// There's a finding for each claim, in the same order. A pass goes by its index in `passes`.
pub data Audit { passes: List<Pass>, findings: List<Finding>, unclaimed: List<Unclaimed> }

pub fn audit(
  network: Network,
  trails: Map<Text, Trail>,
  claims: [Claim],
  tolerances: Tolerances,
) -> Audit {
  proved require every _, fitted in trails { fitted.is_witnessed(tolerances.max_gap) }
  claim result.findings.size == claims.size

  // The passes hold each meter just as often as their truck's routes plow it, and at those times.
  claim every truck: Text, meter: LaneMeter {
    times_in_passes(result.passes, truck, meter) == times_in_trails(trails, truck, meter)
  }

  claim every pass in result.passes { pass.is_from(trails) and pass.has_no_meter_twice() }

  // One observed pass supports at most one claim.
  claim every at, finding in result.findings {
    every other_at, other in result.findings {
      every pass in finding.passes { at == other_at or not other.passes.has(pass) }
    }
  }

  // Only a pass that is as claimed supports a claim.
  claim every at, finding in result.findings {
    every pass in finding.passes {
      pass < result.passes.size and is_as_claimed(result.passes[pass], claims[at], tolerances.slack)
    }
  }

  // The supported length is just what those passes plowed of the claimed stretch, so nothing is
  // supported without a pass.
  claim every at, finding in result.findings {
    finding.supported == meters_plowed(claims[at].span, result.passes, finding.passes)
  }

  // Nobody is paid for a meter that their truck wasn't seen to plow.
  claim every at, finding in result.findings {
    every offset: Int {
      if is_plowed(result.passes, finding.passes, offset) {
        was_seen_plowed(claims[at], offset, trails, tolerances.max_gap)
      }
    }
  }

  // Supported length never exceeds claimed length.
  claim every at, finding in result.findings { adds_up(finding, claims[at]) }

  // The verdict says what the lengths do.
  claim every finding in result.findings { is_fair(finding, tolerances) }

  // A long gap in positions is never treated as proof that work was skipped.
  claim every at, finding in result.findings {
    if is_unwatched(claims[at], trails, tolerances) { accuses_nobody(finding) }
  }

  // A pass is listed as unclaimed at most once, with just those of its meters that no claim gets.
  claim every at in 1..result.unclaimed.size {
    result.unclaimed[at - 1].pass < result.unclaimed[at].pass
  }

  claim every work in result.unclaimed {
    work.pass < result.passes.size and every meter: Int {
      times_covered(work.plowed, meter) == Int(result.is_spare(claims, work.pass, meter))
    }
  }

  // If it isn't listed, those meters are no more than noise, and no more than half of its road.
  claim every at, pass in result.passes {
    result.unclaimed.any(work => work.pass == at) or every stretch: Span {
      is_scrap(result.spare_length(claims, at, stretch), network, pass, tolerances)
    }
  }

  passes = find_all(trails)
  left_out = copies.needless(network, trails, claims, passes, tolerances)
  ledger = Ledger(network, trails, claims, passes, left_out, tolerances)
  excused = excuses.spread(ledger)
  findings = List.filled_by(claims.size, row => verdicts.judge(ledger, row, excused))
  prove every at, finding in findings { finding.passes == ledger.pairing.passes_of[at] }
  spec spare = ledger.spare
  done = Audit { findings, unclaimed: unclaimed.list(ledger), passes }
  proof spare_fits_length(done, claims, spare)
  done
}

// Relates the meters that `audit` promises to list to the lengths that `unclaimed.list` goes by.
proof fn spare_fits_length(done: Audit, claims: [Claim], spare: [List<Span>]) {
  require every pass, plowed in spare {
    every meter: Int {
      times_covered(plowed, meter) == Int(done.is_spare(claims, pass, meter))
    }
  }

  claim every pass, plowed in spare {
    every stretch: Span {
      done.spare_length(claims, pass, stretch) <= length_of(plowed)
    }
  } by {
    spans.length_bounds_meters(plowed, stretch.low, stretch.high)
    count_same(
      range_list(stretch.low, stretch.high),
      meter => done.is_spare(claims, pass, meter),
      meter => covers(plowed, meter),
    )
  }
}

spec fn Audit.spare_length(self, claims: [Claim], pass: Int, stretch: Span) -> Int {
  range_list(stretch.low, stretch.high).count(meter => @is_spare(claims, pass, meter))
}

// The pass plowed this meter, and no claim gets it from that pass.
spec fn Audit.is_spare(self, claims: [Claim], pass: Int, meter: Int) -> Bool {
  found = @passes.get(pass) else return false
  covers(found.plowed, meter) and not any at, finding in @findings {
    claims.get(at) is some(billed) and counts_toward(billed, @passes, finding.passes, pass, meter)
  }
}

// The claimed truck's route goes over this meter of the claimed road, the claimed way, between two
// blade-down positions that have no long gap between them.
spec fn was_seen_plowed(
  billed: Claim,
  offset: Int,
  trails: Map<Text, Trail>,
  max_gap: Duration,
) -> Bool {
  :mapped(site) = billed.place else return false
  trail = trails.get(billed.truck) else return false
  any route in trail.routes {
    any move in route.moves {
      direction = site.direction else move.step.direction
      is_plowed_by_move(LaneMeter { road: site.road, direction, offset }, move)
        and is_witnessed(move, trail.positions, max_gap)
    }
  }
}
