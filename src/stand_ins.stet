// Finds the unclaimed pass that a contradicted claim may have billed with the wrong times.
import ./audit { Audit }
import ./claims { Claim }
import ./network { RoadId }
import ./pairing { coverage, is_as_claimed, meters_plowed }
import ./passes { Pass }
import ./tolerances { Tolerances }

const max_time_apart = 2h

// README.md's conditions, apart from that the pass is still free.
spec fn may_stand_in(audit: Audit, at: Size, billed: Claim, tolerances: Tolerances) -> Bool {
  pass = audit.passes.get(at) else return false
  audit.unclaimed.any(work => work.pass == at)
    and is_as_claimed(pass, billed, 2h)
    and 100 * meters_plowed(billed.span, audit.passes, [at])
      >= tolerances.enough * billed.span.length()
}

spec fn is_free(pass: Size, audit: Audit, chosen: [Size?]) -> Bool {
  not chosen.has(pass) and every finding in audit.findings { not finding.passes.has(pass) }
}

// Returns the pass that stands in for each claim, if one does, by its index in `audit.passes`.
pub fn choose(claims: [Claim], audit: Audit, tolerances: Tolerances) -> List<Size?> {
  claim result.size == claims.size
  claim every at, choice in result {
    if choice is some(pass) {
      audit.findings[at].verdict is :contradicted
        and may_stand_in(audit, pass, claims[at], tolerances)
    }
  }

  // A pass that stands in for a claim supports none, and stands in for no other.
  claim every at, choice in result {
    if choice is some(pass) { is_free(pass, audit, result[..at]) }
  }

  listed = unclaimed_by_truck_and_road(audit)
  var taken = Set.of(audit.findings.flat_map(finding => finding.passes))
  var chosen = List<Size?>()
  for at, billed in claims {
    invariant every finding in audit.findings {
      every pass in finding.passes { taken.has(pass) }
    }

    invariant every turn, made in chosen {
      if made is some(pass) { taken.has(pass) and is_free(pass, audit, chosen[..turn]) }
    }

    var choice: Size? = none
    if audit.findings[at].verdict is :contradicted
        and billed.place is :mapped(site)
        and listed.get((billed.truck, site.road)) is some(on_road) {
      choice =
        nearest(on_road.filter(pass => not taken.has(pass)), audit.passes, billed, tolerances)
    }

    if choice is some(pass) { taken.add(pass) }
    chosen.push(choice)
  }

  chosen
}

fn unclaimed_by_truck_and_road(audit: Audit) -> Map<(Text, RoadId), List<Size>> {
  claim every _, passes in result {
    every pass in passes { audit.unclaimed.any(work => work.pass == pass) }
  }

  var listed = Map<(Text, RoadId), List<Size>>()
  for work in audit.unclaimed {
    pass = audit.passes[work.pass]
    listed.get_or_insert((pass.truck, pass.road), []).push(work.pass)
  }

  listed
}

// Of the free passes that fit the claim, the nearest in time, and the earlier on a tie.
fn nearest(free: [Size], passes: [Pass], billed: Claim, tolerances: Tolerances) -> Size? {
  fitting = free.filter(at => fits(passes, at, billed, tolerances))
  fitting.min_by(at => (passes[at].period.time_apart(billed.period), passes[at].period.start))
}

fn fits(passes: [Pass], at: Size, billed: Claim, tolerances: Tolerances) -> Bool {
  claim result
    == (is_as_claimed(passes[at], billed, 2h)
      and 100 * meters_plowed(billed.span, passes, [at])
        >= tolerances.enough * billed.span.length())

  pass = passes[at]
  pass.period.time_apart(billed.period) <= max_time_apart
    and pass.truck == billed.truck
    and billed.place is :mapped(site)
    and site.includes(pass.road, pass.direction)
    and coverage(billed, passes, [at]).supported * 100 >= billed.span.length() * tolerances.enough
}
