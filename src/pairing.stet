// Decides which claim each observed pass supports.
//
// A claim may have several passes, since a detour or a gap breaks one trip along a road into
// pieces. So pairing goes in rounds. Each gives a claim at most one more pass, and chooses the
// pairs that add the most supported length in all. That may share out one trip's pieces among rows
// that bill the same stretch, and twins.stet puts those back together.
part twins

import ./assignment { Offer }
import ./claims { Claim }
import ./network { RoadId }
import ./passes { Pass }
import ./period { Period }
import ./repeats { Identical }
import ./spans { Span, covers, length_of, times_covered }
import ./tolerances { Tolerances }
import ./trips

// Claims and passes go by their indexes in the lists that were paired.
pub type Pairing { pub readonly passes_of: List<List<Size>>, pub readonly claim_of: List<Size?> }
  // A claim only holds passes that belong to it, so no two claims hold the same one.
  claim every holder, held in @passes_of {
    every pass in held { pass < @claim_of.size and @claim_of[pass] == holder }
  }

fn Pairing.give(edit self, pass: Size, holder: Size) {
  require @claim_of[pass] is none

  @claim_of[pass] = holder
  @passes_of[holder].push(pass)
}

fn Pairing.take_back(edit self, pass: Size, holder: Size) {
  require @claim_of[pass] == holder

  @claim_of[pass] = none
  @passes_of[holder].retain(each => each != pass)
}

// The pass was made by the claimed truck, on the claimed road, in the claimed direction and within
// `slack` of the claimed times.
pub spec fn is_as_claimed(pass: Pass, billed: Claim, slack: Duration) -> Bool {
  :mapped(site) = billed.place else return false
  pass.truck == billed.truck
    and pass.road == site.road
    and (site.direction is none or site.direction == pass.direction)
    and pass.period.start <= billed.period.end + slack
    and pass.period.end >= billed.period.start - slack
}

pub fn can_support(pass: Pass, billed: Claim, tolerances: Tolerances) -> Bool {
  claim result == is_as_claimed(pass, billed, tolerances.slack)

  pass.period.overlaps(billed.period.widened(tolerances.slack))
    and billed.place is :mapped(site)
    and site.includes(pass.road, pass.direction)
    and pass.truck == billed.truck
}

pub spec fn is_plowed(passes: [Pass], held: [Size], meter: Int) -> Bool {
  any at in held { passes.get(at) is some(pass) and covers(pass.plowed, meter) }
}

// How many meters of a stretch at least one of these passes plowed.
pub spec fn meters_plowed(stretch: Span, passes: [Pass], held: [Size]) -> Int {
  range_list(stretch.low, stretch.high).count(meter => is_plowed(passes, held, meter))
}

// The parts of a claim's stretch that none of these passes plowed.
pub fn unsupported(billed: Claim, passes: [Pass], held: [Size]) -> List<Span> {
  claim every meter: Int {
    covers(result, meter)
      == (billed.span.low <= meter < billed.span.high and not is_plowed(passes, held, meter))
  }

  claim length_of(result) == billed.span.length() - meters_plowed(billed.span, passes, held)

  plowed = held.flat_map(pass => passes[pass].plowed)
  missing = spans.outside([billed.span], plowed)
  proof spans.length_counts_meters(missing, billed.span.low, billed.span.high)
  prove every meter in billed.span.low..billed.span.high {
    times_covered(missing, meter) == 1 - Int(is_plowed(passes, held, meter))
  }

  missing
}

// A claim's stretch, divided into the meters that some passes support and the parts that they miss.
pub data Coverage { supported: Int, missing: List<Span> }

pub fn coverage(billed: Claim, passes: [Pass], held: [Size]) -> Coverage {
  claim result.supported == meters_plowed(billed.span, passes, held)
  claim result.supported + length_of(result.missing) == billed.span.length()

  missing = unsupported(billed, passes, held)
  Coverage { supported: billed.span.length() - spans.total(missing), missing }
}

pub spec fn Pairing.is_fitting(self, claims: [Claim], passes: [Pass], slack: Duration) -> Bool {
  @passes_of.size == claims.size and every holder, held in @passes_of {
    every pass in held {
      pass < passes.size and is_as_claimed(passes[pass], claims[holder], slack)
    }
  }
}

// The claims and passes of one truck on one road. Only these compete with each other.
pub data Group { claims: List<Size> = [], passes: List<Size> = [] }

pub fn groups(claims: [Claim], passes: [Pass]) -> List<Group> {
  var found = Map<(Text, RoadId), Group>()
  for at, billed in claims {
    if billed.place is :mapped(site) {
      found.get_or_insert((billed.truck, site.road), Group {}).claims.push(at)
    }
  }

  for at, pass in passes {
    found.get_or_insert((pass.truck, pass.road), Group {}).passes.push(at)
  }

  found.values()
}

// The claims that are `left_out` get no pass, and the rest are paired as if those weren't there.
pub fn pair(
  claims: [Claim],
  passes: [Pass],
  tolerances: Tolerances,
  left_out: Set<Size> = Set(),
) -> Pairing {
  claim result.is_fitting(claims, passes, tolerances.slack)

  var pairing = Pairing {
    passes_of: List.filled(claims.size, List<Size>()),
    claim_of: List.filled(passes.size, none),
  }

  for whole in groups(claims, passes) {
    invariant pairing.is_fitting(claims, passes, tolerances.slack)

    group = Group { ..whole, claims: whole.claims.filter(at => not left_out.has(at)) }
    pairing.fill(group, claims, passes, tolerances)
    pairing.keep_trips_together(group, claims, passes, tolerances)
  }

  pairing
}

// Gives out the group's free passes, until none of them would add more than noise to a claim.
fn Pairing.fill(edit self, group: Group, claims: [Claim], passes: [Pass], tolerances: Tolerances) {
  proved require @is_fitting(claims, passes, tolerances.slack)
  claim @is_fitting(claims, passes, tolerances.slack)

  loop {
    invariant @is_fitting(claims, passes, tolerances.slack)

    chosen = assignment.choose(@offers(group, claims, passes, tolerances))
    if chosen.is_empty() { break }
    for offer in chosen { @give(offer.work, offer.holder) }
  }
}

// Noise at a junction can put a truck a little way down a road that it never drove.
fn noise_in(stretch: Span, tolerances: Tolerances) -> Int {
  min(tolerances.length_error(), stretch.length() / 2)
}

// How many of the wanted meters the pass plowed.
fn gain_from(pass: Pass, wanted: [Span]) -> Int { spans.total(spans.inside(wanted, pass.plowed)) }

// How far the middle of a drive is outside the claim's times.
fn mistiming(driven: Period, billed: Claim) -> Duration {
  middle = driven.moment_at(1, 2)
  max(max(billed.period.start - middle, middle - billed.period.end), 0s)
}

// Offers each free pass to each claim that it would add more than noise to.
fn Pairing.offers(
  self,
  group: Group,
  claims: [Claim],
  passes: [Pass],
  tolerances: Tolerances,
) -> List<Offer> {
  claim every offer in result {
    offer.work < passes.size
      and offer.holder < claims.size
      and is_as_claimed(passes[offer.work], claims[offer.holder], tolerances.slack)
  }

  free = group.passes.filter(pass => @claim_of[pass] is none)
  var offers = List<Offer>()
  for holder in group.claims {
    billed = claims[holder]
    wanted = unsupported(billed, passes, @passes_of[holder])
    noise = noise_in(billed.span, tolerances)
    for pass in free {
      if not can_support(passes[pass], billed, tolerances) { continue }
      gain = gain_from(passes[pass], wanted)
      mistimed = mistiming(passes[pass].period, billed)
      if gain > noise { offers.push(Offer { holder, work: pass, gain, mistimed }) }
    }
  }

  offers
}

// This meter of the pass is one that the claim gets from it. Where a claim's passes overlap, the
// first of them gives it the meter.
pub spec fn counts_toward(
  billed: Claim,
  passes: [Pass],
  held: [Size],
  pass: Int,
  meter: Int,
) -> Bool {
  billed.span.low <= meter < billed.span.high
    and any turn, each in held { each == pass and not is_plowed(passes, held[..turn], meter) }
}

pub spec fn is_counted(
  claims: [Claim],
  passes: [Pass],
  passes_of: [List<Size>],
  pass: Int,
  meter: Int,
) -> Bool {
  any holder, held in passes_of {
    claims.get(holder) is some(billed) and counts_toward(billed, passes, held, pass, meter)
  }
}

// For each pass, the stretches that it plowed and that count toward no claim.
pub fn Pairing.spare(self, claims: [Claim], passes: [Pass]) -> List<List<Span>> {
  claim result.size == passes.size
  claim every pass in 0..passes.size {
    every meter: Int {
      times_covered(result[pass], meter)
        == if is_counted(claims, passes, @passes_of, pass, meter) {
          0
        } else {
          times_covered(passes[pass].plowed, meter)
        }
    }
  }

  var spare = passes.map(pass => pass.plowed)
  for holder, held in @passes_of {
    invariant every pass in 0..passes.size {
      every meter: Int {
        times_covered(spare[pass], meter)
          == if is_counted(claims, passes, @passes_of[..holder], pass, meter) {
            0
          } else {
            times_covered(passes[pass].plowed, meter)
          }
      }
    }

    spec before = spare
    billed = claims[holder]
    for at, pass in held {
      invariant every each in 0..passes.size {
        every meter: Int {
          times_covered(spare[each], meter)
            == if counts_toward(billed, passes, held[..at], each, meter) {
              0
            } else {
              times_covered(before[each], meter)
            }
        }
      }

      spare[pass] = spans.outside(spare[pass], unsupported(billed, passes, held[..at]))
    }
  }

  spare
}
