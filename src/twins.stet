// Keeps a broken trip together. Twins are rows for the same truck, road, direction and stretch, and
// are always listed in the order of the sheet.
part of pairing

// Mends what the rounds gave to the group's twins.
fn Pairing.keep_trips_together(
  edit self,
  group: Group,
  claims: [Claim],
  passes: [Pass],
  tolerances: Tolerances,
) {
  proved require @is_fitting(claims, passes, tolerances.slack)
  claim @is_fitting(claims, passes, tolerances.slack)

  all_twins = alike(group.claims, row => (claims[row].place, claims[row].span))
  if all_twins.is_empty() { return }

  var copies = Set<Size>(), scraps = Set<Size>()
  for twins in all_twins {
    @deal_trips(twins, group, claims, passes, tolerances)
    for identical in alike(twins, row => claims[row].period) {
      [trip] = @trips_for(identical, group, claims, passes, tolerances) else continue

      // One trip is billed again and again, so the first row chooses as if it were alone.
      first = identical[0]
      @release(identical, claims, passes, tolerances)
      @fill(Group { claims: [first], passes: trip }, claims, passes, tolerances)

      // It passes over a piece that adds only noise, and would be blamed if a copy then held that.
      wanted = unsupported(claims[first], passes, @passes_of[first])
      scraps.extend(trip.filter(pass => gain_from(passes[pass], wanted) > 0))
      copies.extend(identical[1..])
    }
  }

  for_any = Group {
    claims: group.claims,
    passes: group.passes.filter(pass => not scraps.has(pass)),
  }

  for_others = Group {
    claims: group.claims.filter(row => not copies.has(row)),
    passes: scraps.keys(),
  }

  // This ends, since a row only loses length to an earlier one.
  loop {
    @fill(for_any, claims, passes, tolerances)
    @fill(for_others, claims, passes, tolerances)
    var is_settled = true
    for twins in all_twins {
      if @hand_back(twins, claims, passes, tolerances) { is_settled = false }
    }

    if is_settled { return }
  }
}

// The sets of two or more rows that have one key.
pub fn alike<K: Key + Copy>(rows: [Size], key: fn(Size) -> K) -> List<List<Size>> {
  rows.group_by(key).values().filter(set => set.size > 1)
}

// The trips that these twins hold or could have, without any pieces that other rows hold.
fn Pairing.trips_for(
  self,
  twins: [Size],
  group: Group,
  claims: [Claim],
  passes: [Pass],
  tolerances: Tolerances,
) -> List<List<Size>> {
  free = group.passes.filter(pass => {
    @claim_of[pass] is none and twins.any(row => can_support(passes[pass], claims[row], tolerances))
  })

  stretch = claims[twins[0]].span
  held = twins.flat_map(row => @passes_of[row])
  trips.find(held + free, passes, stretch, noise_in(stretch, tolerances))
}

// Gives each twin a trip of its own, if that supports more than the pieces that they have now.
fn Pairing.deal_trips(
  edit self,
  twins: [Size],
  group: Group,
  claims: [Claim],
  passes: [Pass],
  tolerances: Tolerances,
) {
  proved require @is_fitting(claims, passes, tolerances.slack)
  claim @is_fitting(claims, passes, tolerances.slack)

  found = @trips_for(twins, group, claims, passes, tolerances)
  if found.all(trip => trip.size == 1) { return }

  // In these offers, a whole trip stands for the pass.
  var offers = List<Offer>()
  for holder in twins {
    billed = claims[holder]
    for at, trip in found {
      suited = trip.filter(pass => can_support(passes[pass], billed, tolerances))
      (some(first), some(last)) = (suited.first(), suited.last()) else continue
      driven = Period { start: passes[first].period.start, end: passes[last].period.end }
      gain = supported(billed, passes, suited)
      offers.push(Offer { holder, pass: at, gain, mistimed: mistiming(driven, billed) })
    }
  }

  chosen = choose(offers)
  now = twins.sum(row => supported(claims[row], passes, @passes_of[row]))
  if chosen.sum(offer => offer.gain) <= now + noise_in(claims[twins[0]].span, tolerances) { return }

  @release(twins, claims, passes, tolerances)
  for offer in chosen {
    @fill(Group { claims: [offer.holder], passes: found[offer.pass] }, claims, passes, tolerances)
  }
}

fn supported(billed: Claim, passes: [Pass], held: [Size]) -> Int {
  billed.span.length() - spans.total(unsupported(billed, passes, held))
}

fn Pairing.release(
  edit self,
  rows: [Size],
  claims: [Claim],
  passes: [Pass],
  tolerances: Tolerances,
) {
  proved require @is_fitting(claims, passes, tolerances.slack)
  claim @is_fitting(claims, passes, tolerances.slack)

  for row in rows {
    for pass in copy @passes_of[row] { @take_back(pass, row) }
  }
}

// Moves each pass that would add as much to an earlier twin, apart from noise, and agrees at least
// as well with its times. Returns whether any moved.
fn Pairing.hand_back(
  edit self,
  twins: [Size],
  claims: [Claim],
  passes: [Pass],
  tolerances: Tolerances,
) -> Bool {
  proved require @is_fitting(claims, passes, tolerances.slack)
  claim @is_fitting(claims, passes, tolerances.slack)

  var has_moved = false
  for at, earlier in twins {
    invariant @is_fitting(claims, passes, tolerances.slack)

    noise = noise_in(claims[earlier].span, tolerances)
    var wanted = unsupported(claims[earlier], passes, @passes_of[earlier])
    for later in twins[at + 1..] {
      if spans.total(wanted) <= noise { break }
      for pass in copy @passes_of[later] {
        driven = passes[pass].period
        if not can_support(passes[pass], claims[earlier], tolerances)
            or mistiming(driven, claims[earlier]) > mistiming(driven, claims[later]) {
          continue
        }

        gain = gain_from(passes[pass], wanted)
        if gain <= noise { continue }
        rest = @passes_of[later].filter(each => each != pass)
        loss = gain_from(passes[pass], unsupported(claims[later], passes, rest))
        if gain + noise < loss { continue }

        @take_back(pass, later)
        @give(pass, earlier)
        wanted = unsupported(claims[earlier], passes, @passes_of[earlier])
        has_moved = true
      }
    }
  }

  has_moved
}
