// Keeps a broken trip together when twins compete for its pieces. repeats.stet says what twins and
// copies are, and what has been done about copies before this.
part of pairing

// Mends what the rounds gave to the group's twins.
fn Pairing.keep_trips_together(
  edit self,
  group: Group,
  claims: [Claim],
  passes: [Pass],
  tolerances: Tolerances,
) {
  proved require @is_fitting(claims, passes, tolerances.slack)
  claim @is_fitting(claims, passes, tolerances.slack)

  all_twins = repeats.twins(group.claims, claims)
  if all_twins.is_empty() { return }

  var barred = Barred {}
  for twins in all_twins {
    @deal_trips(twins, group, claims, passes, tolerances)
    for set in repeats.identical_rows(twins, claims) {
      [trip] = @trips_for(set.rows, group, claims, passes, tolerances) else continue
      @let_original_choose(set, trip, edit barred, claims, passes, tolerances)
    }
  }

  @refill(barred.allowed_in(group), all_twins, claims, passes, tolerances)
}

// None of these copies may have any of these pieces. An original passes over a piece that would add
// only noise to it, and would be blamed for that stretch if a copy then held the piece.
data Barred { copies: Set<Size> = Set(), pieces: Set<Size> = Set() }

// Any of the group's rows may have a pass that isn't barred. A barred piece may still go to a row
// that isn't one of the copies.
fn Barred.allowed_in(self, group: Group) -> [Group; 2] {
  [
    Group { claims: group.claims, passes: group.passes.filter(pass => not @pieces.has(pass)) },
    Group { claims: group.claims.filter(row => not @copies.has(row)), passes: @pieces.keys() },
  ]
}

// The trips that these twins hold or could have, without any pieces that other rows hold.
fn Pairing.trips_for(
  self,
  twins: [Size],
  group: Group,
  claims: [Claim],
  passes: [Pass],
  tolerances: Tolerances,
) -> List<List<Size>> {
  free = group.passes.filter(pass => {
    @claim_of[pass] is none and twins.any(row => can_support(passes[pass], claims[row], tolerances))
  })

  stretch = claims[twins[0]].span
  held = twins.flat_map(row => @passes_of[row])
  trips.find(held + free, passes, stretch, noise_in(stretch, tolerances))
}

// Gives each twin a trip of its own, if that supports more than the pieces that they have now.
fn Pairing.deal_trips(
  edit self,
  twins: [Size],
  group: Group,
  claims: [Claim],
  passes: [Pass],
  tolerances: Tolerances,
) {
  proved require @is_fitting(claims, passes, tolerances.slack)
  claim @is_fitting(claims, passes, tolerances.slack)

  found = @trips_for(twins, group, claims, passes, tolerances)
  if found.all(trip => trip.size == 1) { return }

  var offers = List<Offer>()
  for holder in twins {
    billed = claims[holder]
    for at, trip in found {
      suited = trip.filter(pass => can_support(passes[pass], billed, tolerances))
      (some(first), some(last)) = (suited.first(), suited.last()) else continue
      driven = Period { start: passes[first].period.start, end: passes[last].period.end }
      gain = coverage(billed, passes, suited).supported
      offers.push(Offer { holder, work: at, gain, mistimed: mistiming(driven, billed) })
    }
  }

  chosen = assignment.choose(offers)
  now = twins.sum(row => coverage(claims[row], passes, @passes_of[row]).supported)
  if chosen.sum(offer => offer.gain) <= now + noise_in(claims[twins[0]].span, tolerances) { return }

  @release(twins, claims, passes, tolerances)
  for offer in chosen {
    @fill(Group { claims: [offer.holder], passes: found[offer.work] }, claims, passes, tolerances)
  }
}

// The identical rows all bill this one trip, so their original chooses as if it were alone.
fn Pairing.let_original_choose(
  edit self,
  set: Identical,
  trip: [Size],
  edit barred: Barred,
  claims: [Claim],
  passes: [Pass],
  tolerances: Tolerances,
) {
  proved require @is_fitting(claims, passes, tolerances.slack)
  claim @is_fitting(claims, passes, tolerances.slack)

  original = set.original()
  @release(set.rows, claims, passes, tolerances)
  @fill(Group { claims: [original], passes: trip }, claims, passes, tolerances)

  wanted = unsupported(claims[original], passes, @passes_of[original])
  barred.pieces.extend(trip.filter(pass => gain_from(passes[pass], wanted) > 0))
  barred.copies.extend(set.copies())
}

// Gives out the passes that are now free, and hands passes back to earlier twins, until none moves.
fn Pairing.refill(
  edit self,
  allowed: [Group],
  all_twins: [List<Size>],
  claims: [Claim],
  passes: [Pass],
  tolerances: Tolerances,
) {
  proved require @is_fitting(claims, passes, tolerances.slack)
  claim @is_fitting(claims, passes, tolerances.slack)

  // This ends, since a row only loses length to an earlier one.
  loop {
    for group in allowed { @fill(group, claims, passes, tolerances) }
    var is_settled = true
    for twins in all_twins {
      if @hand_back(twins, claims, passes, tolerances) { is_settled = false }
    }

    if is_settled { return }
  }
}

fn Pairing.release(
  edit self,
  rows: [Size],
  claims: [Claim],
  passes: [Pass],
  tolerances: Tolerances,
) {
  proved require @is_fitting(claims, passes, tolerances.slack)
  claim @is_fitting(claims, passes, tolerances.slack)

  for row in rows {
    for pass in copy @passes_of[row] { @take_back(pass, row) }
  }
}

// Moves each pass that would add as much to an earlier twin, apart from noise, and agrees at least
// as well with its times. Returns whether any moved.
fn Pairing.hand_back(
  edit self,
  twins: [Size],
  claims: [Claim],
  passes: [Pass],
  tolerances: Tolerances,
) -> Bool {
  proved require @is_fitting(claims, passes, tolerances.slack)
  claim @is_fitting(claims, passes, tolerances.slack)

  var has_moved = false
  for at, earlier in twins {
    invariant @is_fitting(claims, passes, tolerances.slack)

    noise = noise_in(claims[earlier].span, tolerances)
    var wanted = unsupported(claims[earlier], passes, @passes_of[earlier])
    for later in twins[at + 1..] {
      if spans.total(wanted) <= noise { break }
      for pass in copy @passes_of[later] {
        driven = passes[pass].period
        if not can_support(passes[pass], claims[earlier], tolerances)
            or mistiming(driven, claims[earlier]) > mistiming(driven, claims[later]) {
          continue
        }

        gain = gain_from(passes[pass], wanted)
        if gain <= noise { continue }
        rest = @passes_of[later].filter(each => each != pass)
        loss = gain_from(passes[pass], unsupported(claims[later], passes, rest))
        if gain + noise < loss { continue }

        @take_back(pass, later)
        @give(pass, earlier)
        wanted = unsupported(claims[earlier], passes, @passes_of[earlier])
        has_moved = true
      }
    }
  }

  has_moved
}
