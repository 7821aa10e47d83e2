// Accounts for the part of a claim that its own passes don't cover.
import ./blind_spots { Hop }
import ./claims { Site, Unmapped }
import ./gaps { Gap }
import ./network { Road }
import ./period { Period }
import ./positions { Blade }
import ./route { Move }
import ./spans { Span, length_of }
import ./tolerances { Tolerances }
import ./trail { Trail }

// How a reason refers to another claim. A contractor's report gives the ids of only their own.
pub type Citation = id(Text) | another_contractors

// Why some of a claim isn't supported.
pub type Reason =
  // The positions can't speak for the claim.
  | unmapped(Unmapped)
  | gap(Gap)
  | lost(Moment)
  // A stretch may have been plowed.
  | shared_pass(Citation)
  | too_short
  | blade_unsure
  | rival_route
  | between_positions
  // A stretch wasn't plowed for this claim.
  | already_billed(Citation)
  | blade_up
  | other_direction
  | elsewhere

// A pass that suits the claim but isn't its own. What's `in_doubt` of its plowing may have been
// done for this claim after all, and so can't count against it.
pub data OtherPass { holder: Text?, plowed: List<Span>, in_doubt: List<Span> }

// What's known of a claim's truck, on its road and at its time.
pub data Evidence {
  trail: read Trail,
  road: read Road,
  site: Site,
  window: Period,
  tolerances: Tolerances,
}

// `undone` is the length that the route leaves no room for, and `faults` say what the truck did
// instead. `doubts` explain the rest.
pub data Shortfall { undone: Int, faults: List<Reason>, doubts: List<Reason> }

pub fn Evidence.explain(self, missing: [Span], others: [OtherPass]) -> Shortfall {
  claim 0 <= result.undone <= length_of(missing)

  moves = @moves()
  doubted = @remove_doubts(missing, moves, others)
  Shortfall {
    undone: spans.total(doubted.left),
    faults: @faults(doubted.left, moves, others),
    doubts: doubted.reasons,
  }
}

// The parts of these stretches that the route leaves no room for.
pub fn Evidence.undone(self, missing: [Span]) -> List<Span> {
  @remove_doubts(missing, @moves(), []).left
}

// Returns why the positions can't show that any of the stretch was skipped, if they can't.
pub fn Evidence.blindness(self, span: Span) -> Reason? {
  if gaps.first_gap(@trail.positions, @window, @tolerances.max_gap) is some(gap) {
    return :gap(gap)
  }

  :lost(try blind_spots.lost_near(@trail, @road, span, @window, @tolerances))
}

fn Evidence.moves(self) -> List<Move> {
  @trail.routes.flat_map(
    each => each.moves_during(@window).filter(move => move.step.road == @site.road)
  )
}

// The stretches that have no explanation yet, and the reasons that explained the others.
data Tally { left: List<Span>, reasons: List<Reason> = [] }

fn Evidence.account(self, edit tally: Tally, reason: Reason, stretches: [Span]) {
  claim length_of(tally.left) <= length_of(old tally.left)

  before = spans.total(tally.left)
  tally.left = spans.outside(tally.left, stretches)
  explained = before - spans.total(tally.left)

  // A few meters of noise aren't worth a mention, unless there is little else to explain.
  if F64(explained) > @tolerances.radius()
      or (tally.reasons.is_empty() and explained > before / 2) {
    tally.reasons.push_unique(reason)
  }
}

fn Evidence.remove_doubts(self, missing: [Span], moves: [Move], others: [OtherPass]) -> Tally {
  claim length_of(result.left) <= length_of(missing)

  var tally = Tally { left: missing }
  off_map = spans.outside(missing, [Span { low: 0, high: @road.length }])
  @account(edit tally, :unmapped(:past_the_end), off_map)
  for pass in others {
    reason: Reason = if pass.holder is some(id) { :shared_pass(:id(id)) } else { :too_short }
    @account(edit tally, reason, pass.in_doubt)
  }

  @account(edit tally, :blade_unsure, @driven(moves, :unsure))
  rivals = @trail.rivals.filter(
    each => @site.includes(each.road, each.direction) and each.period.overlaps(@window)
  )
  @account(edit tally, :rival_route, rivals.map(each => each.span))

  if not tally.left.is_empty() { @account_for_hops(edit tally, moves) }
  tally
}

// A stretch that a drive between two positions could hide is short. One that takes a jump to hide
// is not, so it's put down to that jump.
fn Evidence.account_for_hops(self, edit tally: Tally, moves: [Move]) {
  claim length_of(tally.left) <= length_of(old tally.left)

  hops = blind_spots.hops_during(@trail, @window, @tolerances)
  stretches = tally.left
  @account(edit tally, :between_positions, @hidden(stretches, moves, hops.drives))
  if @jump_to_blame(tally.left, moves, hops.jumps) is some(time) {
    @account(edit tally, :lost(time), @hidden(stretches, moves, hops.all()))
  }
}

// When the first jump that passes over the stretches began. If none does, the first of all is
// named, since it still hides the truck's real pace.
fn Evidence.jump_to_blame(self, stretches: [Span], moves: [Move], jumps: [Hop]) -> Moment? {
  passing = jumps.first_where(jump => not @hidden(stretches, moves, [jump]).is_empty())
  (passing else jumps.first())?.from.time
}

// The stretches that could have been plowed between two positions. A blade can go down and up again
// between two blade-up positions too, but that doesn't excuse a stretch that was seen driven with
// the blade up.
fn Evidence.hidden(self, stretches: [Span], moves: [Move], hops: [Hop]) -> List<Span> {
  if blind_spots.could_circle(hops, @road, @tolerances) { return copy stretches }
  while_up = stretches.filter(span => @could_hide(span, hops, blade => blade is :up))
  seen_up = @driven(moves.filter(move => move.is_seen_on_road), :up)
  stretches.filter(span => @could_hide(span, hops, blade => blade is not :up))
    + spans.outside(while_up, seen_up)
}

fn Evidence.could_hide(self, span: Span, hops: [Hop], counts: fn(Blade) -> Bool) -> Bool {
  blind_spots.fits_between_positions(hops, @road, span, @site.direction, @tolerances, counts)
}

fn Evidence.faults(self, undone: [Span], moves: [Move], others: [OtherPass]) -> List<Reason> {
  var tally = Tally { left: undone }
  for pass in others {
    if pass.holder is some(id) { @account(edit tally, :already_billed(:id(id)), pass.plowed) }
  }

  @account(edit tally, :blade_up, @driven(moves, :up))
  other_way = moves.filter(move => move.blade is :down and not @is_claimed_way(move))
  @account(edit tally, :other_direction, other_way.map(move => move.step.span()))
  @account(edit tally, :elsewhere, undone)
  tally.reasons
}

fn Evidence.is_claimed_way(self, move: Move) -> Bool {
  @site.includes(move.step.road, move.step.direction)
}

fn Evidence.driven(self, moves: [Move], blade: Blade) -> List<Span> {
  moves.filter(move => move.blade == blade and @is_claimed_way(move)).map(move => move.step.span())
}
