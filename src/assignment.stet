// Shares out work among claims, one piece of work to each, as well as can be done in all.
import graph

// Some `work` would add `gain` meters to a claim, and its middle is `mistimed` outside the claim's
// times. The work is an index into whatever the caller is sharing out: passes, or whole trips.
pub data Offer { holder: Size, work: Size, gain: Int, mistimed: Duration }

// A score has three digits, in these bases. Length counts first, then how well the times agree, and
// then that the earlier row of the sheet gets the longer work.
const gain_steps = 10_000
const timing_steps = 100
const row_steps = 1000
const top_score = (gain_steps + 1) * timing_steps * row_steps

// Returns the offers with the best total score that use no claim or work twice.
pub fn choose(offers: [Offer]) -> List<Offer> {
  claim every offer in result { offers.has(offer) }

  best_gain = offers.map(offer => offer.gain).max() else return []
  rows = numbered(offers.map(offer => offer.holder))
  columns = numbered(offers.map(offer => offer.work))
  var costs = List.filled(rows.size * columns.size, u32(top_score))
  for offer in offers {
    row = rows[offer.holder]
    gain = (offer.gain * gain_steps).ceil_div(best_gain)
    timing = 10m * (timing_steps - 1) / (10m + offer.mistimed)
    order = (rows.size - 1 - row) * row_steps * gain / (rows.size * gain_steps)
    score = (gain * timing_steps + timing) * row_steps + order
    costs[row * columns.size + columns[offer.work]] = u32(top_score - score)
  }

  assigned = graph.min_cost_assignment(rows.size, columns.size, costs)
  offers.filter(offer => assigned[rows[offer.holder]] == u32(columns[offer.work]))
}

// Numbers the different ids from 0, in the order that they first appear.
fn numbered(ids: [Size]) -> Map<Size, Size> {
  var numbers = Map<Size, Size>()
  for id in ids {
    if not numbers.has(id) { numbers[id] = numbers.size }
  }

  numbers
}
