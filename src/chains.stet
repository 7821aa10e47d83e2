// Decides which of a truck's sightings are joined by one route. Everything here refers to a
// sighting by its index among all of the truck's.
import graph
import ./lattice { Lattice, Leg, follows_closely }
import ./road_graph { RoadGraph }
import ./sightings { Sighting }
import ./tolerances { Tolerances }

// One route's legs, from its first sighting to its last. A lone sighting has none.
pub data Chain { first: Size, last: Size, legs: List<Leg> = [] }

// The legs are in order between the chain's ends, and none of them crosses a long gap.
pub spec fn Chain.is_sound(self, sightings: [Sighting], max_gap: Duration) -> Bool {
  @first <= @last < sightings.size and every at, leg in @legs {
    @first <= leg.from
      and leg.to <= @last
      and follows_closely(sightings, leg.from, leg.to, max_gap)
      and every earlier in 0..at { @legs[earlier].to <= leg.from }
  }
}

pub spec fn are_in_order(chains: [Chain]) -> Bool {
  every at, chain in chains {
    every earlier in 0..at { chains[earlier].last < chain.first }
  }
}

// The chains of the likeliest routes, and the legs of every route that can't be ruled out.
pub data Choice { likeliest: List<Chain> = [], plausible: List<Leg> = [] }

pub fn choose(
  roads: RoadGraph,
  edit search: graph.Search,
  sightings: [Sighting],
  tolerances: Tolerances,
) -> Choice {
  claim are_in_order(result.likeliest)
  claim every chain in result.likeliest { chain.is_sound(sightings, tolerances.max_gap) }

  var choice = Choice {}, next = 0
  while next < sightings.size {
    invariant every chain in choice.likeliest {
      chain.last < next and chain.is_sound(sightings, tolerances.max_gap)
    }

    lattice = Lattice(roads, edit search, sightings[next..], tolerances)
    if lattice.sighting_count() > 0 {
      choice.likeliest += divide_at_breaks(next, lattice.best_legs().map(leg => leg.shifted(next)))
      choice.plausible += lattice.plausible_legs().map(leg => leg.shifted(next))
    }

    next += max(lattice.sighting_count(), 1)
  }

  choice
}

fn divide_at_breaks(first: Size, legs: [Leg]) -> List<Chain> {
  proved require every at, leg in legs {
    first <= leg.from < leg.to and (at == 0 or legs[at - 1].to == leg.from)
  }

  claim are_in_order(result)
  claim every chain in result {
    first <= chain.first <= chain.last
      and (chain.last == first or any leg in legs { leg.to == chain.last })
      and every at, leg in chain.legs {
        chain.first <= leg.from
          and leg.to <= chain.last
          and legs.has(leg)
          and every earlier in 0..at { chain.legs[earlier].to <= leg.from }
      }
  }

  var chains = List<Chain>(), open = Chain { first, last: first }
  for leg in legs {
    if leg.is_break {
      chains.push(replace(edit open, Chain { first: leg.to, last: leg.to }))
    } else {
      open.legs.push(leg)
      open.last = leg.to
    }
  }

  chains + [open]
}
