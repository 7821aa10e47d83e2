// Finds the roads near a point, and the shortest legal way between two places on them.
import graph
import ./geo { Bearing, Point }
import ./network { Direction, Junction, Network, RoadId }
import ./route { Step }

// One allowed direction of a road, from one junction to the next. `reverse` is the link that goes
// back, unless the road is one-way.
data Link {
  step: Step,
  end_node: Size,
  reverse: Size?,
  start_point: Point,
  first_bearing: Bearing,
  last_bearing: Bearing,
}

// A place and a heading: `along` meters from the start of a link.
pub data Spot { link: Size, along: Size }

// A spot that is `distance` meters from a reported position.
pub data Candidate { spot: Spot, point: Point, distance: F64 }

// The straight piece of a link that starts at this index in its road's shape.
data Piece { link: Size, shape_index: Size }

type Cell = (Int, Int, Int)
const cell_width = 250.0

pub type RoadGraph {
  pub readonly network: Network,
  links: List<Link> = [],
  links_from_node: List<List<Size>>,
  pieces_in_cell: Map<Cell, List<Piece>> = Map(),
}

pub fn RoadGraph.new(network: Network) -> RoadGraph {
  claim identical(result.network, network)

  var built = RoadGraph { network, links_from_node: List.filled(network.node_count, List<Size>()) }
  for id: RoadId, road in network.roads {
    for at in 1..road.junctions.size {
      (low, high) = (road.junctions[at - 1], road.junctions[at])
      if road.one_way is some(direction) {
        built.add_link(id, direction, low, high, none)
      } else {
        forward = built.links.size
        built.add_link(id, :forward, low, high, forward + 1)
        built.add_link(id, :backward, low, high, forward)
      }
    }
  }

  built
}

fn RoadGraph.add_link(
  edit self,
  road: RoadId,
  direction: Direction,
  low: Junction,
  high: Junction,
  reverse: Size?,
) {
  (start, end) = if direction is :forward { (low, high) } else { (high, low) }
  link = @links.size
  step = Step { road, direction, start: start.offset, end: end.offset }
  shape = @network.roads[road].shape
  (first, last) = (start.shape_index, end.shape_index)
  ahead = (last - first).sign()
  @links.push(Link {
    step,
    end_node: end.node,
    reverse,
    start_point: shape[first].point,
    first_bearing: shape[first].point.bearing_to(shape[first + ahead].point),
    last_bearing: shape[last - ahead].point.bearing_to(shape[last].point),
  })

  @links_from_node[start.node].push(link)

  for shape_index in low.shape_index..high.shape_index {
    for cell in cells_around(shape[shape_index].point, shape[shape_index + 1].point, 0.0) {
      @pieces_in_cell.get_or_insert(cell, []).push(Piece { link, shape_index })
    }
  }
}

// The cells of a box that holds both points, with `margin` meters to spare.
fn cells_around(a: Point, b: Point, margin: F64) -> List<Cell> {
  var cells = List<Cell>()
  for x in cell_of(min(a.x, b.x) - margin)..=cell_of(max(a.x, b.x) + margin) {
    for y in cell_of(min(a.y, b.y) - margin)..=cell_of(max(a.y, b.y) + margin) {
      for z in cell_of(min(a.z, b.z) - margin)..=cell_of(max(a.z, b.z) + margin) {
        cells.push((x, y, z))
      }
    }
  }

  cells
}

fn cell_of(coordinate: F64) -> Int { geo.rounded(coordinate / cell_width) }

// The nearest spot of each link within `radius`, nearest first. A link that bends back past the
// point, as at a hairpin, gives a spot for each approach.
pub fn RoadGraph.candidates(self, position: Point, radius: F64) -> List<Candidate> {
  var found = List<Candidate>()
  for cell in cells_around(position, position, radius) {
    pieces = @pieces_in_cell.get(cell) else continue
    for piece in pieces {
      candidate = @nearest_on(piece, position)
      if candidate.distance <= radius { found.push(candidate) }
    }
  }

  found.sort_by(each => (each.distance, each.spot.link))
  var kept = List<Candidate>()
  for candidate in found {
    spot = candidate.spot
    is_repeat = kept.any(
      each => each.spot.link == spot.link
        and F64((each.spot.along - spot.along).abs()) <= 2.0 * radius
    )
    if not is_repeat { kept.push(candidate) }
  }

  kept
}

fn RoadGraph.nearest_on(self, piece: Piece, position: Point) -> Candidate {
  step = @links[piece.link].step
  shape = @network.roads[step.road].shape
  (start, end) = (shape[piece.shape_index], shape[piece.shape_index + 1])
  share = position.share_along(start.point, end.point)
  point = start.point.toward(end.point, share)
  offset = geo.rounded(min(start.offset + (end.offset - start.offset) * share, end.offset))
  spot = Spot { link: piece.link, along: (offset - step.start).abs() }
  Candidate { spot, point, distance: position.distance(point) }
}

// The same place, facing the other way. There is none on a one-way road.
pub fn RoadGraph.turned(self, spot: Spot) -> Spot? {
  link = @links[spot.link]
  Spot { link: try link.reverse, along: link.step.span().length() - spot.along }
}

// Working memory for `distances` and `way`, which can be reused from one call to the next.
pub fn RoadGraph.new_search(self) -> graph.Search { graph.Search.new(@links.size) }

pub data Distance { length: Int, corners: Int }

// The search counts a corner as this many meters, so that it doesn't zigzag through a grid.
const corner_meters = 20

// Offsets are whole meters, so a way can measure this much less than the straight line.
const rounding = 2

// Measures the shortest way to each target, or gives none if there's no way within `limit` meters.
// A way never turns around, so the search's nodes are links, each reached at its start.
pub fn RoadGraph.distances(
  self,
  edit search: graph.Search,
  start: Spot,
  targets: [Spot],
  limit: Int,
) -> List<Distance?> {
  var found: List<Distance?> = targets.map(target => distance_ahead(start, target))
  var missing = found.count(each => each is none)

  // The targets are close together, so A* can steer toward the first and still find the others
  // soon.
  points = targets.map(target => @point_of(target))
  goal = points.first() else return []
  spread = geo.rounded(points.map(point => point.distance(goal)).max() else 0.0) + rounding

  first = @links[start.link]
  onward = @links_from_node[first.end_node].filter(link => link != first.reverse)

  // allow(slow-guard): a junction has only a few links
  search.start(onward.map(next => @search_step(first, start.along, 0, next, goal)))

  while missing > 0 and search.next() is some((reached, cost)) {
    link = @links[reached]
    corners = match search.paths.last_step(reached) {
      some((_, count)) => Int(count)
      none => first.corners_to(link)
    }

    length = cost - corners * corner_meters
    if length + geo.rounded(link.start_point.distance(goal)) - spread > limit { continue }

    for at, target in targets {
      if target.link == reached and found[at] is none {
        found[at] = Distance { length: length + target.along, corners }
        missing -= 1
      }
    }

    for next in @links_from_node[link.end_node] {
      if next != link.reverse { _ = search.relax(@search_step(link, 0, corners, next, goal)) }
    }
  }

  found.map(each => if (try each).length <= limit { each } else { none })
}

// The step from `along` a link to the start of the next. Its `edge` carries the count of corners.
fn RoadGraph.search_step(
  self,
  link: Link,
  along: Size,
  corners: Int,
  next: Size,
  goal: Point,
) -> graph.Step {
  added = link.corners_to(@links[next])
  graph.Step {
    to: next,
    cost: u32(link.step.span().length() - along + added * corner_meters),
    edge: u32(corners + added),
    heuristic: u32(geo.rounded(@links[next].start_point.distance(goal))),
  }
}

fn Link.corners_to(self, next: Link) -> Int {
  Int(@last_bearing.makes_corner_with(next.first_bearing))
}

fn RoadGraph.point_of(self, spot: Spot) -> Point {
  step = @links[spot.link].step
  @network.roads[step.road].point_at(step.start + spot.along * step.direction.sign)
}

fn distance_ahead(start: Spot, target: Spot) -> Distance? {
  if start.link != target.link or target.along < start.along { return none }
  Distance { length: target.along - start.along, corners: 0 }
}

// The steps of the shortest way, or none if there is no way.
pub fn RoadGraph.way(self, edit search: graph.Search, start: Spot, target: Spot) -> List<Step>? {
  var steps: List<Step> = [@links[start.link].step]
  if distance_ahead(start, target) is none {
    _ = try @distances(edit search, start, [target], Int.max_value())[0]
    path = search.paths.path(target.link) else panic("the search reached the target")
    for link in path.nodes { steps.push(@links[link].step) }
  }

  edit last = steps[steps.size - 1]
  last.end = last.start + target.along * last.direction.sign
  steps[0].start += start.along * steps[0].direction.sign
  steps
}
