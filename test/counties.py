"""The made-up counties that storm.py's trucks wander. Places are in meters east and north."""
import bisect
import collections
import itertools
import math
import random


class Road:
    def __init__(self, name, vertices, oneway="no"):
        self.name, self.vertices, self.oneway = name, vertices, oneway
        self.offsets = [0, *itertools.accumulate(map(math.dist, vertices, vertices[1:]))]
        self.length = self.offsets[-1]
        self.is_ring = vertices[0] == vertices[-1]

    def allows(self, is_forward):
        return self.oneway != ("-1" if is_forward else "yes")

    def place_at(self, offset):
        """On a ring, an offset may run past either end."""
        if self.is_ring:
            offset %= self.length
        at = min(max(bisect.bisect(self.offsets, offset), 1), len(self.offsets) - 1)
        share = (offset - self.offsets[at - 1]) / (self.offsets[at] - self.offsets[at - 1])
        return [a + (b - a) * share for a, b in zip(self.vertices[at - 1], self.vertices[at])]


class County:
    """A drive passes up to `max_stops` of its road's stops, which are its ends and junctions."""

    def __init__(self, name, roads, max_stops, shortest_drive):
        self.name, self.max_stops, self.shortest_drive = name, max_stops, shortest_drive
        self.roads = {road.name: road for road in roads}
        uses = collections.Counter(vertex for road in roads for vertex in road.vertices)
        self.stops, self.roads_at = {}, collections.defaultdict(list)
        for road in roads:
            ends = (0, len(road.vertices) - 1)
            stops = [at for at, vertex in enumerate(road.vertices) if uses[vertex] > 1 or at in ends]
            self.stops[road] = stops
            for number, at in enumerate(stops):
                self.roads_at[road.vertices[at]].append((road, number))

    def stop_places(self, name):
        road = self.roads[name]
        return {road.vertices[at] for at in self.stops[road]}


def grid():
    """Straight two-way roads. Each street has a one-way frontage road 45 m from it."""
    block, frontage = 800, 45
    marks = [block * n for n in range(41)]
    roads = []
    for at in marks:
        roads += [
            Road(f"street {at}", [(x, at) for x in marks]),
            Road(f"frontage {at}", [(x, at + frontage) for x in marks], "yes"),
            Road(f"avenue {at}", [(at, y + side) for y in marks for side in (0, frontage)]),
        ]
    return County("grid", roads, max_stops=8, shortest_drive=2 * block)


def hills():
    """Winding roads, some of them one-way, with dead ends, rings and bridges between them."""
    rng, block, size = random.Random(0), 2400, 8
    corners = [[(block * x, block * y) for x in range(size)] for y in range(size)]
    lanes = [winding(rng, row) for row in corners]
    roads = []
    for at in range(size):
        # Every other lane is drawn from east to west. The outer ones are two-way.
        oneway = ["no", "-1", "yes"][at % 3] if at < size - 1 else "no"
        roads.append(Road(f"lane {at}", lanes[at][:: 1 if at % 2 else -1], oneway))
        roads.append(Road(f"pike {at}", winding(rng, [row[at] for row in corners])))

    for y, x in itertools.product(range(size - 1), repeat=2):
        foot, name = lanes[y][BEND_VERTICES * x + BEND_VERTICES // 2], f"{x}-{y}"
        tip = (foot[0], foot[1] + rng.randint(600, 900))
        kind = (x + 2 * y) % 5
        if kind == 0 and y < size - 2:
            # It crosses the next lane without meeting it.
            far = lanes[y + 2][BEND_VERTICES * x + BEND_VERTICES // 2]
            roads.append(Road(f"bridge {name}", [foot, far]))
        else:
            roads.append(Road(f"dead end {name}", winding(rng, [foot, tip])))
        if kind > 2:
            roads.append(Road(f"ring {name}", ring(rng, tip), rng.choice(["no", "yes", "-1"])))
    return County("hills", roads, max_stops=2, shortest_drive=0)


BEND_VERTICES = 48


def winding(rng, corners):
    """Joins each corner to the next by bends that swing up to a tenth of the way between them."""
    vertices = [corners[0]]
    for (x, y), (next_x, next_y) in zip(corners, corners[1:]):
        bends, swing = rng.choice([2, 4]), rng.uniform(-0.1, 0.1)
        east, north = next_x - x, next_y - y
        for step in range(1, BEND_VERTICES):
            along = step / BEND_VERTICES
            aside = swing * math.sin(math.pi * bends * along) * math.sin(math.pi * along)
            vertices.append((x + east * along - north * aside, y + north * along + east * aside))
        vertices.append((next_x, next_y))
    return vertices


def ring(rng, entrance):
    """A circle north of its entrance, which may or may not be where its line starts and ends."""
    radius, count = rng.randint(200, 450), 36
    turns = [2 * math.pi * step / count for step in range(1, count)]
    x, y = entrance
    vertices = [entrance] + [(x + radius * math.sin(a), y + radius * (1 - math.cos(a))) for a in turns]
    first = rng.choice([0, 9, 18])
    return vertices[first:] + vertices[: first + 1]
