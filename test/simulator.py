"""Makes up storms whose truth is known, and writes their files in the current folder.

Trucks wander one of the counties in counties.py, and bill what they plowed along with several kinds
of lie.
"""
import collections
import csv
import datetime
import json
import math
import random

START = datetime.datetime(2027, 1, 5, tzinfo=datetime.timezone.utc)
TOP_SPEED = 13  # in meters a second


class Drive(collections.namedtuple("Drive", "road first last start end is_down")):
    """`first` and `last` are meters along the road, and `start` and `end` are seconds."""

    def is_forward(self):
        return self.first < self.last

    def direction(self):
        return "forward" if self.is_forward() else "backward"


class Truth(collections.namedtuple("Truth", "kind truck drive outages is_alone")):
    """A claim, and what's really so."""

    def has_outage(self):
        return any(a <= self.drive.end and self.drive.start <= b for a, b in self.outages)

    def billed_late(self, seconds):
        drive = self.drive
        return self._replace(drive=drive._replace(start=drive.start + seconds, end=drive.end + seconds))


def lon_lat(place):
    # The county is near the equator, where a degree of longitude hardly changes across it.
    return [round(30 + place[0] / 111_319.0, 7), round(place[1] / 110_574.3, 7)]


def stamp(seconds):
    return (START + datetime.timedelta(seconds=round(seconds))).isoformat()


def wander(rng, county, hours):
    """Returns a truck's drives. Each is a lap of a ring, or starts by turning off or around."""
    drives, place, now = [], rng.choice(list(county.roads_at)), 0
    while now < hours * 3600:
        road, stop = rng.choice(county.roads_at[place])
        stops, passed = county.stops[road], rng.randint(-county.max_stops, county.max_stops)
        if passed == 0 or not road.allows(passed > 0):
            continue
        first = road.offsets[stops[stop]]
        if road.is_ring:
            last, goal = first + math.copysign(road.length, passed), place
        elif not 0 <= stop + passed < len(stops):
            continue
        elif drives and road is drives[-1].road and drives[-1].is_forward() == (passed > 0):
            continue
        else:
            last, goal = road.offsets[stops[stop + passed]], road.vertices[stops[stop + passed]]
        if abs(last - first) < county.shortest_drive:
            continue
        start = now + rng.choice([0, 0, 0, 20, 300])
        now = start + abs(last - first) / rng.uniform(7, TOP_SPEED)
        drives.append(Drive(road, first, last, start, now, rng.random() < 0.8))
        place = goal
    return drives


def track(rng, drives, interval):
    """Returns noisy positions, with a few wild ones, and the times when the tracker was off."""
    positions, outages, now = [], [], 0
    for drive in drives:
        while now < drive.end:
            share = max(now - drive.start, 0) / (drive.end - drive.start)
            noise = 300 if rng.random() < 0.005 else 10
            true_place = drive.road.place_at(drive.first + (drive.last - drive.first) * share)
            place = [each + rng.gauss(0, noise) for each in true_place]
            positions.append([stamp(now), *lon_lat(place), "down" if drive.is_down else "up"])
            silence = rng.randint(200, 1200) if rng.random() < interval / 15_000 else interval
            if silence > interval:
                outages.append((now, now + silence))
            now += silence
    return positions, outages


def is_alone(drive, road, drives):
    """Whether the truck made no other drive on this road at about that time."""
    nearby = (each for each in drives if each.start - 900 < drive.end and drive.start < each.end + 900)
    return not any(each.road is road and each is not drive for each in nearby)


def bill(rng, county, drives):
    """Yields each claim's kind, and the drive that it describes."""
    for drive in drives:
        if drive.is_down:
            yield "honest", drive
        lies = [("blade up", drive)]
        if drive.is_down:
            lies = [("twice", drive), ("reversed", drive._replace(first=drive.last, last=drive.first))]
            if drive.road.name.startswith("street"):
                frontage = county.roads[drive.road.name.replace("street", "frontage")]
                lies.append(("parallel", drive._replace(road=frontage)))
        kind, lie = rng.choice(lies)

        # Another drive on that road at about that time could make the lie true.
        if is_alone(drive, lie.road, drives):
            yield kind, lie


def exact_cells(drive):
    return [drive.direction(), stamp(drive.start), stamp(drive.end)]


def handwritten_cells(drive):
    """A compass heading if the road has one, and times in minutes that are up to 4.5 off."""
    (x, y), (last_x, last_y) = drive.road.vertices[0], drive.road.vertices[-1]
    sign = 1 if drive.is_forward() else -1
    east, north = sign * (last_x - x), sign * (last_y - y)
    toward = {"Eastbound": east, "west": -east, "North": north, "southbound": -north}
    heading = drive.direction() if drive.road.is_ring else max(toward, key=toward.get)

    # A drive that is billed twice gets the same times twice, or nothing would say which is the lie.
    rng = random.Random(drive.start)
    times = sorted(round(each / 60 + rng.uniform(-4, 4)) * 60 for each in (drive.start, drive.end))
    return [heading, *map(stamp, times)]


def write_roads(county):
    features = [
        {
            "type": "Feature",
            "properties": {"id": road.name, "oneway": road.oneway},
            "geometry": {"type": "LineString", "coordinates": [lon_lat(each) for each in road.vertices]},
        }
        for road in county.roads.values()
    ]
    with open("roads.geojson", "w") as file:
        json.dump({"type": "FeatureCollection", "features": features}, file)


def write_sheet(name, columns, rows):
    with open(name, "w", newline="") as file:
        csv.writer(file).writerows([columns.split(), *rows])


def write_storm(county, trucks, hours, interval):
    """Writes the roads and positions, and returns the truth of each claim."""
    rng = random.Random(interval)
    positions, truths = [], []
    for truck in range(trucks):
        drives = wander(rng, county, hours)
        reported, outages = track(rng, drives, interval)
        positions += [[truck, *each] for each in reported]
        for kind, drive in bill(rng, county, drives):
            alone = is_alone(drive, drive.road, drives)
            truths.append(Truth(kind, str(truck), drive, outages, alone))
    write_roads(county)
    write_sheet("positions.csv", "truck time lon lat blade", positions)
    return truths


def write_claims(truths, cells):
    rows = []
    for _, truck, drive, *_ in truths:
        ends = ["", ""] if drive.road.is_ring else [drive.first / 1000, drive.last / 1000]
        rows.append([len(rows), "Acme", truck, drive.road.name, *ends, *cells(drive)])
    write_sheet("claims.csv", "claim contractor truck road from_km to_km direction start end", rows)
