#!/usr/bin/env python3
"""Simulates storms whose truth is known, and compares the built program's verdicts with it.

Trucks wander each of the counties in counties.py, and bill what they plowed along with several
kinds of lie.

With the arguments COUNTY TRUCKS HOURS SECONDS, it audits one storm of that size instead.
"""
import collections
import csv
import datetime
import json
import math
import os
import random
import subprocess
import sys
import time

import counties

START = datetime.datetime(2027, 1, 5, tzinfo=datetime.timezone.utc)
ONE_METER = 1e-5  # in degrees, roughly


class Drive(collections.namedtuple("Drive", "road first last start end is_down")):
    """`first` and `last` are meters along the road, and `start` and `end` are seconds."""

    def is_forward(self):
        return self.first < self.last


def lon_lat(place):
    # The county is near the equator, where a degree of longitude hardly changes across it.
    return [round(30 + place[0] / 111_319.0, 7), round(place[1] / 110_574.3, 7)]


def stamp(seconds):
    return (START + datetime.timedelta(seconds=round(seconds))).isoformat()


def wander(rng, county, hours):
    """Returns a truck's drives. Each is a lap of a ring, or starts by turning off or around."""
    drives, place, now = [], rng.choice(list(county.roads_at)), 0
    while now < hours * 3600:
        road, stop = rng.choice(county.roads_at[place])
        stops, passed = county.stops[road], rng.randint(-county.max_stops, county.max_stops)
        if passed == 0 or not road.allows(passed > 0):
            continue
        first = road.offsets[stops[stop]]
        if road.is_ring:
            last, goal = first + math.copysign(road.length, passed), place
        elif not 0 <= stop + passed < len(stops):
            continue
        elif drives and road is drives[-1].road and drives[-1].is_forward() == (passed > 0):
            continue
        else:
            last, goal = road.offsets[stops[stop + passed]], road.vertices[stops[stop + passed]]
        if abs(last - first) < county.shortest_drive:
            continue
        start = now + rng.choice([0, 0, 0, 20, 300])
        now = start + abs(last - first) / rng.uniform(7, 13)
        drives.append(Drive(road, first, last, start, now, rng.random() < 0.8))
        place = goal
    return drives


def track(rng, drives, interval):
    """Returns noisy positions, with a few wild ones, and the times when the tracker was off."""
    positions, outages, now = [], [], 0
    for drive in drives:
        while now < drive.end:
            share = max(now - drive.start, 0) / (drive.end - drive.start)
            noise = 300 if rng.random() < 0.005 else 10
            true_place = drive.road.place_at(drive.first + (drive.last - drive.first) * share)
            place = [each + rng.gauss(0, noise) for each in true_place]
            positions.append([stamp(now), *lon_lat(place), "down" if drive.is_down else "up"])
            silence = rng.randint(200, 1200) if rng.random() < interval / 15_000 else interval
            if silence > interval:
                outages.append((now, now + silence))
            now += silence
    return positions, outages


def is_alone(drive, road, drives):
    """Whether the truck made no other drive on this road at about that time."""
    nearby = (each for each in drives if each.start - 900 < drive.end and drive.start < each.end + 900)
    return not any(each.road is road and each is not drive for each in nearby)


def bill(rng, county, drives):
    """Yields each claim's kind, and the drive that it describes."""
    for drive in drives:
        if drive.is_down:
            yield "honest", drive
        lies = [("blade up", drive)]
        if drive.is_down:
            lies = [("twice", drive), ("reversed", drive._replace(first=drive.last, last=drive.first))]
            if drive.road.name.startswith("street"):
                frontage = county.roads[drive.road.name.replace("street", "frontage")]
                lies.append(("parallel", drive._replace(road=frontage)))
        kind, lie = rng.choice(lies)

        # Another drive on that road at about that time could make the lie true.
        if is_alone(drive, lie.road, drives):
            yield kind, lie


def exact_cells(drive):
    return ["forward" if drive.is_forward() else "backward", stamp(drive.start), stamp(drive.end)]


def handwritten_cells(drive):
    """A compass heading if the road has one, and times in minutes that are up to 4.5 off."""
    (x, y), (last_x, last_y) = drive.road.vertices[0], drive.road.vertices[-1]
    sign = 1 if drive.is_forward() else -1
    east, north = sign * (last_x - x), sign * (last_y - y)
    toward = {"Eastbound": east, "west": -east, "North": north, "southbound": -north}
    heading = exact_cells(drive)[0] if drive.road.is_ring else max(toward, key=toward.get)

    # A drive that is billed twice gets the same times twice, or nothing would say which is the lie.
    rng = random.Random(drive.start)
    times = sorted(round(each / 60 + rng.uniform(-4, 4)) * 60 for each in (drive.start, drive.end))
    return [heading, *map(stamp, times)]


def write_roads(county):
    features = [
        {
            "type": "Feature",
            "properties": {"id": road.name, "oneway": road.oneway},
            "geometry": {"type": "LineString", "coordinates": [lon_lat(each) for each in road.vertices]},
        }
        for road in county.roads.values()
    ]
    with open("roads.geojson", "w") as file:
        json.dump({"type": "FeatureCollection", "features": features}, file)


def write_sheet(name, columns, rows):
    with open(name, "w", newline="") as file:
        csv.writer(file).writerows([columns.split(), *rows])


def write_storm(county, trucks, hours, interval, cells):
    """Returns each claim's kind, and whether an outage touches its times."""
    rng = random.Random(interval)
    positions, claims, truths = [], [], []
    for truck in range(trucks):
        drives = wander(rng, county, hours)
        reported, outages = track(rng, drives, interval)
        positions += [[truck, *each] for each in reported]
        for kind, drive in bill(rng, county, drives):
            ends = ["", ""] if drive.road.is_ring else [drive.first / 1000, drive.last / 1000]
            claims.append([len(claims), "Acme", truck, drive.road.name, *ends, *cells(drive)])
            truths.append((kind, any(a <= drive.end and drive.start <= b for a, b in outages)))
    write_sheet("positions.csv", "truck time lon lat blade", positions)
    write_sheet("claims.csv", "claim contractor truck road from_km to_km direction start end", claims)
    return truths


def run(*arguments):
    return subprocess.check_output([os.environ["PROGRAM"], *arguments], text=True)


def fitted_stretches():
    """What `routes` prints, with the two ends of each stretch beside its properties."""
    features = json.loads(run("routes", "roads.geojson", "positions.csv"))["features"]
    lines = [each["geometry"]["coordinates"] for each in features]
    return [dict(each["properties"], ends=(line[0], line[-1])) for each, line in zip(features, lines)]


def expect_drivable(county, stretches):
    """Checks the routes against the county as it was made up, and not as the program read it."""
    for stretch in stretches:
        is_forward = stretch["from_m"] < stretch["to_m"]
        assert county.roads[stretch["road"]].allows(is_forward), stretch

    for left, entered in zip(stretches, stretches[1:]):
        if (left["truck"], left["route"]) != (entered["truck"], entered["route"]):
            continue
        if (left["road"], left["to_m"]) == (entered["road"], entered["from_m"]):
            continue
        junctions = county.stop_places(left["road"]) & county.stop_places(entered["road"])
        ends = left["ends"][1], entered["ends"][0]
        assert any(
            all(math.dist(lon_lat(junction), end) < ONE_METER for end in ends) for junction in junctions
        ), (left, entered)


def audit(county, trucks, hours, interval, cells=exact_cells):
    """Checks the rules that always hold, and returns the share of each verdict for each kind."""
    write_roads(county)
    truths = write_storm(county, trucks, hours, interval, cells)
    started = time.monotonic()
    sheet = run("audit", "roads.geojson", "positions.csv", "claims.csv", "--csv")
    took = time.monotonic() - started
    print(f"In the {county.name}, a position every {interval} s: {len(truths)} claims in {took:.1f} s")

    stretches = fitted_stretches()
    expect_drivable(county, stretches)

    rows = [row for row in csv.DictReader(sheet.splitlines()) if row["verdict"] != "unclaimed"]
    assert len(rows) == len(truths)
    used = [each for row in rows if row["passes"] for each in row["passes"].split("; ")]
    assert len(used) == len(set(used)), "a pass supports two claims"

    counts, totals = collections.Counter(), collections.Counter()
    for row, (kind, has_outage) in zip(rows, truths):
        assert float(row["supported_km"]) <= float(row["claimed_km"]), row
        is_accused = float(row["contradicted_km"]) > 0 or row["verdict"] == "contradicted"
        assert not (has_outage and is_accused), row
        totals[kind] += 1
        counts[kind, row["verdict"]] += 1
        counts[kind, "accused"] += is_accused
    for kind in sorted(totals):
        print(f"  {kind}:", {verdict: n for (each, verdict), n in counts.items() if each == kind})
    return collections.Counter({key: n / totals[key[0]] for key, n in counts.items()})


def expect_right(shares, least_supported):
    assert shares["honest", "supported"] >= least_supported
    assert shares["honest", "contradicted"] == 0

    # A broken pass that is billed twice may be shared, which leaves both claims partial.
    assert shares["honest", "accused"] <= 0.002
    for lie in {kind for kind, _ in shares} - {"honest"}:
        assert shares[lie, "supported"] == 0, lie
        assert shares[lie, "contradicted"] >= 0.5, lie


def main():
    if len(sys.argv) > 1:
        audit(getattr(counties, sys.argv[1])(), *map(int, sys.argv[2:]))
        return

    # The sparser the positions, the more of each end of a pass goes unseen.
    for interval, least_supported in [(2, 0.9), (15, 0.9), (30, 0.9), (60, 0.8), (120, 0.55)]:
        for cells in [exact_cells, handwritten_cells]:
            expect_right(audit(counties.grid(), 20, 6, interval, cells), least_supported)

    # Drives in the hills are shorter, so their ends are more of them.
    for interval, least_supported in [(2, 0.9), (15, 0.9), (30, 0.85), (60, 0.75)]:
        for cells in [exact_cells, handwritten_cells]:
            expect_right(audit(counties.hills(), 20, 6, interval, cells), least_supported)

    # Here a truck can go up a dead end and back between two positions, so some verdicts are wrong.
    shares = audit(counties.hills(), 20, 6, 120)
    assert shares["honest", "supported"] >= 0.5 and shares["honest", "accused"] <= 0.01


main()
