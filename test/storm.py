#!/usr/bin/env python3
"""Simulates storms whose truth is known, and compares the built program's verdicts with it.

The county is a grid of two-way roads, and each east-west road has a one-way frontage road beside
it. Trucks wander it, and bill what they plowed along with several kinds of lie.

With the arguments TRUCKS HOURS SECONDS, it audits one storm of that size instead.
"""
import collections
import csv
import datetime
import json
import math
import os
import random
import subprocess
import sys
import time

BLOCK = 800
BLOCKS = 40
FRONTAGE_OFFSET = 45
START = datetime.datetime(2027, 1, 5, tzinfo=datetime.timezone.utc)

# `first` and `last` are indexes into the road's vertices, and `start` and `end` are seconds.
Drive = collections.namedtuple("Drive", "road first last start end is_down")


def county():
    roads = {}
    marks = [BLOCK * n for n in range(BLOCKS + 1)]
    for at in marks:
        roads[f"street {at}"] = [(x, at) for x in marks]
        roads[f"frontage {at}"] = [(x, at + FRONTAGE_OFFSET) for x in marks]
        roads[f"avenue {at}"] = [(at, y + side) for y in marks for side in (0, FRONTAGE_OFFSET)]
    return roads


def lon_lat(place):
    # The county is near the equator, where a degree of longitude hardly changes across it.
    return [round(30 + place[0] / 111_319.0, 7), round(place[1] / 110_574.3, 7)]


def stamp(seconds):
    return (START + datetime.timedelta(seconds=round(seconds))).isoformat()


ROADS = county()
ROADS_AT = collections.defaultdict(list)
for road_name, road_vertices in ROADS.items():
    for vertex_index, vertex in enumerate(road_vertices):
        ROADS_AT[vertex].append((road_name, vertex_index))


def wander(rng, hours):
    """Returns a truck's drives, each of which starts by turning off or turning around."""
    drives, place, now = [], rng.choice(list(ROADS_AT)), 0
    while now < hours * 3600:
        road, first = rng.choice(ROADS_AT[place])
        last = first + rng.randint(-8, 8)
        if not 0 <= last < len(ROADS[road]):
            continue
        if drives and road == drives[-1].road and (drives[-1].first < first) == (first < last):
            continue
        length = math.dist(place, ROADS[road][last])
        if length < 2 * BLOCK or road.startswith("frontage") and last < first:
            continue
        start = now + rng.choice([0, 0, 0, 20, 300])
        now = start + length / rng.uniform(7, 13)
        drives.append(Drive(road, first, last, start, now, rng.random() < 0.8))
        place = ROADS[road][last]
    return drives


def track(rng, drives, interval):
    """Returns noisy positions, with a few wild ones, and the times when the tracker was off."""
    positions, outages, now = [], [], 0
    for drive in drives:
        ends = list(zip(ROADS[drive.road][drive.first], ROADS[drive.road][drive.last]))
        while now < drive.end:
            share = max(now - drive.start, 0) / (drive.end - drive.start)
            noise = 300 if rng.random() < 0.005 else 10
            place = [a + (b - a) * share + rng.gauss(0, noise) for a, b in ends]
            positions.append([stamp(now), *lon_lat(place), "down" if drive.is_down else "up"])
            silence = rng.randint(200, 1200) if rng.random() < interval / 15_000 else interval
            if silence > interval:
                outages.append((now, now + silence))
            now += silence
    return positions, outages


def bill(rng, drives):
    """Yields each claim's kind, and the drive that it describes."""
    for drive in drives:
        if drive.is_down:
            yield "honest", drive
        lies = [("blade up", drive)]
        if drive.is_down:
            lies = [("twice", drive), ("reversed", drive._replace(first=drive.last, last=drive.first))]
            if drive.road.startswith("street"):
                lies.append(("parallel", drive._replace(road=drive.road.replace("street", "frontage"))))
        kind, lie = rng.choice(lies)

        # Another drive on that road at about that time could make the lie true.
        nearby = (each for each in drives if each.start - 900 < lie.end and lie.start < each.end + 900)
        if not any(each.road == lie.road and each is not drive for each in nearby):
            yield kind, lie


def write_roads():
    features = [
        {
            "type": "Feature",
            "properties": {"id": name, "oneway": name.startswith("frontage")},
            "geometry": {"type": "LineString", "coordinates": [lon_lat(each) for each in vertices]},
        }
        for name, vertices in ROADS.items()
    ]
    with open("roads.geojson", "w") as file:
        json.dump({"type": "FeatureCollection", "features": features}, file)


def write_sheet(name, columns, rows):
    with open(name, "w", newline="") as file:
        csv.writer(file).writerows([columns.split(), *rows])


def write_storm(trucks, hours, interval):
    """Returns each claim's kind, and whether an outage touches its times."""
    rng = random.Random(interval)
    positions, claims, truths = [], [], []
    for truck in range(trucks):
        drives = wander(rng, hours)
        reported, outages = track(rng, drives, interval)
        positions += [[truck, *each] for each in reported]
        for kind, drive in bill(rng, drives):
            vertices = ROADS[drive.road]
            ends = [math.dist(vertices[0], vertices[at]) / 1000 for at in (drive.first, drive.last)]
            direction = "forward" if drive.first < drive.last else "backward"
            times = [stamp(drive.start), stamp(drive.end)]
            claims.append([len(claims), "Acme", truck, drive.road, direction, *ends, *times])
            truths.append((kind, any(a <= drive.end and drive.start <= b for a, b in outages)))
    write_sheet("positions.csv", "truck time lon lat blade", positions)
    write_sheet("claims.csv", "claim contractor truck road direction from_km to_km start end", claims)
    return truths


def audit(trucks, hours, interval):
    """Checks the rules that always hold, and returns the share of each verdict for each kind."""
    truths = write_storm(trucks, hours, interval)
    command = [os.environ["PROGRAM"], "audit", "roads.geojson", "positions.csv", "claims.csv", "--csv"]
    started = time.monotonic()
    rows = list(csv.DictReader(subprocess.check_output(command, text=True).splitlines()))
    print(f"A position every {interval} s: {len(truths)} claims in {time.monotonic() - started:.1f} s")

    rows = [row for row in rows if row["verdict"] != "unclaimed"]
    assert len(rows) == len(truths)
    used = [each for row in rows if row["passes"] for each in row["passes"].split("; ")]
    assert len(used) == len(set(used)), "a pass supports two claims"

    counts, totals = collections.Counter(), collections.Counter()
    for row, (kind, has_outage) in zip(rows, truths):
        assert float(row["supported_km"]) <= float(row["claimed_km"]), row
        is_accused = float(row["contradicted_km"]) > 0 or row["verdict"] == "contradicted"
        assert not (has_outage and is_accused), row
        totals[kind] += 1
        counts[kind, row["verdict"]] += 1
        counts[kind, "accused"] += is_accused
    for kind in sorted(totals):
        print(f"  {kind}:", {verdict: n for (each, verdict), n in counts.items() if each == kind})
    return collections.Counter({key: n / totals[key[0]] for key, n in counts.items()})


def main():
    write_roads()
    if len(sys.argv) > 1:
        audit(*map(int, sys.argv[1:]))
        return

    # The sparser the positions, the more of each end of a pass goes unseen.
    for interval, least_supported in [(2, 0.9), (15, 0.9), (30, 0.9), (60, 0.8), (120, 0.55)]:
        shares = audit(20, 6, interval)
        assert shares["honest", "supported"] >= least_supported
        assert shares["honest", "contradicted"] == 0

        # A broken pass that is billed twice may be shared, which leaves both claims partial.
        assert shares["honest", "accused"] <= 0.002
        for lie in ["blade up", "twice", "reversed", "parallel"]:
            assert shares[lie, "supported"] == 0, lie
            assert shares[lie, "contradicted"] >= 0.5, lie


main()
