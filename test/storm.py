#!/usr/bin/env python3
"""Simulates storms whose truth is known, and compares the built program's verdicts with it.

Trucks wander each of the counties in counties.py, and bill what they plowed along with several
kinds of lie.

With the arguments COUNTY TRUCKS HOURS SECONDS, it audits and settles one storm of that size instead.
"""
import collections
import csv
import datetime
import json
import math
import os
import random
import re
import subprocess
import sys
import time

import counties

START = datetime.datetime(2027, 1, 5, tzinfo=datetime.timezone.utc)
TOP_SPEED = 13  # in meters a second
ONE_METER = 1e-5  # in degrees, roughly
RATE = 3333  # in cents a kilometer


class Drive(collections.namedtuple("Drive", "road first last start end is_down")):
    """`first` and `last` are meters along the road, and `start` and `end` are seconds."""

    def is_forward(self):
        return self.first < self.last

    def direction(self):
        return "forward" if self.is_forward() else "backward"


class Truth(collections.namedtuple("Truth", "kind truck drive outages is_alone")):
    """A claim, and what's really so."""

    def has_outage(self):
        return any(a <= self.drive.end and self.drive.start <= b for a, b in self.outages)

    def billed_late(self, seconds):
        drive = self.drive
        return self._replace(drive=drive._replace(start=drive.start + seconds, end=drive.end + seconds))


def lon_lat(place):
    # The county is near the equator, where a degree of longitude hardly changes across it.
    return [round(30 + place[0] / 111_319.0, 7), round(place[1] / 110_574.3, 7)]


def stamp(seconds):
    return (START + datetime.timedelta(seconds=round(seconds))).isoformat()


def wander(rng, county, hours):
    """Returns a truck's drives. Each is a lap of a ring, or starts by turning off or around."""
    drives, place, now = [], rng.choice(list(county.roads_at)), 0
    while now < hours * 3600:
        road, stop = rng.choice(county.roads_at[place])
        stops, passed = county.stops[road], rng.randint(-county.max_stops, county.max_stops)
        if passed == 0 or not road.allows(passed > 0):
            continue
        first = road.offsets[stops[stop]]
        if road.is_ring:
            last, goal = first + math.copysign(road.length, passed), place
        elif not 0 <= stop + passed < len(stops):
            continue
        elif drives and road is drives[-1].road and drives[-1].is_forward() == (passed > 0):
            continue
        else:
            last, goal = road.offsets[stops[stop + passed]], road.vertices[stops[stop + passed]]
        if abs(last - first) < county.shortest_drive:
            continue
        start = now + rng.choice([0, 0, 0, 20, 300])
        now = start + abs(last - first) / rng.uniform(7, TOP_SPEED)
        drives.append(Drive(road, first, last, start, now, rng.random() < 0.8))
        place = goal
    return drives


def track(rng, drives, interval):
    """Returns noisy positions, with a few wild ones, and the times when the tracker was off."""
    positions, outages, now = [], [], 0
    for drive in drives:
        while now < drive.end:
            share = max(now - drive.start, 0) / (drive.end - drive.start)
            noise = 300 if rng.random() < 0.005 else 10
            true_place = drive.road.place_at(drive.first + (drive.last - drive.first) * share)
            place = [each + rng.gauss(0, noise) for each in true_place]
            positions.append([stamp(now), *lon_lat(place), "down" if drive.is_down else "up"])
            silence = rng.randint(200, 1200) if rng.random() < interval / 15_000 else interval
            if silence > interval:
                outages.append((now, now + silence))
            now += silence
    return positions, outages


def is_alone(drive, road, drives):
    """Whether the truck made no other drive on this road at about that time."""
    nearby = (each for each in drives if each.start - 900 < drive.end and drive.start < each.end + 900)
    return not any(each.road is road and each is not drive for each in nearby)


def bill(rng, county, drives):
    """Yields each claim's kind, and the drive that it describes."""
    for drive in drives:
        if drive.is_down:
            yield "honest", drive
        lies = [("blade up", drive)]
        if drive.is_down:
            lies = [("twice", drive), ("reversed", drive._replace(first=drive.last, last=drive.first))]
            if drive.road.name.startswith("street"):
                frontage = county.roads[drive.road.name.replace("street", "frontage")]
                lies.append(("parallel", drive._replace(road=frontage)))
        kind, lie = rng.choice(lies)

        # Another drive on that road at about that time could make the lie true.
        if is_alone(drive, lie.road, drives):
            yield kind, lie


def exact_cells(drive):
    return [drive.direction(), stamp(drive.start), stamp(drive.end)]


def handwritten_cells(drive):
    """A compass heading if the road has one, and times in minutes that are up to 4.5 off."""
    (x, y), (last_x, last_y) = drive.road.vertices[0], drive.road.vertices[-1]
    sign = 1 if drive.is_forward() else -1
    east, north = sign * (last_x - x), sign * (last_y - y)
    toward = {"Eastbound": east, "west": -east, "North": north, "southbound": -north}
    heading = drive.direction() if drive.road.is_ring else max(toward, key=toward.get)

    # A drive that is billed twice gets the same times twice, or nothing would say which is the lie.
    rng = random.Random(drive.start)
    times = sorted(round(each / 60 + rng.uniform(-4, 4)) * 60 for each in (drive.start, drive.end))
    return [heading, *map(stamp, times)]


def write_roads(county):
    features = [
        {
            "type": "Feature",
            "properties": {"id": road.name, "oneway": road.oneway},
            "geometry": {"type": "LineString", "coordinates": [lon_lat(each) for each in road.vertices]},
        }
        for road in county.roads.values()
    ]
    with open("roads.geojson", "w") as file:
        json.dump({"type": "FeatureCollection", "features": features}, file)


def write_sheet(name, columns, rows):
    with open(name, "w", newline="") as file:
        csv.writer(file).writerows([columns.split(), *rows])


def write_storm(county, trucks, hours, interval):
    """Writes the roads and positions, and returns the truth of each claim."""
    rng = random.Random(interval)
    positions, truths = [], []
    for truck in range(trucks):
        drives = wander(rng, county, hours)
        reported, outages = track(rng, drives, interval)
        positions += [[truck, *each] for each in reported]
        for kind, drive in bill(rng, county, drives):
            alone = is_alone(drive, drive.road, drives)
            truths.append(Truth(kind, str(truck), drive, outages, alone))
    write_roads(county)
    write_sheet("positions.csv", "truck time lon lat blade", positions)
    return truths


def write_claims(truths, cells):
    rows = []
    for _, truck, drive, *_ in truths:
        ends = ["", ""] if drive.road.is_ring else [drive.first / 1000, drive.last / 1000]
        rows.append([len(rows), "Acme", truck, drive.road.name, *ends, *cells(drive)])
    write_sheet("claims.csv", "claim contractor truck road from_km to_km direction start end", rows)


def run(*arguments):
    return subprocess.check_output([os.environ["PROGRAM"], *arguments], text=True)


def fitted_stretches():
    """What `routes` prints, with the two ends of each stretch beside its properties."""
    features = json.loads(run("routes", "roads.geojson", "positions.csv"))["features"]
    lines = [each["geometry"]["coordinates"] for each in features]
    return [dict(each["properties"], ends=(line[0], line[-1])) for each, line in zip(features, lines)]


def expect_drivable(county, stretches):
    """Checks the routes against the county as it was made up, and not as the program read it."""
    for stretch in stretches:
        is_forward = stretch["from_m"] < stretch["to_m"]
        assert county.roads[stretch["road"]].allows(is_forward), stretch

    for left, entered in zip(stretches, stretches[1:]):
        if (left["truck"], left["route"]) != (entered["truck"], entered["route"]):
            continue
        if (left["road"], left["to_m"]) == (entered["road"], entered["from_m"]):
            continue
        junctions = county.stop_places(left["road"]) & county.stop_places(entered["road"])
        ends = left["ends"][1], entered["ends"][0]
        assert any(
            all(math.dist(lon_lat(junction), end) < ONE_METER for end in ends) for junction in junctions
        ), (left, entered)


def audit(truths, cells):
    """Returns the rows that are printed for the claims, and those for unclaimed work."""
    write_claims(truths, cells)
    started = time.monotonic()
    sheet = run("audit", "roads.geojson", "positions.csv", "claims.csv", "--csv")
    print(f"  {len(truths)} claims, with {cells.__name__}, in {time.monotonic() - started:.1f} s")
    rows = list(csv.DictReader(sheet.splitlines()))
    judged = [row for row in rows if row["verdict"] != "unclaimed"]
    assert len(judged) == len(truths)
    return judged, [row for row in rows if row["verdict"] == "unclaimed"]


def meters(kilometers):
    return round(float(kilometers or 0) * 1000)


def expect_balanced(rows, stretches):
    """What a truck plowed on a road is supported or unclaimed, once, but for 100 m of each pass."""
    left, noise = collections.Counter(), collections.Counter()
    for stretch in stretches:
        if stretch["blade"] == "down":
            left[stretch["truck"], stretch["road"]] += abs(stretch["to_m"] - stretch["from_m"])
            noise[stretch["truck"], stretch["road"]] += 100
    for row in rows:
        left[row["truck"], row["road"]] -= meters(row["supported_km"]) + meters(row["unclaimed_km"])
    for key, length in left.items():
        assert 0 <= length <= noise[key], (key, length)


def is_about(row, truth):
    drive = truth.drive
    return (
        (row["truck"], row["road"]) == (truth.truck, drive.road.name)
        and row["direction"] == drive.direction()
        and row["start"][:19] <= stamp(drive.end)[:19]
        and stamp(drive.start)[:19] <= row["end"][:19]
    )


def expect_unbilled_listed(truths, interval):
    """Bills nothing that's false, and leaves out some drives, which have to come back unclaimed."""
    billed, unbilled = [], []
    for at, truth in enumerate(each for each in truths if each.kind == "honest"):
        (unbilled if truth.is_alone and at % 3 == 0 else billed).append(truth)
    _, unclaimed = audit(billed, exact_cells)

    # Each end of a drive may be hidden by noise, and by what is driven between two positions.
    hidden = 2 * (50 + TOP_SPEED * interval)
    plowed, found = 0, 0
    for truth in unbilled:
        length = abs(truth.drive.last - truth.drive.first)
        listed = sum(meters(row["unclaimed_km"]) for row in unclaimed if is_about(row, truth))
        assert truth.has_outage() or listed >= length - hidden, (truth, listed)
        plowed, found = plowed + length, found + listed

    # A wild position that lands on a road looks like a trip there, and sparse ones can fit the wrong
    # road. So a little is listed that was never plowed.
    others = sum(meters(row["unclaimed_km"]) for row in unclaimed) - found
    print(f"    {len(unbilled)} unbilled, of {plowed:.0f} m: {found} m listed, {others} m besides")
    assert 0 < found <= plowed and others <= plowed * (0.02 if interval <= 60 else 0.1)


def verdict_shares(truths, cells, stretches):
    """Checks the rules that always hold, and returns the share of each verdict for each kind."""
    rows, unclaimed = audit(truths, cells)
    expect_balanced(rows + unclaimed, stretches)
    used = [each for row in rows if row["passes"] for each in row["passes"].split("; ")]
    assert len(used) == len(set(used)), "a pass supports two claims"

    counts, totals = collections.Counter(), collections.Counter()
    for row, truth in zip(rows, truths):
        kind = truth.kind
        assert float(row["supported_km"]) <= float(row["claimed_km"]), row
        is_accused = float(row["contradicted_km"]) > 0 or row["verdict"] == "contradicted"
        assert not (truth.has_outage() and is_accused), row
        totals[kind] += 1
        counts[kind, row["verdict"]] += 1
        counts[kind, "accused"] += is_accused
    for kind in sorted(totals):
        print(f"    {kind}:", {verdict: n for (each, verdict), n in counts.items() if each == kind})
    return collections.Counter({key: n / totals[key[0]] for key, n in counts.items()})


def expect_right(shares, least_supported):
    assert shares["honest", "supported"] >= least_supported
    assert shares["honest", "accused"] == 0
    assert shares["twice", "partial"] == 0
    for lie in {kind for kind, _ in shares} - {"honest"}:
        assert shares[lie, "supported"] == 0, lie
        assert shares[lie, "contradicted"] >= 0.5, lie


def settle(truths):
    """Settles the claims that were last audited, and checks the rules that always hold.

    Returns each claim's cents to pay, hold and refuse, and the start of its stand-in or "".
    """
    write_sheet("rates.csv", "contractor per_km", [["Acme", RATE / 100]])
    started = time.monotonic()
    sheet = run("settle", "roads.geojson", "positions.csv", "claims.csv", "rates.csv", "--csv")
    print(f"    settled in {time.monotonic() - started:.1f} s")
    rows, payments = list(csv.DictReader(sheet.splitlines())), []
    assert len(rows) == len(truths)
    for row, truth in zip(rows, truths):
        price, pay, hold, refuse = (int(row[each].replace(".", "")) for each in "price pay hold refuse".split())
        assert min(pay, hold, refuse) >= 0 and pay + hold + refuse == price, row
        assert not (truth.has_outage() and refuse), row
        payments.append((pay, hold, refuse, row["notes"].partition("may be the unclaimed pass at ")[2]))
    return payments


def meters_in(row):
    ends = (map(meters, each.split("-")) for each in row["stretch_km"].split())
    return {meter for low, high in ends for meter in range(low, high)}


def seconds_apart(row, other):
    first_end, last_start = min(row["end"], other["end"]), max(row["start"], other["start"])
    end, start = (datetime.datetime.fromisoformat(each[:19]) for each in (first_end, last_start))
    return max((start - end).total_seconds(), 0)


def may_stand_in(work, row):
    return (
        row["verdict"] == "contradicted"
        and all(work[column] == row[column] for column in ["truck", "road", "direction"])
        and seconds_apart(work, row) <= 7200
        and 100 * len(meters_in(work) & meters_in(row)) >= 80 * len(meters_in(row))
    )


def settle_by_hand(rows, unclaimed):
    """Yields what `settle` should return, going only by the audit's sheet."""
    used = {each for row in rows for each in row["passes"].split("; ")}
    free = [work for work in unclaimed if work["passes"] not in used]
    for row in rows:
        claimed, paid, held = (meters(row[f"{each}_km"]) for each in ["claimed", "supported", "unchecked"])
        fitting, stand_in = [work for work in free if may_stand_in(work, row)], ""
        if fitting:
            nearest = min(fitting, key=lambda work: (seconds_apart(work, row), work["start"]))
            free.remove(nearest)
            held, stand_in = claimed, nearest["start"]
        elif row["verdict"] == "supported" or (row["verdict"] == "partial" and held <= 100):
            paid, held = paid + held, 0
        elif row["verdict"] == "contradicted" and held <= 100:
            held = 0
        pay, kept, price = (math.floor(each * RATE / 1000 + 0.5) for each in (paid, paid + held, claimed))
        yield pay, kept - pay, price - kept, stand_in


def expect_settled(truths):
    expected = settle_by_hand(*audit(truths, exact_cells))
    payments = settle(truths)
    for at, (payment, by_hand) in enumerate(zip(payments, expected)):
        assert payment == by_hand, (at, payment, by_hand)
    return payments


def expect_late_sheet_held(truths):
    """Honest rows lose nothing if they're on time, and keep most if they're 20 minutes late."""
    for seconds, most_refused in [(0, 0), (1200, 0.15)]:
        payments = expect_settled([each.billed_late(seconds) for each in truths])
        honest = [each for each, truth in zip(payments, truths) if truth.kind == "honest"]
        pay, hold, refuse = (sum(each[column] for each in honest) for column in range(3))
        print(f"    honest cents: pay {pay}, hold {hold}, refuse {refuse}")
        assert refuse <= most_refused * (pay + hold + refuse)


def share_out_claims(names):
    """Gives the claims that were last audited to these contractors. The last bills only a few trucks."""
    rng = random.Random(1)
    with open("claims.csv", newline="") as file:
        columns, *rows = csv.reader(file)
    for row in rows:
        row[1] = rng.choice(names if int(row[2]) < 3 else names[:-1])
    write_sheet("claims.csv", " ".join(columns), rows)


def expect_totals(report, name, rows, columns):
    """The report's one row of totals has the sums of these columns."""
    [line] = report.split("\n\n")[-2].splitlines()[2:]
    sums = [sum(int(row[column].replace(".", "")) for row in rows) for column in columns.split()]
    assert line.startswith(name), line
    assert [int(each.replace(".", "")) for each in line[len(name) :].split()] == sums, line


def rows_for(name, rows, column):
    """The contractor's rows, without the ids of others' claims in this column of remarks."""
    own = [row for row in rows if row["contractor"] == name]
    ids = {row["claim"] for row in own}

    def cite(found):
        return found[0] if found[0] in ids else "another contractor's claim"

    def reworded(remarks):
        return "; ".join(dict.fromkeys(re.sub(r"(?<=supports )\d+", cite, remarks).split("; ")))

    return [{**row, column: reworded(row[column])} for row in own]


def expect_cut_by_hand():
    """A contractor's sheets are the whole sheets less the others' rows, though they share trucks."""
    rates = {"Acme": 145.5, "Birch Bros": 30, "Cedar": 52.25}
    share_out_claims(list(rates))
    write_sheet("rates.csv", "contractor per_km", rates.items())
    files = ["roads.geojson", "positions.csv", "claims.csv"]

    def sheet(*arguments):
        return list(csv.DictReader(run(*arguments, "--csv").splitlines()))

    findings, payments = sheet("audit", *files), sheet("settle", *files, "rates.csv")
    for name, rate in rates.items():
        started = time.monotonic()
        write_sheet("rates.csv", "contractor per_km", [[name, rate]])
        auditing = ["audit", *files, "--contractor", name]
        settling = ["settle", *files, "rates.csv", "--contractor", name]
        own, paid = rows_for(name, findings, "reasons"), rows_for(name, payments, "notes")
        trucks = {row["truck"] for row in own}
        unclaimed = [row for row in findings if row["verdict"] == "unclaimed" and row["truck"] in trucks]
        assert sheet(*auditing) == own + unclaimed, name
        assert sheet(*settling) == paid, name

        report, statement = run(*auditing), run(*settling)
        expect_totals(report, name, own, "claimed_km supported_km contradicted_km unchecked_km")
        expect_totals(statement, name, paid, "price pay hold refuse")
        assert not any(other in report + statement for other in rates if other != name), name
        print(f"    {name}: four reports of {len(own)} claims in {time.monotonic() - started:.1f} s")


def simulate(county, trucks, hours, interval):
    """Returns the truth of a new storm's claims, and its fitted routes."""
    print(f"In the {county.name}, a position every {interval} s:")
    truths, stretches = write_storm(county, trucks, hours, interval), fitted_stretches()
    expect_drivable(county, stretches)
    return truths, stretches


def main():
    if len(sys.argv) > 1:
        truths, stretches = simulate(getattr(counties, sys.argv[1])(), *map(int, sys.argv[2:]))
        verdict_shares(truths, exact_cells, stretches)
        settle(truths)
        expect_cut_by_hand()
        return

    # The sparser the positions, the more of each end of a pass goes unseen. Drives in the hills are
    # shorter, so their ends are more of them.
    for county, least_supported in [
        (counties.grid(), {2: 0.9, 15: 0.9, 30: 0.9, 60: 0.8, 120: 0.55}),
        (counties.hills(), {2: 0.9, 15: 0.9, 30: 0.85, 60: 0.75}),
    ]:
        for interval, least in least_supported.items():
            truths, stretches = simulate(county, 20, 6, interval)
            for cells in [exact_cells, handwritten_cells]:
                expect_right(verdict_shares(truths, cells, stretches), least)
            expect_unbilled_listed(truths, interval)

    # Here a truck can go up a dead end and back between two positions, so some verdicts are wrong.
    truths, stretches = simulate(counties.hills(), 20, 6, 120)
    shares = verdict_shares(truths, exact_cells, stretches)
    assert shares["honest", "supported"] >= 0.5 and shares["honest", "accused"] <= 0.01

    for county in [counties.grid(), counties.hills()]:
        truths, _ = simulate(county, 20, 6, 30)
        expect_late_sheet_held(truths)
        expect_cut_by_hand()


main()
