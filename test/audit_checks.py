"""Checks the routes, verdicts and unclaimed work against a storm's truth."""
import collections
import math

from program import audit, meters
from simulator import TOP_SPEED, exact_cells, lon_lat, stamp

ONE_METER = 1e-5  # in degrees, roughly


def expect_drivable(county, stretches):
    """Checks the routes against the county as it was made up, and not as the program read it."""
    for stretch in stretches:
        is_forward = stretch["from_m"] < stretch["to_m"]
        assert county.roads[stretch["road"]].allows(is_forward), stretch

    for left, entered in zip(stretches, stretches[1:]):
        if (left["truck"], left["route"]) != (entered["truck"], entered["route"]):
            continue
        if (left["road"], left["to_m"]) == (entered["road"], entered["from_m"]):
            continue
        junctions = county.stop_places(left["road"]) & county.stop_places(entered["road"])
        ends = left["ends"][1], entered["ends"][0]
        assert any(
            all(math.dist(lon_lat(junction), end) < ONE_METER for end in ends) for junction in junctions
        ), (left, entered)


def expect_balanced(rows, stretches):
    """What a truck plowed on a road is supported or unclaimed, once, but for 100 m of each pass."""
    left, noise = collections.Counter(), collections.Counter()
    for stretch in stretches:
        if stretch["blade"] == "down":
            left[stretch["truck"], stretch["road"]] += abs(stretch["to_m"] - stretch["from_m"])
            noise[stretch["truck"], stretch["road"]] += 100
    for row in rows:
        left[row["truck"], row["road"]] -= meters(row["supported_km"]) + meters(row["unclaimed_km"])
    for key, length in left.items():
        assert 0 <= length <= noise[key], (key, length)


def is_about(row, truth):
    drive = truth.drive
    return (
        (row["truck"], row["road"]) == (truth.truck, drive.road.name)
        and row["direction"] == drive.direction()
        and row["start"][:19] <= stamp(drive.end)[:19]
        and stamp(drive.start)[:19] <= row["end"][:19]
    )


def expect_unbilled_listed(truths, interval):
    """Bills nothing that's false, and leaves out some drives, which have to come back unclaimed."""
    billed, unbilled = [], []
    for at, truth in enumerate(each for each in truths if each.kind == "honest"):
        (unbilled if truth.is_alone and at % 3 == 0 else billed).append(truth)
    _, unclaimed = audit(billed, exact_cells)

    # Each end of a drive may be hidden by noise, and by what is driven between two positions.
    hidden = 2 * (50 + TOP_SPEED * interval)
    plowed, found = 0, 0
    for truth in unbilled:
        length = abs(truth.drive.last - truth.drive.first)
        listed = sum(meters(row["unclaimed_km"]) for row in unclaimed if is_about(row, truth))
        assert truth.has_outage() or listed >= length - hidden, (truth, listed)
        plowed, found = plowed + length, found + listed

    # A wild position that lands on a road looks like a trip there, and sparse ones can fit the wrong
    # road. So a little is listed that was never plowed.
    others = sum(meters(row["unclaimed_km"]) for row in unclaimed) - found
    print(f"    {len(unbilled)} unbilled, of {plowed:.0f} m: {found} m listed, {others} m besides")
    assert 0 < found <= plowed and others <= plowed * (0.02 if interval <= 60 else 0.1)


def verdict_shares(truths, cells, stretches):
    """Checks the rules that always hold, and returns the share of each verdict for each kind."""
    rows, unclaimed = audit(truths, cells)
    expect_balanced(rows + unclaimed, stretches)
    used = [each for row in rows if row["passes"] for each in row["passes"].split("; ")]
    assert len(used) == len(set(used)), "a pass supports two claims"

    counts, totals = collections.Counter(), collections.Counter()
    for row, truth in zip(rows, truths):
        kind = truth.kind
        assert float(row["supported_km"]) <= float(row["claimed_km"]), row
        is_accused = float(row["contradicted_km"]) > 0 or row["verdict"] == "contradicted"
        assert not (truth.has_outage() and is_accused), row
        totals[kind] += 1
        counts[kind, row["verdict"]] += 1
        counts[kind, "accused"] += is_accused
    for kind in sorted(totals):
        print(f"    {kind}:", {verdict: n for (each, verdict), n in counts.items() if each == kind})
    return collections.Counter({key: n / totals[key[0]] for key, n in counts.items()})


def expect_right(shares, least_supported):
    assert shares["honest", "supported"] >= least_supported
    assert shares["honest", "accused"] == 0
    assert shares["twice", "partial"] == 0
    for lie in {kind for kind, _ in shares} - {"honest"}:
        assert shares[lie, "supported"] == 0, lie
        assert shares[lie, "contradicted"] >= 0.5, lie
