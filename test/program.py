"""Runs the built program, $PROGRAM, on the files in the current folder, and reads what it prints."""
import csv
import json
import os
import subprocess
import time

from simulator import write_claims


def run(*arguments):
    return subprocess.check_output([os.environ["PROGRAM"], *arguments], text=True)


def fitted_stretches():
    """What `routes` prints, with the two ends of each stretch beside its properties."""
    features = json.loads(run("routes", "roads.geojson", "positions.csv"))["features"]
    lines = [each["geometry"]["coordinates"] for each in features]
    return [dict(each["properties"], ends=(line[0], line[-1])) for each, line in zip(features, lines)]


def audit(truths, cells):
    """Returns the rows that are printed for the claims, and those for unclaimed work."""
    write_claims(truths, cells)
    started = time.monotonic()
    sheet = run("audit", "roads.geojson", "positions.csv", "claims.csv", "--csv")
    print(f"  {len(truths)} claims, with {cells.__name__}, in {time.monotonic() - started:.1f} s")
    rows = list(csv.DictReader(sheet.splitlines()))
    judged = [row for row in rows if row["verdict"] != "unclaimed"]
    assert len(judged) == len(truths)
    return judged, [row for row in rows if row["verdict"] == "unclaimed"]


def meters(kilometers):
    return round(float(kilometers or 0) * 1000)
