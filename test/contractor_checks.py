"""Checks each contractor's reports against the whole ones."""
import csv
import random
import re
import time

from program import run
from simulator import write_sheet


def share_out_claims(names):
    """Gives the claims that were last audited to these contractors. The last bills only a few trucks."""
    rng = random.Random(1)
    with open("claims.csv", newline="") as file:
        columns, *rows = csv.reader(file)
    for row in rows:
        row[1] = rng.choice(names if int(row[2]) < 3 else names[:-1])
    write_sheet("claims.csv", " ".join(columns), rows)


def expect_totals(report, name, rows, columns):
    """The report's one row of totals has the sums of these columns."""
    [line] = report.split("\n\n")[-2].splitlines()[2:]
    sums = [sum(int(row[column].replace(".", "")) for row in rows) for column in columns.split()]
    assert line.startswith(name), line
    assert [int(each.replace(".", "")) for each in line[len(name) :].split()] == sums, line


def rows_for(name, rows, column):
    """The contractor's rows, without the ids of others' claims in this column of remarks."""
    own = [row for row in rows if row["contractor"] == name]
    ids = {row["claim"] for row in own}

    def cite(found):
        return found[0] if found[0] in ids else "another contractor's claim"

    def reworded(remarks):
        return "; ".join(dict.fromkeys(re.sub(r"(?<=supports )\d+", cite, remarks).split("; ")))

    return [{**row, column: reworded(row[column])} for row in own]


def expect_cut_by_hand():
    """A contractor's sheets are the whole sheets less the others' rows, though they share trucks."""
    rates = {"Acme": 145.5, "Birch Bros": 30, "Cedar": 52.25}
    share_out_claims(list(rates))
    write_sheet("rates.csv", "contractor per_km", rates.items())
    files = ["roads.geojson", "positions.csv", "claims.csv"]

    def sheet(*arguments):
        return list(csv.DictReader(run(*arguments, "--csv").splitlines()))

    findings, payments = sheet("audit", *files), sheet("settle", *files, "rates.csv")
    for name, rate in rates.items():
        started = time.monotonic()
        write_sheet("rates.csv", "contractor per_km", [[name, rate]])
        auditing = ["audit", *files, "--contractor", name]
        settling = ["settle", *files, "rates.csv", "--contractor", name]
        own, paid = rows_for(name, findings, "reasons"), rows_for(name, payments, "notes")
        trucks = {row["truck"] for row in own}
        unclaimed = [row for row in findings if row["verdict"] == "unclaimed" and row["truck"] in trucks]
        assert sheet(*auditing) == own + unclaimed, name
        assert sheet(*settling) == paid, name

        report, statement = run(*auditing), run(*settling)
        expect_totals(report, name, own, "claimed_km supported_km contradicted_km unchecked_km")
        expect_totals(statement, name, paid, "price pay hold refuse")
        assert not any(other in report + statement for other in rates if other != name), name
        print(f"    {name}: four reports of {len(own)} claims in {time.monotonic() - started:.1f} s")
