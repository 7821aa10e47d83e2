"""A plain model of settling, written from README.md. It shares no code with the program."""
import datetime
import math

from program import meters


def meters_in(row):
    ends = (map(meters, each.split("-")) for each in row["stretch_km"].split())
    return {meter for low, high in ends for meter in range(low, high)}


def seconds_apart(row, other):
    first_end, last_start = min(row["end"], other["end"]), max(row["start"], other["start"])
    end, start = (datetime.datetime.fromisoformat(each[:19]) for each in (first_end, last_start))
    return max((start - end).total_seconds(), 0)


def may_stand_in(work, row):
    return (
        row["verdict"] == "contradicted"
        and all(work[column] == row[column] for column in ["truck", "road", "direction"])
        and seconds_apart(work, row) <= 7200
        and 100 * len(meters_in(work) & meters_in(row)) >= 80 * len(meters_in(row))
    )


def settle_by_hand(rows, unclaimed, rate):
    """Yields what `settle` should return, going only by the audit's sheet."""
    used = {each for row in rows for each in row["passes"].split("; ")}
    free = [work for work in unclaimed if work["passes"] not in used]
    for row in rows:
        claimed, paid, held = (meters(row[f"{each}_km"]) for each in ["claimed", "supported", "unchecked"])
        fitting, stand_in = [work for work in free if may_stand_in(work, row)], ""
        if fitting:
            nearest = min(fitting, key=lambda work: (seconds_apart(work, row), work["start"]))
            free.remove(nearest)
            held, stand_in = claimed, nearest["start"]
        elif row["verdict"] == "supported" or (row["verdict"] == "partial" and held <= 100):
            paid, held = paid + held, 0
        elif row["verdict"] == "contradicted" and held <= 100:
            held = 0
        pay, kept, price = (math.floor(each * rate / 1000 + 0.5) for each in (paid, paid + held, claimed))
        yield pay, kept - pay, price - kept, stand_in
