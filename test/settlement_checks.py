"""Checks settlements against the rules that always hold, and against settlement_model.py."""
import csv
import time

from program import audit, run
from settlement_model import settle_by_hand
from simulator import exact_cells, write_sheet

RATE = 3333  # in cents a kilometer


def settle(truths):
    """Settles the claims that were last audited, and checks the rules that always hold.

    Returns each claim's cents to pay, hold and refuse, and the start of its stand-in or "".
    """
    write_sheet("rates.csv", "contractor per_km", [["Acme", RATE / 100]])
    started = time.monotonic()
    sheet = run("settle", "roads.geojson", "positions.csv", "claims.csv", "rates.csv", "--csv")
    print(f"    settled in {time.monotonic() - started:.1f} s")
    rows, payments = list(csv.DictReader(sheet.splitlines())), []
    assert len(rows) == len(truths)
    for row, truth in zip(rows, truths):
        price, pay, hold, refuse = (int(row[each].replace(".", "")) for each in "price pay hold refuse".split())
        assert min(pay, hold, refuse) >= 0 and pay + hold + refuse == price, row
        assert not (truth.has_outage() and refuse), row
        payments.append((pay, hold, refuse, row["notes"].partition("may be the unclaimed pass at ")[2]))
    return payments


def expect_settled(truths):
    expected = settle_by_hand(*audit(truths, exact_cells), RATE)
    payments = settle(truths)
    for at, (payment, by_hand) in enumerate(zip(payments, expected)):
        assert payment == by_hand, (at, payment, by_hand)
    return payments


def expect_late_sheet_held(truths):
    """Honest rows lose nothing if they're on time, and keep most if they're 20 minutes late."""
    for seconds, most_refused in [(0, 0), (1200, 0.15)]:
        payments = expect_settled([each.billed_late(seconds) for each in truths])
        honest = [each for each, truth in zip(payments, truths) if truth.kind == "honest"]
        pay, hold, refuse = (sum(each[column] for each in honest) for column in range(3))
        print(f"    honest cents: pay {pay}, hold {hold}, refuse {refuse}")
        assert refuse <= most_refused * (pay + hold + refuse)
