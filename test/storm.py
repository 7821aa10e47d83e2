#!/usr/bin/env python3
"""Simulates storms whose truth is known, and compares the built program's answers with it.

With the arguments COUNTY TRUCKS HOURS SECONDS, it audits and settles one storm of that size instead.
"""
import sys

import counties
from audit_checks import expect_drivable, expect_right, expect_unbilled_listed, verdict_shares
from contractor_checks import expect_cut_by_hand
from program import fitted_stretches
from settlement_checks import expect_late_sheet_held, settle
from simulator import exact_cells, handwritten_cells, write_storm


def simulate(county, trucks, hours, interval):
    """Returns the truth of a new storm's claims, and its fitted routes."""
    print(f"In the {county.name}, a position every {interval} s:")
    truths, stretches = write_storm(county, trucks, hours, interval), fitted_stretches()
    expect_drivable(county, stretches)
    return truths, stretches


def main():
    if len(sys.argv) > 1:
        truths, stretches = simulate(getattr(counties, sys.argv[1])(), *map(int, sys.argv[2:]))
        verdict_shares(truths, exact_cells, stretches)
        settle(truths)
        expect_cut_by_hand()
        return

    # The sparser the positions, the more of each end of a pass goes unseen. Drives in the hills are
    # shorter, so their ends are more of them.
    for county, least_supported in [
        (counties.grid(), {2: 0.9, 15: 0.9, 30: 0.9, 60: 0.8, 120: 0.55}),
        (counties.hills(), {2: 0.9, 15: 0.9, 30: 0.85, 60: 0.75}),
    ]:
        for interval, least in least_supported.items():
            truths, stretches = simulate(county, 20, 6, interval)
            for cells in [exact_cells, handwritten_cells]:
                expect_right(verdict_shares(truths, cells, stretches), least)
            expect_unbilled_listed(truths, interval)

    # Here a truck can go up a dead end and back between two positions, so some verdicts are wrong.
    truths, stretches = simulate(counties.hills(), 20, 6, 120)
    shares = verdict_shares(truths, exact_cells, stretches)
    assert shares["honest", "supported"] >= 0.5 and shares["honest", "accused"] <= 0.01

    for county in [counties.grid(), counties.hills()]:
        truths, _ = simulate(county, 20, 6, 30)
        expect_late_sheet_held(truths)
        expect_cut_by_hand()


main()
