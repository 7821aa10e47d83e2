Claims (km)
Claim  Truck  Road         Direction  Verdict              Claimed  Supported  Contradicted  Unchecked
C1     T1     Main St      east       supported              3.000      2.978         0.000      0.022
C2     T1     Main St      east       contradicted           3.000      0.000         2.986      0.014
C3     T1     Frontage Rd  east       contradicted           2.000      0.000         2.000      0.000
C4     T1     Main St      west       contradicted           1.000      0.000         0.583      0.417
C5     T1     North Rd     west       partial                2.000      0.806         0.903      0.291
C6     T2     Frontage Rd  east       supported              2.000      1.983         0.000      0.017
C7     T2     North Rd     west       impossible to check    2.000      0.000         0.000      2.000

Where claims fall short
Claim  Reason
C2     the pass at that time already supports C1
C3     the truck's route leaves out a claimed stretch
C4     the blade was up
C4     a stretch was driven, but the positions don't show whether it was plowed
C5     the blade was up
C5     a stretch was driven, but the positions don't show whether it was plowed
C7     no positions from 2027-01-05T03:34:00Z to 2027-01-05T04:00:00Z

Unclaimed work (km)
Truck  Road      Direction  Start                 End                   Stretch      Plowed
T1     East Ave  forward    2027-01-05T03:07:00Z  2027-01-05T03:07:40Z  0.198-0.600   0.402
T2     East Ave  forward    2027-01-05T03:33:20Z  2027-01-05T03:33:30Z  0.030-0.134   0.104

Totals (km)
Contractor  Claimed  Supported  Contradicted  Unchecked
Northland    11.000      3.784         6.472      0.744
Birch         4.000      1.983         0.000      2.017

7 claims: 2 supported, 1 partial, 3 contradicted, 1 impossible to check. 2 passes have unclaimed work.
