Payments
Claim  Contractor  Verdict               Rate   Price     Pay   Hold  Refuse
C1     Northland   supported            45.50  136.50  136.50   0.00    0.00
C2     Northland   contradicted         45.50  136.50    0.00   0.00  136.50
C3     Northland   contradicted         40.00   80.00    0.00   0.00   80.00
C4     Northland   contradicted         45.50   45.50    0.00  18.97   26.53
C5     Northland   partial              40.00   80.00   32.24  11.64   36.12
C6     Birch       supported            31.50   63.00   63.00   0.00    0.00
C7     Birch       impossible to check  31.50   63.00   63.00   0.00    0.00

Notes
Claim  Note
C2     the pass at that time already supports C1
C3     the truck's route leaves out a claimed stretch
C4     the blade was up
C4     a stretch was driven, but the positions don't show whether it was plowed
C5     the blade was up
C5     a stretch was driven, but the positions don't show whether it was plowed
C7     no positions from 2027-01-05T03:34:00Z to 2027-01-05T04:00:00Z
C7     ruled pay: the foreman saw it plowed

Totals
Contractor   Price     Pay   Hold  Refuse
Northland   478.50  168.74  30.61  279.15
Birch       126.00  126.00   0.00    0.00

7 claims: pay 294.74, hold 30.61, refuse 279.15.
