Payments
Claim  Contractor  Verdict               Rate  Price    Pay  Hold  Refuse
C6     Birch       supported            31.50  63.00  63.00  0.00    0.00
C7     Birch       impossible to check  31.50  63.00  63.00  0.00    0.00

Notes
Claim  Note
C7     no positions from 2027-01-05T03:34:00Z to 2027-01-05T04:00:00Z
C7     ruled pay: the foreman saw it plowed

Totals
Contractor   Price     Pay  Hold  Refuse
Birch       126.00  126.00  0.00    0.00

2 claims: pay 126.00, hold 0.00, refuse 0.00.
