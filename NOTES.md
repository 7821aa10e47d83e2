# Notes

## Open questions
- SPEC.md gives no file formats. Roads are GeoJSON, and positions and claims are CSV.

## Rules that must always hold
1. A truck's route uses only connected roads, in their allowed directions.
2. One observed pass supports at most one claim.
3. A claim's supported length never exceeds its claimed length.
4. A long gap in positions is never treated as proof that work was skipped.
5. Only the claimed truck's blade-down work, on the claimed road, in the claimed direction and at
   the claimed time, supports a claim.
6. Every claim gets one verdict, and plowing that supports no claim is listed.
