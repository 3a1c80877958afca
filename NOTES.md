# Notes

## Open questions about the spec
- **What is a row that the model "describes poorly"?** We take it to be one that the model can't rebuild: it lies more than three times as far from its rebuilt self as the training rows typically do (the caller can change the three), or it has a new value in a column that was constant. A row that's extreme but follows the usual pattern is rebuilt well, and isn't flagged.
- **Is a column that barely moves constant?** We say no: only one whose values are all equal. So with scaling on, a column that holds just 0.3 and 0.1 + 0.2 counts as much as any other.
- **Does "scoring" mean a row's coordinates, as in some textbooks?** The spec lists it beside projecting, so we take it to mean measuring how well the model describes the row.

## Rules that must always hold
1. The components are the perpendicular directions in which my table spreads most, widest first.
2. I get the share of variation that I asked for, and no more components than that takes.
3. A constant column is listed by name, and changes nothing about the components.
4. The same table gives the same signs, whatever order its rows are in.
5. A new row is measured against the training data's centering and scaling, and never changes the model.
6. A row that the model can't rebuild is flagged, and rounding alone never gets one flagged.
7. Bad input is refused with a reason. I never get a NaN or an infinity in place of an answer.

## Other rules
