# Notes

## Open questions
- **Does a copy with an unclear market stay even if every market has the same successor?** SPEC.md
  makes no exception, so it stays, and is reported.
- **Which wins when a copy's location and its neighbors disagree?** Neither. The market is unclear.
- **What makes a shipment finished?** SPEC.md doesn't say. The history names the folders and the
  marker files that do, and one that names none is refused.

## Rules that must always hold
1. Only an exact copy of a known old edition is replaced. Nobody's edit is lost.
2. Files in finished shipments keep their bytes, even if they're linked to a copy that's updated.
3. A copy whose market is unclear stays as it is.
4. A buyer gets the latest edition of the same document for their own market, never another's.
5. Whatever fails, a copy is the whole old edition or the whole new one, under its own name.
6. The masters never change, and nothing does unless I ask for it with `--apply`.
