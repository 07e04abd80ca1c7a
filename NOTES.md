# Notes

## Open questions
The spec is silent on these. Each says what the program does until the owner decides.

- **Did any collector start numbering again?** Field numbers are taken to run forward for life, within one series. A restart has to be marked in the catalog, or it's reported as many clashes.
- **How much evidence is enough for blame?** A record is blamed only when it's outvoted two to one (see below). That a slip fits one of two records doesn't make it the wrong one.
- **What if a correction has no record on one side,** as for a collector's first specimen? It's still suggested if it fits all the records that there are, and the report says that the side is empty.

## Rules that must always hold
1. A record is never called impossible while there's a day in its date that no other record rules out. Another record's partial date gets the same benefit of the doubt.
2. Two records of one collector that can't both be right are never passed over in silence.
3. When either of two records could be wrong, neither is blamed, and both are shown.
4. A suggested correction fits the collector's records on both sides, by travel and by field number, on one and the same day. Only records that are themselves blamed, or in doubt with the same date and place, are left out of that check.
5. One collector's records are never held against another's, and all of a collector's aliases count as one person.
6. The order of the catalog's rows never changes who is blamed.
7. Nothing is skipped silently: a cell that can't be read is reported, and the files are never changed.
