# Notes

## Rules that must always hold
1. A record with a covered day is never called impossible while there's a day, from its first covered one to its last, that no other record rules out. Another record's partial date gets the same benefit of the doubt. If a collector has no periods, every day counts as covered.
2. Two records of one collector that can't both be right are never passed over in silence. When either could be wrong, neither is blamed and both are shown, even if both are ticked.
3. A record with no covered day is always blamed, and never changes who else is blamed or in doubt. If it's ticked, it's left out like any other that's blamed.
4. One collector's records are never held against another's. All of a collector's aliases count as one person, and two people whom the aliases tell apart count as two.
5. The order of the catalog's rows never changes who is blamed.
6. If all of a collector's records with a usable date and number have a series, their numbers are checked, however many are wrong.
7. A record whose coordinates are read as 0, 0 is judged just as it would be with blank ones.
8. A suggested correction leaves its record a covered day. It fits the collector's records on both sides, by travel and by field number, on one and the same day. Only records that are themselves blamed, or in doubt with the same date and place, are left out of that check.
9. A suggested correction undoes one slip in one field. A corrected range covers at most 31 days more than the typed one, or at most 183 days if the typed one runs backward or is off the calendar. Both ends count, and the days are as written, whatever the periods cover.
10. A side of a correction says "no record" only when no record that it's checked against could stand there, other than the one shown on the other side.
11. A ticked record gets no correction or repair. A tick never changes the verdict on an unticked record, or which corrections it gets.
12. Every finding gives reasons, whatever is ticked.
13. Nothing is skipped silently. A cell that can't be read is reported, and every record is compared with another or with its collector's periods, or else counted as not checked.
14. The files are never changed.

## Other rules

### Reading the files
- A row of the catalog is a record if any of its cells is filled in, even in a column that's otherwise ignored. In the speeds, the aliases and the periods, a row with only such cells is skipped.
- A heading with nothing under it gives way to the column's other heading. If both are filled in, `catalogNumber` and `recordNumber` are read, as Darwin Core's `id` and `fieldNumber` mean something else, and for the other columns the plain heading is.
- A zero fills a cell when the rows and columns are chosen. So a row with nothing but 0, 0 is a record, and `latitude` and `longitude` columns that hold only zeros don't give way to Darwin Core's.
- Coordinates are rounded to six decimals before they're tested for 0, 0, however it's written. One zero alone is a coordinate, and in the periods, 0, 0 is a real point.
- A month or a day of 00 is unknown, and a date in the year 0000 is reported as off the calendar. A date such as 3.5.1923 or 14.v.23 isn't guessed at, and is reported as unreadable.
- "s.n." means no field number. A final ".0" after a digit has no bearing, so `105.0` is 105.
- `label_checked` is read in any case. Anything but `yes`, `no` or a blank refuses the catalog, with its line.
- Eras that overlap are refused.
- A period runs from the first day of `from` to the last of `to`, and each is any date that the catalog takes, except a range. An area needs all of its three cells, and `within_km` is a whole number above 0. Names match as in the catalog, and a collector's rows may overlap.
- A periods file with no rows is accepted, and then no collector has periods. A row for a name that's nobody, such as "unknown", is noted and not refused.

### Names
- If the aliases give names that match to different collectors, such a name goes to the one with the same words, split at periods and spaces. Any other, such as "Ob Erg", is nobody's. A collector called "Oberg" is parted from an "O. Berg" that's someone else's alias. But if both are in the aliases' collector column, they're one person.
- A blank name, "?", "-", "unknown", "anon", "anonymous", "illegible", "n/a", "NA", "NULL", "no data" and "s. coll." are nobody, and so is any of those inside one pair of square or round brackets. They match as other names do, so the initials "N. A." are nobody too. An alias can say whose such a name is, but one for "illegible" says nothing about "[illegible]". Brackets don't count around a name that only an alias makes nobody.
- A name that would stand for two collectors with the same words is refused, as is an alias of an alias that has the same words in both rows.
- A party such as "Bates & Wallace" is a collector of its own, unless an alias says whose it is.

### Comparing records
- A record is checked by whatever it has: by numbers alone without coordinates, and by travel alone without a number. Without usable coordinates, it's in any period's area.
- Travel is by the great circle, in whole km, rounded down. That's also the distance to a period's area. Both days of a journey count in full, each at its own era's speed, so two records on one day may be a day's travel apart. Any journey is allowed if it touches a year that has no speed.
- Field numbers with one prefix and series run forward for life, so a higher one can't have an earlier date. Equal numbers say nothing about the order, and neither do the letters after a number.
- Each record is compared with all of its collector's others, but with each of them separately. A lone date that clashes with nothing isn't reported, however far off it is, unless the periods rule it out.
- A partly covered date's shortened days also decide its stop, its place among the findings and whether it lacks a speed. Corrections and repairs are shortened in the same way.
- A stop has one vote. A record is outvoted if, on each of its days, at least two stops rule it out by records that each have at most half as many stops against them. The worst are set aside first, and the rest counted again. Of those with a covered day, only an outvoted record is blamed: that a slip fits one of two records doesn't make it the wrong one.
- When several records rule out a partial date between them, they're all shown as in doubt, but slips are tried only on the partial one.

### Restarts
- Where a record with a covered day and a usable number has no series, its collector's numbers are taken to have restarted if more than ten stops are blamed, either in an unbroken run or as over a quarter of all stops, and ignoring the numbers clears more than ten. The exit code is then 1. Those counts leave out any date that's over 60 years from the middle one of the collector's unblamed records.
- A numbered record that fits breaks a run between any two blamed ones that it's dated wholly between, even if its date is partial. An exact date also parts the blamed of its own day from earlier ones.
- If the guess is on but finds no restart, the collector's findings begin with the hint when more than ten of their records are counted as probably wrong or in doubt, and a printed reason mentions field numbers, as "their dates and field numbers allow only" does. That count includes records with no covered day, and leaves out the ticked.

### Corrections
- A correction is dropped if it would leave another record's partial date with no possible day. That goes for a partial date in doubt too, unless it has no day even without the records in doubt at the suspect's stop. The repair of an unusable cell is only dropped for a date that passed.
- 0, 0 is never suggested. A corrected number keeps the letters after it, or its final ".0".
- Both ends of a range change only if day and month are swapped in both, both years move by the same amount, or a month that they share becomes the same other month. They share it if its number is the same, whatever their years.
- A correction's neighbors are chosen on the first day that it fits, among the records that it's checked against, whether their dates are exact or partial. "Before" could be from that day or earlier, and has no higher number with the same prefix and series. It's the one that begins latest, and then has the highest number. "After" is another, which could be from that day or later and has no such lower number. It's the one that ends soonest, and then has the lowest number. In those ties, no number counts as 0.
- A correction with no record on one side, as for a collector's first specimen, is still suggested if it fits all the records that there are. But a date isn't suggested if it has no neighbor, or only one that's more than 183 days away, even if a record beyond that neighbor could be nearer. That limit is lifted for a record with no covered day, but not for the repair of a date that can't be used.
- A corrected date or number is marked "no record is near it", unless it has field numbers on both sides or a neighbor within 31 days and 500 km (for a number, within 10 numbers).
- "Would fit" comes before "Nothing rules out". Within each, a range's corrections go by their days as written, fewest first, and a corrected place or number counts the days as typed. After that, and for any other date, those closest to their neighbors come first. A month or a year alone isn't a range.

### Findings
- If another row has exactly the same id, the report adds the line, as in `A1 (line 2)`. A record with no id goes by its line.
- Specimens from one stop with the same trouble and the same corrections, for the same slips, share their advice. It shows the first one's neighbors, and those decide whether it says "no record is near it". If it has an empty side, those with other neighbors get their own lines.
- A record with no covered day is blamed with no witnesses. Its reason gives the nearest period if none includes any of its days, and otherwise the area for any of its days that it misses by the fewest km. Ties go to the first row, and `within_km` is shown as typed. Among findings that begin on one day, it comes first.
- A finding whose table shows a shortened date says so, just below the table and in its order. "Needs a look" isn't a finding, and doesn't.

### Ticks
- A ticked record can be a neighbor or an example of a restart. Its unusable cells are still reported and counted.
- A finding is written for the suspects that are left. It goes if it shows nobody, as does a collector's heading with nothing under it.
- A ticked record in doubt stays in its finding's heading and table in three cases: one other record rules it out altogether, it's cited against a record that stays, or an unticked record would otherwise drop out of doubt. The unticked suspects come first, and the finding keeps its place.
- A ticked record's reasons are given only in a finding of doubt, after the unticked records'. The ticked suspects that stay are taken in order, and each gives all of its reasons if it or one of its witnesses is neither a suspect nor a witness in those so far. Ticked specimens from one stop with the same trouble share the first one's reasons, but never an unticked one's.

### The notes under the summary
They come in this order. A list of records or lines names five and counts the rest. No note changes the exit code.
- The note on ticks has each ticked record that would have been counted as probably wrong or in doubt, even if a table still shows it, in the catalog's order.
- A missing collector, date, other dated record by the collector, place or speed is noted, in that order. A record gets only the first of those notes that applies, and a blank field number isn't noted. A collector's only dated record counts as checked if they have periods.
- Only with `--periods`, one note names each record with a usable date whose collector has no rows, whatever other notes it gets. Another names each row that belongs to none of the catalog's collectors.
- A dated record is noted if its field number lacks its collector's commonest prefix, unless their numbers are taken to have restarted. In a tie, the earliest prefix counts as the commonest. That goes by the dates as typed, and includes records with no covered day.
- A record with a line break in any cell, even at its edge, is noted whatever other notes it gets.
- Last come the columns that weren't read, and the collectors whose field numbers weren't checked.
