# labelcheck

Finds museum specimen records that were probably copied wrongly from their labels. It compares each record with its collector's other dates, places and field numbers, and with any periods in which they're known to have worked. It tries common slips on those that can't be right. It never changes a file.

Build it with `stet build`, and try it on the made-up sample:

    tmp/main examples/catalog.csv --speeds examples/speeds.csv --aliases examples/aliases.csv

The report begins:

    == Edith Marlow ==

    Probably wrong: C103
      | C103  line 4  1893-05-03  -3.28, 60.19   103  Iranduba
      | C102  line 3  1893-05-02  -3.12, -60.02  102  Manaus
      | C104  line 5  4.v.1893    -3.3, -60.62   104  Manacapuru
      C103 is 13,332 km from C102, but their dates allow only 1,200 km.
      C103 is 13,396 km from C104, but their dates allow only 1,200 km.
      C103 would fit with coordinates -3.28, -60.19 (minus sign lost).
          before: C102, 1893-05-02, field number 102, 25 km away
          after:  C104, 4.v.1893, field number 104, 47 km away

Where the evidence doesn't single out one record, it says "Either could be wrong", and shows both. It ends with what it couldn't check. It exits with 0 if it found nothing that isn't ticked off, 1 if there's something to look at, 2 for a wrong option or a file that can't be used, and 3 if the report couldn't be written.

## The files
All are UTF-8 CSV with a header row. Other columns are ignored, and so are case, spaces and underscores in a heading.

Don't use a bare `"` as a ditto mark. Two of them are valid CSV for one long cell, which swallows the rows after the first, up to the second mark. The program can't tell that from a remark with a line break, so those rows aren't checked or counted. It only names each record of the catalog that has a line break in any cell, in a note at the end. There's no such note for the other files.

**The catalog.** Darwin Core's headings, in parentheses, work too. Any cell may be blank. If a column is filled in under both of its headings, the report says which one it read.

| Column | Holds |
|-|-|
| `id` (`catalogNumber`) | The name that the report uses. If another row has exactly the same one, it adds the line, as in `A1 (line 2)` |
| `collector` (`recordedBy`) | A name or an alias. One such as `unknown`, `NA` or `[illegible]` is nobody, unless an alias says whose it is |
| `date` (`eventDate`) | `1893-05-04`, `1893-05`, `1893`, `4.v.1893`, `v.1893`, or a range such as `1893-05-04/1893-05-09` |
| `latitude`, `longitude` (`decimalLatitude`, `decimalLongitude`) | Decimal degrees, with a minus sign for south and west. Two zeros, however they're written, count as two blank cells, but one alone is a coordinate. In the periods, 0, 0 is a real point |
| `field_number` (`recordNumber`) | Such as `105`, `105a` or `HB-105`. The last digits are the number, and all before them is its prefix, even in `105-2` or `1,205`. But a final `.0` after a digit has no bearing, so `105.0` is 105. Numbers are compared only if they have the same prefix, and the report names those without their collector's usual one |
| `series`, optional | A name for each run of numbers, such as its year, if a collector started again at 1 |
| `locality`, optional | Only shown in the report |
| `label_checked`, optional | `yes` ticks the record off, and `no` or a blank doesn't, in any case. Anything else refuses the catalog |

**The speeds** have `from`, `to` and `km_per_day`. The years are inclusive, and a blank one leaves that end open. Give the fastest that anyone could plausibly go, since only a faster journey is reported. The sample's figures are only an illustration.

**The aliases** are optional, and have `alias` and `collector`. Names match whatever their case, periods and spacing, so "O. Berg" and "Oberg" are one person. To part them, give them to different collectors, such as Otto Berg and Nils Oberg. Such a name then goes to the one with the same words, split at periods and spaces, and "Ob Erg" is nobody's.

**The periods** are optional, and are given by `--periods FILE`. They have `collector`, `from` and `to`, and a row runs from the first day of `from` to the last of `to`. Each is any date that the catalog takes, except a range. Names match as in the catalog, and a collector's rows may overlap. To give a row an area, fill in all of `latitude`, `longitude` and `within_km`, which is a whole number above 0. So one row can give a lifetime, and another an expedition:

    collector,from,to,latitude,longitude,within_km
    Edith Marlow,1880,1931,,,
    Edith Marlow,1893-04,1893-08,-3.1,-60.0,600

## Known periods
**Periods are taken as true, and as complete for each collector who has any.** If you list only one expedition, all of that collector's records from other times are blamed, however well they agree. So are the records that a mistyped period leaves out. Collectors with no rows are checked only against their own records.

A record's day is covered if one of its collector's periods includes it. But if any that include it have an area, a record with usable coordinates must also be in one of those areas.
- A record with no covered day is "Probably wrong", with no witnesses. It's set aside first, so it has no say about the others. A corrected date is suggested for it however far off they are.
- A partly covered date is compared as if it ran from its first covered day to its last, and a finding says so. Uncovered days between those two still count as possible.
- Corrections and repairs are held to the periods in the same way.

The report ends by naming the dated records whose collector has no rows, and the rows that belong to nobody in the catalog. A misspelled name shows up there.

## Ticking records off
If you've pulled a specimen and its label says just what was typed, put `yes` in `label_checked`. The record then gets no advice, isn't counted as probably wrong or in doubt, and doesn't make the exit code 1. That goes for one outside its collector's periods too. A finding is written for the specimens that are left, and a note under the summary names those that would have been counted:

    Checked against the label, so left out: C103.

A label can itself be wrong, so every record is still judged as before.
- A ticked record can be shown as a witness or a neighbor.
- Its unusable cells are still reported and counted, and make the exit code 1, but get no repairs.
- **A tick settles no doubt.** Two records in doubt that can't both be right are both still shown under "could be wrong", even if both are ticked. So is a ticked partial date that puts an unticked record in doubt. Only the unticked are counted, and get advice.
- Every finding gives reasons. A ticked record's are given only under "could be wrong", after any others, where nothing else explains why a record is shown.

## Restarted field numbers
If a collector began numbering again and the `series` column doesn't say so, the program guesses it from how many numbers are out of order. It then checks only that collector's travel, and says so. A catalog can't always settle this, so the guess can be wrong either way. A stop is all the records with one date and place.
- **A restart of any length can be missed,** and a lone one of ten stops or fewer usually is. Sound records are then blamed or put in doubt.
- **Slips can pass for a restart,** and then aren't reported. Scattered ones can when a collector has many specimens to a stop. So can a long run of dates with the same wrong year, slips in over a quarter of the stops, or more than ten scattered dates whose wrong years put them all before or all after the collector's others. Dates that are a lifetime off, as in the wrong century, don't count.

If the guess finds no restart, but more than ten of a collector's records are counted as probably wrong or in doubt, and a reason under their heading is about field numbers, their findings begin with:

    If this collector started the field numbers again, name each run of them in a series column.

To turn the guess and that hint off, fill in `series` for all of that collector's records that have a usable date and field number. If the numbers never restarted, give them all the same one, such as `A`. They're then checked, however many are wrong.

## The slips that it tries
- **Dates:** day and month swapped, a year off by one, the wrong century, a Roman month misread (as IV for VI), two digits swapped, or a digit misread (1 and 7, 3 and 8, 5 and 6, 4 and 9).
- **Ranges:** any of those in one end, or one that explains both ends. A range may gain at most 31 days, and one that runs backward or is off the calendar may become at most 183 days long. Among the "would fit" lines, and again among the rest, the shortest comes first.
- **Coordinates:** a minus sign lost or added, both signs wrong, latitude and longitude swapped, or a decimal point off by one place.
- **Field numbers:** two digits swapped, a digit misread, or a digit typed twice.

## What's proved
The proofs begin with the records, aliases and each collector's periods once they've been read, and end with each collector's findings. Putting those into the report is only tested. They take as given which spellings are one name, the days that a date stands for, the distance between two places, how far the speeds let one go, which of two field numbers comes first, and which records are one stop. They cover a run that finishes, and don't rule out a crash.

Below, a record is *impossible* if other records rule out all of its days, and those that are cited against it are its *witnesses*. It's *blamed* if the report calls it "Probably wrong". An impossible record that isn't blamed is *in doubt*, and is shown with its witnesses under "could be wrong", though the summary counts them all as in doubt. A *suspect* is a record that's blamed or impossible.

**Which records are compared**
- A record that has a collector is listed under that collector's name, and under no other.
- In an alias file that's accepted, a name as it's written there leads to the collector in its own row. But two collectors whose own names match, such as "O. Berg" and "Oberg", count as one. Which files are refused, which names are nobody, and giving each record its collector are only tested.
- No record, correction or repair is compared as if it were at 0, 0.
- A collector's findings rest on all of their records that have a usable date, and on no others.
- Field numbers with the same prefix and series are compared, unless the report says that they restarted. Then the rules below hold for travel alone. Reading the prefix and the `series` cell is only tested.
- A restart is never guessed when one record or none would be blamed, or when all of the collector's records with a usable date and number have a series.

**What the periods do**
- A record with no covered day is always blamed, and no other record is blamed by the periods alone. If a collector has no periods, every day is covered and every date stays as it was typed.
- Taking out a record with no covered day changes no verdict on the others, and nor does it change the guess at a restart.
- Each correction and repair leaves its record a covered day.
- Any other record, correction or repair is compared by the days from its first covered one to its last. Below, "its days" are all of those, even the uncovered ones in between. So the day on which it fits may be one that the periods rule out.

**Who is reported,** of the records that have a covered day, before any are ticked off
- A record is impossible only if its witnesses rule out all of its days between them, whichever of their own days they're from. No witness is itself blamed.
- Every other record has a day that no unblamed record rules out. So if two records can't both be right, at least one is in a finding. That doesn't show that the whole journey is possible: partial dates that only clash in combination pass.
- If the collector could have made the whole journey, every record passes.
- A record is blamed only if each of its days is ruled out by two unblamed records that differ in date or place. So one that a single other record's mistake could explain is never blamed. But two wrong records can get a right one blamed.
- If the journey is possible but for one record, and two stops rule out each of that one's days, then it's blamed and all of the others pass.

**What's suggested,** before any records are ticked off
- A correction is checked against all of the collector's records but the blamed, and those in doubt at the suspect's own stop. It has a day that none of them rules out. If one of them has a partial date that was still possible, it stays possible.
- A correction changes only one field, and a corrected range, as it's written, keeps to the limits of 31 and 183 days above.
- Each slip that's tried on a suspect is suggested, if it gives a usable value, leaves a covered day and meets those conditions. For a date, that's proved only when the suspect has no covered day, or when it's checked against records both wholly before and wholly after the corrected date.
- A correction's "before" and "after" are records that it's checked against, and that could stand on that side of a day on which it fits. A side is empty only if none could, other than the one on the other side.

**What ticks do.** The findings are worked out without the ticks, which are applied afterward.
- Just the unticked suspects get advice, and each keeps the verdict, the witnesses and the corrections that it had. A ticked record has no repairs, and the others keep theirs.
- An unticked suspect is still shown with all of its witnesses. An unticked witness under "could be wrong" stays there, and a tick adds nobody to a finding.
- Each finding has suspects whose reasons are to be given, and they and their witnesses are just the records in its table. That the reasons are then printed, and that a ticked record's come last and only where they're needed, is only tested.
- A finding that blames only ticked records goes. That a ticked record leaves the table of a finding that it shares with unticked ones is only tested.
- If a single witness rules out all of the days of a record in doubt, both are still shown, even if both are ticked. That this covers every pair in doubt that can't both be right is only tested.

## What's only tested
Much of this is tested on drawn catalogs of up to three collectors, with aliases, periods, places all over the globe, every form of date and restarted numbers. Those tests read the printed report, and judge it by a separate model of the rules.
- Reading the files, aliases, dates, distances, speeds and the order of field numbers.
- That a record at 0, 0 gets the same verdict, advice and note as one with blank coordinates, however the zeros are written.
- Reading the periods, which files of them are refused, and giving each collector their own. Also the period or area that a reason names, the lines on shortened dates, and the two notes on periods.
- That without `--periods` the whole report is as it was before there were any, by the older tests' exact reports.
- Reading `label_checked`, the note on ticks, what they do to the counts and the exit code, and which other ticked records leave a finding of doubt. Also that the printed report has no advice for a ticked record, and that without ticks it's as it was.
- That names which the aliases part stay apart, and that all others stay one, on drawn alias files.
- That the slips listed above are the ones that get tried, and that a correction undoes just one. A slip is planted in a sound journey, and if that makes its record impossible or its cell unusable, the true value has to be suggested.
- That a date is suggested at either end of a collector's records, and that an unusable cell gets the repairs that fit.
- Who is blamed when several records are wrong, beyond the limits above, whether a restart is noticed, what breaks a run of blamed records, when the hint about one is given, and that dates a lifetime off aren't taken for one.
- That the order of the rows doesn't change who's blamed, and that each collector gets the same verdicts and advice alone, under one name, as in the whole catalog.
- That each row is either compared with its collector's others or periods, or counted as not checked, and that each unusable cell is reported, as is a number with an unusual prefix, a record with a line break or a column that's passed over. A collector's only record with a usable date counts as not checked unless they have periods, which is how a misspelled name shows.
- The printed report, the names that it gives to records, and the exit code. Each printed correction is put back into the catalog, for each specimen that it names, and has to fit.
- Which of several records is shown as a neighbor, the sides that are printed for specimens that share their advice, and the order in which corrections are listed.
- Size. Two tests run 20,000 records, one of them with as many periods, and others check that unusable cells and vague dates don't slow it much. By hand, 100,000 records by 100 collectors, with a slip in one of 50, took 7 seconds, and 20,000 by one collector took 14. The time grows with the square of one collector's records, and with the clashes: 3,000 wholly random ones took 43 seconds, and 20,000 whose numbers restart each year, with no `series` column, took 95. With 1,000 wrong years among 20,000 in one series, it took 11. With a period for each day in the field and one date in 20 given as a year, 100,000 records by 100 collectors took 9 seconds, and 20,000 by one took 7. With 300 wrong years among 10,000 records, 4,600 of them dated by year alone, it took 15, and 500 ranges of 28 years against 5,000 daily periods took 1. Ticks make no difference to the time, since every record is still judged.

That it never changes a file is enforced by the limits in package.stet, which only let it read the files named on its command line.
