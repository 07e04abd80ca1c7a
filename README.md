# labelcheck

labelcheck finds museum specimen records that were probably copied wrongly from their labels. It compares each record with its collector's other dates, places and field numbers. When a record can't be right, it tries common slips, such as a lost minus sign, and suggests those that fit. It prints a report and never changes a file.

## Running it

    labelcheck CATALOG --speeds FILE [--aliases FILE] [--periods FILE]

`stet build` writes the program to tmp/main. To try it on the made-up sample, run this from the project's folder:

    stet build
    tmp/main examples/catalog.csv --speeds examples/speeds.csv --aliases examples/aliases.csv

The report begins:

    == Edith Marlow ==

    Probably wrong: C103
      | C103  line 4  1893-05-03  -3.28, 60.19   103  Iranduba
      | C102  line 3  1893-05-02  -3.12, -60.02  102  Manaus
      | C104  line 5  4.v.1893    -3.3, -60.62   104  Manacapuru
      C103 is 13,332 km from C102, but their dates allow only 1,200 km.
      C103 is 13,396 km from C104, but their dates allow only 1,200 km.
      C103 would fit with coordinates -3.28, -60.19 (minus sign lost).
          before: C102, 1893-05-02, field number 102, 25 km away
          after:  C104, 4.v.1893, field number 104, 47 km away

Here C103 is *blamed*, and the two records that rule it out are its *witnesses*. When the evidence doesn't single out one record, the report says "Either could be wrong", and both are *in doubt*. The records with one date and place make a *stop*, which counts as one witness. The report ends with the cells that it couldn't use and the records that it couldn't check.

The exit code is 0 if there's nothing to look at, and 1 if there is. It's 2 for a wrong option or a file that can't be used, and 3 if the report couldn't be written.

## The files
Each file is UTF-8 CSV with a header row. Other columns are ignored, and so are case, spaces and underscores in a heading.

**The catalog** has these columns, and any cell may be blank. Darwin Core's headings, in parentheses, work too.

| Column | What it holds |
|-|-|
| `id` (`catalogNumber`) | The name that the report uses |
| `collector` (`recordedBy`) | A name or an alias. One such as `unknown` is nobody, and its records aren't compared |
| `date` (`eventDate`) | `1893-05-04`, `1893-05`, `1893`, `4.v.1893`, `v.1893`, or a range such as `1893-05-04/1893-05-09` |
| `latitude`, `longitude` (`decimalLatitude`, `decimalLongitude`) | Decimal degrees, with a minus sign for south and west. Two zeros count as blank |
| `field_number` (`recordNumber`) | Such as `105`, `105a` or `HB-105`. The last digits are the number, and all before them is its prefix |
| `series`, optional | A name for each run of numbers, if a collector started them again. Only numbers with the same prefix and series are compared |
| `locality`, optional | Text that's only shown in the report |
| `label_checked`, optional | `yes`, `no` or a blank |

**The speeds** have `from`, `to` and `km_per_day`. The years are inclusive, and a blank one leaves that end open. Give the fastest that anyone could plausibly go, since only a faster journey is reported. The sample's figures are only an illustration.

**The aliases** have `alias` and `collector`. Names match whatever their case, periods and spacing, so "O. Berg" and "Oberg" are one person unless you give them to different collectors.

**The periods** say when each collector worked. They have `collector`, `from` and `to`, and a row may also give an area. So one row can be a lifetime, and another an expedition:

    collector,from,to,latitude,longitude,within_km
    Edith Marlow,1880,1931,,,
    Edith Marlow,1893-04,1893-08,-3.1,-60.0,600

A record's day is *covered* if one of its collector's periods includes it. If any of those have an area, a record with coordinates must also be in one of the areas. A record with no covered day is blamed, and has no say about the others. A partly covered date is compared from its first covered day to its last. If a collector has no rows, every day is covered.

## Ticking records off
If you've pulled a specimen and its label says just what was typed, put `yes` in `label_checked`. The record then gets no advice, and isn't counted as probably wrong or in doubt. If it would have been, a note at the end names it. Only an unusable cell of it can still make the exit code 1.

A label can itself be wrong, so a ticked record is still a witness, and a tick settles no doubt. Two records in doubt that can't both be right are still shown, even if both are ticked.

## Restarted field numbers
If a collector began numbering again and the `series` column doesn't say so, the program guesses it from how many numbers are out of order. It then checks only that collector's travel, and says so. If it finds no restart but reports many records, it may hint at one.

To turn the guess and the hint off, fill in `series` for all of that collector's numbered records. If the numbers never restarted, give them all the same one, such as `A`.

## The slips that it tries
- In a date, it tries day and month swapped, a year off by one, the wrong century, a Roman month misread (as IV for VI), two digits swapped, and a digit misread (1 and 7, 3 and 8, 5 and 6, 4 and 9).
- In a range, it tries each of those in one end, or one that explains both ends.
- In coordinates, it tries a minus sign lost or added, both signs wrong, latitude and longitude swapped, and a decimal point off by one place.
- In a field number, it tries two digits swapped, a digit misread, and a digit typed twice.

## Limits
**The input**
- A second `--speeds`, `--aliases` or `--periods` silently replaces the first.
- Two bare `"` ditto marks are valid CSV for one long cell, which swallows the rows after the first mark, up to the second. A note names each record of the catalog that has a line break, but the other files get no such note.
- A second spelling of a name on several records, such as one with a curly apostrophe, splits a collector with no note. So can an alias of an alias that's spaced differently. "Unknown collector" is taken for a person.
- A blank or mistyped `series` takes a number out of the comparison, with no note.
- A prefix ignores only case, spaces, `. - _ / : #` and a final "No." or "Nr.". So `NO-1` has none, while `105-2` and `1,205` each have one.
- Periods are taken as true and complete. If you list only one expedition, all of that collector's records from other times are blamed.

**The findings**
- A record can count as checked when nothing could have caught it, as when its collector's only other record has no coordinates or number.
- Partial dates that only clash in combination pass. The uncovered days between a date's first and last covered ones also count as possible.
- Two wrong records can get a right one blamed.
- "No common slip" is also said when the true date is over 183 days from its only neighbor.
- A restart of any length can be missed, and a lone one of ten stops or fewer usually is. Sound records are then blamed or put in doubt.
- Slips can pass for a restart, and then aren't reported. That can happen with many specimens to a stop, a long run with the same wrong year, or slips in over a quarter of the stops. It can also happen when wrong years put more than ten dates all before or all after the collector's others.

**The time** grows with the square of one collector's records, and with how many of them clash. With a slip in one record of 50, 100,000 records by 100 collectors took 4 seconds, and 20,000 by one collector took 9. With 300 wrong years among 10,000 records, nearly half of them dated by year alone, it took 13.

## What's proved
The proofs begin once the files have been read, and end with each collector's findings. They take as given which spellings are one name, a date's days, distances, speeds, the order of field numbers and which records are one stop. They don't rule out a crash. Below, a record's days run from its first covered one to its last, and a *suspect* is a record that the program finds impossible, whether it's blamed or only put in doubt along with its witnesses.

**Which records are compared**
- A record that has a collector is listed under that collector alone. A name as it's written in an accepted alias file leads to the collector in its row.
- A collector's findings rest on all of their records that have a usable date, and on no others. Nothing is compared as if it were at 0, 0.
- A record with no covered day is always blamed, and no other is blamed by the periods alone. Taking it out changes no verdict on the others, or the guess at a restart.
- Field numbers are only ignored after a restart is guessed, and the rules below then hold for travel alone. One is never guessed when at most one record would be blamed, or when all of the numbers have a series.

**Who is reported,** among the records with a covered day and before any ticks
- A record is a suspect only if its witnesses rule out all of its days, and no witness is itself blamed.
- Every other record has a day that no unblamed record rules out. So if two records can't both be right, at least one is in a finding.
- If the collector could have made the whole journey, every record passes.
- A record is blamed only if unblamed records from two stops rule out each of its days.
- If the journey is possible but for one record, and two stops rule out each of that one's days, then it's blamed and the others pass.

**What's suggested,** before any ticks
- A correction leaves its record a covered day. It's checked against all of the collector's records but the blamed, and the suspects in doubt at its own stop. It has a day that none of them rules out, and any of their partial dates that was possible stays so.
- A correction changes one field. It adds at most 31 days to a range, and makes an unusable range at most 183 days long.
- Each slip that's tried on a suspect is suggested if it gives a usable value and meets those conditions. For a date, that's proved only if the suspect has no covered day, or if there are records wholly before and wholly after the new date.
- The "before" and "after" of a correction could stand on those sides. A side is empty only if no record that it's checked against could, other than the one on the other side.

**What ticks do**
- Just the unticked suspects get advice, and each keeps its verdict, its witnesses and its corrections. A ticked record's unusable cells get no repairs, and the others keep theirs.
- A tick adds nobody to a finding, and takes no unticked record out of doubt. A finding that blames only ticked records goes.
- If one witness rules out all of the days of a record in doubt, both are still shown.
- Each finding has reasons to give, which are about just the records in its table.

## What's only tested
Many of the tests draw whole catalogs, read the printed report, and judge it by a separate model of the rules. Everything that isn't listed above is only tested, which includes these:
- Everything that the proofs take as given.
- Reading and refusing files, giving each record its collector, prefix and series, and giving each collector their periods.
- The printed report, with its reasons, counts, notes and exit code. Each printed correction is put back into the catalog, and has to fit.
- That each row is compared or counted as not checked, and that each unusable cell is reported.
- That the slips listed above are the ones that get tried, that a date is suggested at either end of a collector's records, and that an unusable cell gets the repairs that fit.
- Who is blamed when several records are wrong, whether a restart is noticed, and when the hint is given.
- That the order of the rows doesn't change who's blamed, and that 0, 0 gets the same report as blank coordinates outside the tables.
- Which ticked records leave a table, and that every pair in doubt that can't both be right stays.
- Speed, on catalogs of up to 20,000 records.

The limits in package.stet let the program do nothing but read the files on its command line. NOTES.md has the finer rules. To run all of the checks, use `stet prove --thorough` and then `stet test --thorough --scripts`.
