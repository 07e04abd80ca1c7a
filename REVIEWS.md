# Reviews

## 2027-01-07, at d5b48d6
I read all of the code, and ran the built program with examples/speeds.csv. I tried ticks on blamed, doubted, shared, partial and repeated records, and the edges of periods, aliases, series and speeds. I tried empty, cut, linked and piped files, other separators and line ends, a full disk, and catalogs of up to 10,000 records with large lots and partial dates.

6,000 random catalogs were each run with ticks, without them, shuffled, and with one correction put back. No tick changed who else was blamed or which corrections they got, the counts and exit codes added up, and no corrected record was blamed. 5,000 more, of odd and extreme cells, gave no crash.

### Bugs
**1. A few scattered slips pass for a restart when a collector took many specimens a day, and none of them is reported.** This has 2,000 records, numbered 1 to 2,000, from 40 days at one place. In 16 of them the month is one too high.

    awk 'BEGIN { print "id,collector,date,latitude,longitude,field_number"
      for (n = 1; n <= 2000; n++) {
        s = int((n - 1) / 50); m = 4 + int(s / 8); d = 1 + s % 8 * 3 + m % 2
        if (n % 100 == 25 && m < 8) m++
        printf "R%d,M,1893-%02d-%02d,-3.1,-60,%d\n", n, m, d, n } }' > catalog.csv

- The right answer blames R25, R125 and so on to R1525, each with its true month. The program gives just that if every row has the series `A`. The numbers never restart, and 99% of them are in order. It isn't one of the limits that README.md gives for the guess: the slips are no run, their years are right, and they lie among the collector's other dates.
- The program says "So many field numbers are out of order that this collector probably started them again. See R25.", and ends with "0 probably wrong, 0 in doubt". The exit code is 1.
- That does follow the line on restarts in NOTES.md, so the rule is at fault too. Catalogs of 10,000 records, with about 30 specimens a stop and a slip in one of 50, went the same way.

**2. A batch with a wrong year takes nine minutes if many of the records after it are dated by year alone.** This has 10,000 records by one collector. 300 of them say 1894 for 1893, and the next 4,600 say just 1893.

    awk -v v=1893 'BEGIN { print "id,collector,date,latitude,longitude,field_number"
      for (n = 1; n <= 10000; n++) {
        if (n <= 5000) d = sprintf("1892-%02d-%02d", 1 + int(n / 500), 1 + int(n % 500 / 20))
        else if (n <= 5300) d = "1894-01-20"
        else if (n <= 9900) d = v
        else d = sprintf("1893-03-%02d", 1 + int((n - 9900) / 10))
        print "R" n ",M," d ",-3.1," (-60 - int(n / 100) / 100) "," n } }' > catalog.csv

- It should take seconds. With `v=1893-02-01` it takes 8, and also blames 300. README.md gives 11 seconds for 1,000 wrong years among 20,000.
- The program took 535 seconds, and printed nothing until the end.
- Records in doubt that are dated by month are slow too. Two lots of 1,000, dated 1893-06 and then 1893-05, after 3,000 sound records, took 116 seconds. Alone, two such lots of 250, 500 and 1,000 took 0.5, 3 and 30 seconds, which is worse than the square that README.md gives.

### For the owner to decide
README.md or NOTES.md allows each of these, and I saw each one happen.
- **Ticked records in doubt come back in every report.** Tick both Uppsala and Nairobi on 1911-08-14, and it prints "Either could be wrong: A or B", and below that "left out: A and B". With two lots and one specimen unticked, the heading still names all four ticked ones. The ticket says that a finding is written for those that are left, and goes if none is. This is the first open question in NOTES.md.
- **Ticking a partial date can leave a finding with no reasons.** The unticked records that ruled it out stay in doubt and make the exit code 1, with nothing to say why. This is the second.
- **A blank or mistyped `series` takes a number out of the check, with no note.** Numbers 1 to 5 run from 1 to 5 May 1893, but 3 says 1894. If the others have the series `A` and it has none, the report is clean. An odd prefix would get a note.
- **A record can count as checked when nothing could have caught it.** If it has coordinates and no number, and its collector's only other record has no coordinates, just that other one is noted.
- **A date can pass on a day that the periods rule out.** The periods are 1 to 3 January and 29 to 31 December 1893, and the collector is in Germany during both. A record from Brazil dated 1893 passes, and one dated 1993 is offered 1893.
- **A ditto mark in the periods or the aliases swallows a row, with no note.** In the periods, two of them in a `source` column got a sound record blamed. In the aliases, they split a collector in two and hid a clash.
- **Two people can be taken for one.** The alias rows `Otto Berg,O. Berg` and `Nils Oberg,Oberg` are accepted, and Otto's records are then held against Nils's. "Unknown collector" is one person too.
- **A restart isn't noticed if neither run outvotes the other.** With 500 to 529 in 1893 and 1 to 30 in 1894, all 60 are in doubt, and the report doesn't mention the `series` column.
- **Two wrong records get a right one blamed,** and it's told to take on their slip, as when the days on both sides of it lost a minus sign.
- **Some slips pass with a clean report:** 1993 between two days of 1893, with no numbers or periods; partial dates that only clash in combination; and any journey across a year that has no speed.

## 2027-01-07, at 74ff8b2
I read all of the code but the tests and src/proofs/, and looked where the review above didn't, again with examples/speeds.csv. I tried collectors who dated by month, wide ranges against a long itinerary, punctuation in prefixes and names, chained aliases, placeholder coordinates, odd dates, stray quotes and repeated options.

I ran 2,700 random catalogs of sound records whose numbers restart, mostly at 1, which found bug 1. 3,000 more had one to three planted slips, among exact, partial and ranged dates. With one slip, no other record was blamed, and each that was blamed got its true value. None of the 5,700 crashed.

### Bugs
**1. A long restart is reported as slips if the collector took more specimens a day afterward, and sound records are blamed.** Nothing is wrong here. The numbers run from 1 to 30 over 30 days of 1893, and from 1 to 600 over 60 days of 1894.

    awk 'BEGIN { print "id,collector,date,latitude,longitude,field_number"
      for (n = 1; n <= 30; n++) printf "A%d,M,1893-05-%02d,-3.1,-60,%d\n", n, n, n
      for (n = 1; n <= 600; n++) { s = int((n - 1) / 10)
        printf "B%d,M,1894-%02d-%02d,-3.1,-60,%d\n", n, 5 + int(s / 30), 1 + s % 30, n } }' > catalog.csv

- It should say that the numbers restarted, and blame nobody, as it does with one specimen a day in 1894. README.md says that "a restart of ten stops or fewer" is reported as slips, and these runs have 30 and 60.
- The program calls B1 to B28 "Probably wrong", says "B1 and B2 would fit with date 1893-05-01 (year off by one)", and doesn't mention a restart or the `series` column.
- With one specimen a day, runs of 14 and 60 stops got 10 blamed. In all, 92 of the 2,700 catalogs had sound records blamed, up to 84 of them, though every run had more than ten stops.
- That follows the line on restarts in NOTES.md, so the rule is at fault too, or else the limit in README.md is.

**2. If a collector dated by month, eleven scattered slips pass for a restart, and none of them is reported.** This has 600 records from ten years, each from its own place. In 11 of them, nine months apart, the year is one too high.

    awk -v d= 'BEGIN { print "id,collector,date,latitude,longitude,field_number"
      for (n = 1; n <= 600; n++) { s = int((n - 1) / 5); y = 1890 + int(s / 12)
        if (n % 45 == 0 && n < 500) y++
        printf "R%d,M,%d-%02d%s,-3.1,%.2f,%d\n", n, y, 1 + s % 12, d, -60 - n / 100, n } }' > catalog.csv

- The right answer blames R45, R90 and so on to R495. The program does so with `d=-15`, which makes the dates exact, or if every row has the series `A`. NOTES.md asks for "an unbroken run" or over a quarter of all stops. These are 11 stops of 600, with some 40 sound records between each two.
- The program says that the collector "probably started them again", and ends with "0 probably wrong, 0 in doubt". The exit code is 1.
- It looks like the first bug in the review above, but that one follows the rule and needs many specimens a stop. This one breaks the rule, and has one specimen a stop.

**3. Records with a wide range of dates take five minutes against a daily itinerary.** This has 5,000 days in the field, with a period and a record for each, and 500 records dated only by the collector's career. All are sound.

    python3 -c 'from datetime import date, timedelta
    days = [date(1880, 1, 1) + timedelta(2 * n) for n in range(5000)]
    open("periods.csv", "w").write("collector,from,to,latitude,longitude,within_km\n"
        + "".join(f"M,{d},{d},-3.1,-60,500\n" for d in days))
    open("catalog.csv", "w").write("id,collector,date,latitude,longitude,field_number\n"
        + "".join(f"R{n},M,{d},-3.1,-60,{n + 1}\n" for n, d in enumerate(days))
        + "".join(f"W{n},M,1880/1907,-3.1,-60,\n" for n in range(500)))'

- It should take seconds. It takes 1.2 without `--periods`, and 0.7 with them if the 500 say `1893`. README.md gives 7 for 20,000 records with a period for each day.
- With `--periods periods.csv`, the program took 295 seconds to print the same clean report. Nothing clashes, so this isn't the slow case in the review above.

**4. Some punctuation in a prefix takes a field number out of the check.** HB-1 to HB-5 run from 1 to 5 May 1893 at one place, but the third is dated 1894 and is typed `HB–3`, with an en dash.

- It should be blamed, as it is when it's typed `HB-3`. NOTES.md says that prefixes match "whatever their case, spacing and punctuation, and a "No." doesn't count".
- The program finds nothing wrong, and exits with 0. It does name the record in the note on prefixes. `HB, 3`, `HB (3)`, `[HB-3]` and `No. HB-3` go the same way.

### For the owner to decide
README.md or NOTES.md allows each of these, or says nothing against it. I saw each one happen.
- **A second `--aliases` or `--periods` replaces the first, with no warning.** With one file for 1880 to 1893 and another for 1894 to 1900, all of the records from 1893 were blamed as outside their collector's periods.
- **"No common slip would make D fit" is printed when one would.** Numbers 21 to 23 are from June to August 1893, and 24 says 1893-05-04 for 1894-05-04. The true date fits them all, but it's withheld for being over 183 days from its only neighbor. An ordinary winter between two seasons is enough.
- **A second spelling that's on two or more dated records splits a collector, with no note.** With two records by `O'Brien` and two by `O’Brien`, a lost minus sign passed and the exit code was 0. The report only counts the collectors, so there's no list in which to see it.
- **An alias of an alias can split a collector instead of being refused.** After the row `Bates,H.W. Bates`, the row `H. W. Bates,Henry Walter Bates` is refused. But `HW Bates,Henry Walter Bates` is accepted and makes two people, which hid a clash.
- **`0, 0` is taken as a real place,** though databases often write it for no coordinates. Three such records got the one with true coordinates blamed, and it was told to move its decimal point toward them.
- **The prefix `NO` counts as no prefix.** A new run that begins at `NO-1`, as for Norway, is held against the plain numbers 101 to 103 of the year before, and is blamed.
