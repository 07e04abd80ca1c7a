# Reviews

## 2027-01-07, at d5b48d6
I read all of the code, and ran the built program with examples/speeds.csv. I tried ticks on blamed, doubted, shared, partial and repeated records, and the edges of periods, aliases, series and speeds. I tried empty, cut, linked and piped files, other separators and line ends, a full disk, and catalogs of up to 10,000 records with large lots and partial dates.

6,000 random catalogs were each run with ticks, without them, shuffled, and with one correction put back. No tick changed who else was blamed or which corrections they got, the counts and exit codes added up, and no corrected record was blamed. 5,000 more, of odd and extreme cells, gave no crash.

### Bugs
**1. A few scattered slips pass for a restart when a collector took many specimens a day, and none of them is reported.** This has 2,000 records, numbered 1 to 2,000, from 40 days at one place. In 16 of them the month is one too high.

    awk 'BEGIN { print "id,collector,date,latitude,longitude,field_number"
      for (n = 1; n <= 2000; n++) {
        s = int((n - 1) / 50); m = 4 + int(s / 8); d = 1 + s % 8 * 3 + m % 2
        if (n % 100 == 25 && m < 8) m++
        printf "R%d,M,1893-%02d-%02d,-3.1,-60,%d\n", n, m, d, n } }' > catalog.csv

- The right answer blames R25, R125 and so on to R1525, each with its true month. The program gives just that if every row has the series `A`. The numbers never restart, and 99% of them are in order. It isn't one of the limits that README.md gives for the guess: the slips are no run, their years are right, and they lie among the collector's other dates.
- The program says "So many field numbers are out of order that this collector probably started them again. See R25.", and ends with "0 probably wrong, 0 in doubt". The exit code is 1.
- That does follow the line on restarts in NOTES.md, so the rule is at fault too. Catalogs of 10,000 records, with about 30 specimens a stop and a slip in one of 50, went the same way.

**2. A batch with a wrong year takes nine minutes if many of the records after it are dated by year alone.** This has 10,000 records by one collector. 300 of them say 1894 for 1893, and the next 4,600 say just 1893.

    awk -v v=1893 'BEGIN { print "id,collector,date,latitude,longitude,field_number"
      for (n = 1; n <= 10000; n++) {
        if (n <= 5000) d = sprintf("1892-%02d-%02d", 1 + int(n / 500), 1 + int(n % 500 / 20))
        else if (n <= 5300) d = "1894-01-20"
        else if (n <= 9900) d = v
        else d = sprintf("1893-03-%02d", 1 + int((n - 9900) / 10))
        print "R" n ",M," d ",-3.1," (-60 - int(n / 100) / 100) "," n } }' > catalog.csv

- It should take seconds. With `v=1893-02-01` it takes 8, and also blames 300. README.md gives 11 seconds for 1,000 wrong years among 20,000.
- The program took 535 seconds, and printed nothing until the end.
- Records in doubt that are dated by month are slow too. Two lots of 1,000, dated 1893-06 and then 1893-05, after 3,000 sound records, took 116 seconds. Alone, two such lots of 250, 500 and 1,000 took 0.5, 3 and 30 seconds, which is worse than the square that README.md gives.

### For the owner to decide
README.md or NOTES.md allows each of these, and I saw each one happen.
- **Ticked records in doubt come back in every report.** Tick both Uppsala and Nairobi on 1911-08-14, and it prints "Either could be wrong: A or B", and below that "left out: A and B". With two lots and one specimen unticked, the heading still names all four ticked ones. The ticket says that a finding is written for those that are left, and goes if none is. This is the first open question in NOTES.md.
- **Ticking a partial date can leave a finding with no reasons.** The unticked records that ruled it out stay in doubt and make the exit code 1, with nothing to say why. This is the second.
- **A blank or mistyped `series` takes a number out of the check, with no note.** Numbers 1 to 5 run from 1 to 5 May 1893, but 3 says 1894. If the others have the series `A` and it has none, the report is clean. An odd prefix would get a note.
- **A record can count as checked when nothing could have caught it.** If it has coordinates and no number, and its collector's only other record has no coordinates, just that other one is noted.
- **A date can pass on a day that the periods rule out.** The periods are 1 to 3 January and 29 to 31 December 1893, and the collector is in Germany during both. A record from Brazil dated 1893 passes, and one dated 1993 is offered 1893.
- **A ditto mark in the periods or the aliases swallows a row, with no note.** In the periods, two of them in a `source` column got a sound record blamed. In the aliases, they split a collector in two and hid a clash.
- **Two people can be taken for one.** The alias rows `Otto Berg,O. Berg` and `Nils Oberg,Oberg` are accepted, and Otto's records are then held against Nils's. "Unknown collector" is one person too.
- **A restart isn't noticed if neither run outvotes the other.** With 500 to 529 in 1893 and 1 to 30 in 1894, all 60 are in doubt, and the report doesn't mention the `series` column.
- **Two wrong records get a right one blamed,** and it's told to take on their slip, as when the days on both sides of it lost a minus sign.
- **Some slips pass with a clean report:** 1993 between two days of 1893, with no numbers or periods; partial dates that only clash in combination; and any journey across a year that has no speed.
