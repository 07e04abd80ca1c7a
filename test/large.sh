#!/bin/sh
# Runs the built program on 20,000 records, a quarter of them by one collector, with a slip in every
# hundredth. Just those have to be blamed, and each has to get its true value as the first advice.
set -eu

printf 'from,to,km_per_day\n,1899,300\n1900,,600\n' > speeds.csv
awk 'BEGIN {
  print "id,collector,date,latitude,longitude,field_number"
  for (i = 0; i < 20000; i++) {
    collector = i < 5000 ? 0 : int(i / 500)
    n = i < 5000 ? i : i % 500
    year = 1890 + int(n / 336); month = 1 + int(n % 336 / 28); day = 1 + n % 28
    date = true_date = sprintf("%d-%02d-%02d", year, month, day)
    latitude = -20 - n % 3; longitude = collector * 4 - 100 + n % 2
    if (n % 200 == 50) {
      print "r" i " would fit with coordinates " latitude ", " longitude > "expected"
      latitude = -latitude
    } else if (n % 200 == 150) {
      print "r" i " would fit with date " true_date > "expected"
      date = sprintf("%d-%02d-%02d", year + 1, month, day)
    } else if (n % 10 == 5) {
      date = substr(date, 1, 7)
    }
    print "r" i ",Collector " collector "," date "," latitude "," longitude "," n + 1
  }
}' > catalog.csv

code=0
"$PROGRAM" catalog.csv --speeds speeds.csv > report || code=$?
[ "$code" = 1 ] || { echo "expected exit code 1, but got $code"; exit 1; }

sed -n 's/^  \(r[0-9]* would fit with .*\) (.*/\1/p' report | awk '!seen[$1]++' | sort > advised
sort expected | diff - advised
slips=$(wc -l < expected | tr -d ' ')
tail -n 1 report | grep -qF "20,000 records by 31 collectors: $slips probably wrong, 0 in doubt, 0 with"

# With the lost minus signs ticked, just the wrong years are left, and they keep their advice.
awk -F, '{ print $0 "," (NR == 1 ? "label_checked" : $4 > 0 ? "yes" : "no") }' catalog.csv > ticked.csv
code=0
"$PROGRAM" ticked.csv --speeds speeds.csv > report || code=$?
[ "$code" = 1 ] || { echo "expected exit code 1 with ticks, but got $code"; exit 1; }

sed -n 's/^  \(r[0-9]* would fit with .*\) (.*/\1/p' report | awk '!seen[$1]++' | sort > advised
grep date expected | sort | diff - advised
left=$(grep -c date expected)
tail -n 2 report | grep -qF "20,000 records by 31 collectors: $left probably wrong, 0 in doubt, 0 with"
tail -n 1 report | grep -qF "left out: r50, r250, r450, r650, r850 and $((slips - left - 5)) more."
