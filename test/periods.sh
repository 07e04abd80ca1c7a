#!/bin/sh
# Runs the built program on 20,000 records with no field numbers. Each collector has a lifetime, and
# an area for every day in the field, which for one of them is 5,000 rows. Every hundredth record
# has a slip. Just those have to be blamed, and each has to get its true value as the first advice.
set -eu

printf 'from,to,km_per_day\n,1899,300\n1900,,600\n' > speeds.csv
awk 'BEGIN {
  print "id,collector,date,latitude,longitude,field_number"
  print "collector,from,to,latitude,longitude,within_km" > "periods.csv"
  for (i = 0; i < 20000; i++) {
    collector = i < 5000 ? 0 : int(i / 500)
    n = i < 5000 ? i : i % 500
    year = 1890 + int(n / 336); month = 1 + int(n % 336 / 28); day = 1 + n % 28
    date = sprintf("%d-%02d-%02d", year, month, day)
    latitude = -20 - n % 3; longitude = collector * 4 - 100 + n % 2
    if (n == 0) print "Collector " collector ",1880,1931,,," > "periods.csv"
    print "Collector " collector "," date "," date "," latitude "," longitude ",50" > "periods.csv"
    if (n % 200 == 50) {
      print "r" i " would fit with coordinates " latitude ", " longitude > "expected"
      latitude = -latitude
    } else if (n % 200 == 150) {
      print "r" i " would fit with date " date > "expected"
      date = sprintf("%d-%02d-%02d", year + 100, month, day)
    } else if (n % 10 == 5) {
      date = substr(date, 1, n % 100 == 5 ? 4 : 7)
    }
    print "r" i ",Collector " collector "," date "," latitude "," longitude ","
  }
}' > catalog.csv

code=0
"$PROGRAM" catalog.csv --speeds speeds.csv --periods periods.csv > report || code=$?
[ "$code" = 1 ] || { echo "expected exit code 1, but got $code"; exit 1; }

sed -n 's/^  \(r[0-9]* would fit with .*\) (.*/\1/p' report | awk '!seen[$1]++' | sort > advised
sort expected | diff - advised
slips=$(wc -l < expected | tr -d ' ')
tail -n 1 report | grep -qF "20,000 records by 31 collectors: $slips probably wrong, 0 in doubt, 0 with"
