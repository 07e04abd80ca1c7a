#!/bin/sh
# Vague dates mustn't take much longer than exact ones. Each catalog is checked with an exact date
# for some of its records, and then with a vague one.
set -eu

printf 'from,to,km_per_day\n,1899,600\n1900,,900\n' > speeds.csv
header=id,collector,date,latitude,longitude,field_number

# Takes a function that prints a catalog for a date, the two dates, the counts that the vague one
# has to give, and any options.
compare() {
  catalog=$1 exact=$2 vague=$3 counts=$4
  shift 4
  $catalog "$exact" > exact.csv
  $catalog "$vague" > vague.csv
  start=$(date +%s)
  "$PROGRAM" exact.csv --speeds speeds.csv "$@" > report || [ $? = 1 ]
  limit=$((5 * ($(date +%s) - start + 3)))
  timeout $limit "$PROGRAM" vague.csv --speeds speeds.csv "$@" > report || [ $? = 1 ] ||
    { echo "$catalog with $vague didn't finish in $limit s"; exit 1; }
  grep -qF ": $counts, 0 with unusable cells." report ||
    { echo "$catalog with $vague didn't give $counts"; exit 1; }
}

# A batch has the wrong year, and its correction takes some days from each of the vague dates.
wrong_batch() {
  echo $header
  awk -v given="$1" 'BEGIN { for (n = 1; n <= 10000; n++) {
    if (n <= 5000) date = sprintf("1892-%02d-%02d", 1 + int(n / 500), 1 + int(n % 500 / 20))
    else if (n <= 5300) date = "1894-01-20"
    else if (n <= 9900) date = given
    else date = sprintf("1893-03-%02d", 1 + int((n - 9900) / 10))
    print "R" n ",M," date ",-3.1," (-60 - int(n / 100) / 100) "," n
  } }'
}

compare wrong_batch 1893-02-01 1893 "300 probably wrong, 0 in doubt"
grep -qF "R5001, R5002, R5003, R5004, R5005 and 94 more would fit with date 1893-01-20 " report

# Every other day for nearly 30 years
awk 'BEGIN { for (n = 0; n < 5000; n++)
  printf "%d-%02d-%02d\n", 1878 + int(n / 168), 1 + int(n % 168 / 14), 1 + n % 14 * 2 }' > days

# Each of those days has a record, and 500 more have no number.
career() {
  echo $header
  awk -v given="$1" '{ print "R" NR ",M," $1 ",-3.1,-60," NR }
    END { for (n = 0; n < 500; n++) print "W" n ",M," given ",-3.1,-60," }' days
}

# Takes an awk expression for the cells of a day's period that follow its collector.
itinerary() {
  echo collector,from,to,latitude,longitude,within_km
  awk "{ print \"M,\" $1 }" days
}

itinerary '$1 "," $1 ",-3.1,-60,500"' > periods.csv
compare career 1893-05-01 1878/1907 "0 probably wrong, 0 in doubt" --periods periods.csv

# The wide range is covered at neither end, and then nowhere, and then by periods that all overlap.
itinerary '$1 "," $1 ",-3.1," (NR == 2577 ? -60 : -64) ",300"' > periods.csv
wanderer() { career "$1" | sed '/^R/s/,-60,/,-62,/'; }
compare wanderer 1893-05-01 1878/1907 "0 probably wrong, 0 in doubt" --periods periods.csv
itinerary '$1 "," $1 ",-3.1,-64,300"' > periods.csv
compare wanderer 1893-05-01 1878/1907 "500 probably wrong, 0 in doubt" --periods periods.csv
itinerary '$1 ",1907,-3.1," (NR == 2577 ? -60 : -64) ",300"' > periods.csv
compare wanderer 1893-05-01 1878/1907 "0 probably wrong, 0 in doubt" --periods periods.csv

# Two large lots are out of order, so each gets its days back while the other is corrected.
two_lots() {
  echo $header
  awk -v given="$1" 'BEGIN { split(given, lots, ","); for (n = 1; n <= 5000; n++) {
    if (n <= 3000) date = sprintf("1892-%02d-%02d", 1 + int(n / 500), 1 + int(n % 500 / 20))
    else date = "1893-" lots[n <= 4000 ? 1 : 2]
    print "R" n ",M," date ",-3.1,-60," n
  } }'
}

compare two_lots 06-15,05-15 06,05 "0 probably wrong, 2,000 in doubt"
