#!/bin/sh
# Wide ranges mustn't take much longer than exact dates against a long itinerary.
set -eu
. "$(dirname "$0")/compare"

# Every other day for nearly 30 years
awk 'BEGIN { for (n = 0; n < 5000; n++)
  printf "%d-%02d-%02d\n", 1878 + int(n / 168), 1 + int(n % 168 / 14), 1 + n % 14 * 2 }' > days

# Each of those days has a record, and 500 more have no number.
career() {
  echo $header
  awk -v given="$1" '{ print "R" NR ",M," $1 ",-3.1,-60," NR }
    END { for (n = 0; n < 500; n++) print "W" n ",M," given ",-3.1,-60," }' days
}

# Takes an awk expression for the cells of a day's period that follow its collector.
itinerary() {
  echo collector,from,to,latitude,longitude,within_km
  awk "{ print \"M,\" $1 }" days
}

itinerary '$1 "," $1 ",-3.1,-60,500"' > periods.csv
compare career 1893-05-01 1878/1907 "0 probably wrong, 0 in doubt" --periods periods.csv

# The wide range is covered at neither end, and then nowhere, and then by periods that all overlap.
itinerary '$1 "," $1 ",-3.1," (NR == 2577 ? -60 : -64) ",300"' > periods.csv
wanderer() { career "$1" | sed '/^R/s/,-60,/,-62,/'; }
compare wanderer 1893-05-01 1878/1907 "0 probably wrong, 0 in doubt" --periods periods.csv
itinerary '$1 "," $1 ",-3.1,-64,300"' > periods.csv
compare wanderer 1893-05-01 1878/1907 "500 probably wrong, 0 in doubt" --periods periods.csv
itinerary '$1 ",1907,-3.1," (NR == 2577 ? -60 : -64) ",300"' > periods.csv
compare wanderer 1893-05-01 1878/1907 "0 probably wrong, 0 in doubt" --periods periods.csv
