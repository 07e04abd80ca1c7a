#!/bin/sh
# Vague dates mustn't take much longer than exact ones when a large lot is being corrected.
set -eu
. "$(dirname "$0")/compare"

# A batch has the wrong year, and its correction takes some days from each of the vague dates.
wrong_batch() {
  echo $header
  awk -v given="$1" 'BEGIN { for (n = 1; n <= 10000; n++) {
    if (n <= 5000) date = sprintf("1892-%02d-%02d", 1 + int(n / 500), 1 + int(n % 500 / 20))
    else if (n <= 5300) date = "1894-01-20"
    else if (n <= 9900) date = given
    else date = sprintf("1893-03-%02d", 1 + int((n - 9900) / 10))
    print "R" n ",M," date ",-3.1," (-60 - int(n / 100) / 100) "," n
  } }'
}

compare wrong_batch 1893-02-01 1893 "300 probably wrong, 0 in doubt"
grep -qF "R5001, R5002, R5003, R5004, R5005 and 94 more would fit with date 1893-01-20 " report

# Two large lots are out of order, so each gets its days back while the other is corrected.
two_lots() {
  echo $header
  awk -v given="$1" 'BEGIN { split(given, lots, ","); for (n = 1; n <= 5000; n++) {
    if (n <= 3000) date = sprintf("1892-%02d-%02d", 1 + int(n / 500), 1 + int(n % 500 / 20))
    else date = "1893-" lots[n <= 4000 ? 1 : 2]
    print "R" n ",M," date ",-3.1,-60," n
  } }'
}

compare two_lots 06-15,05-15 06,05 "0 probably wrong, 2,000 in doubt"

# A far-off lot in doubt leaves the vague dates the end of their month, and a correction of it would
# leave them the beginning.
far_lot() {
  echo $header
  awk -v given="$1" 'BEGIN {
    for (n = 0; n < 4000; n++)
      printf "R%d,M,%d-%02d-%02d,-3.1,-60,\n", n, 1880 + int(n / 336), 1 + int(n % 336 / 28), 1 + n % 28
    for (n = 0; n < 300; n++) print "L" n ",M,1893-05-05,-3.1,30,"
    print "X,M,1893-05-05,-3.1,-60,"
    for (n = 0; n < 2000; n++) print "V" n ",M," given ",-3.1,-60,"
  }'
}

compare far_lot 1893-05-29 1893-05 "0 probably wrong, 301 in doubt"
