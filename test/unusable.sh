#!/bin/sh
# A collector whose cells can't be used mustn't take much longer than one whose cells are sound.
set -eu

printf 'from,to,km_per_day\n,,600\n' > speeds.csv

# Checks 6,000 records with these coordinates and field numbers, and prints the whole seconds taken.
seconds_for() {
  awk -v cells="$1" 'BEGIN {
    print "id,collector,date,latitude,longitude,field_number"
    for (n = 0; n < 6000; n++) {
      printf "r%d,X,%d-%02d-%02d,", n, 1890 + int(n / 336), 1 + int(n % 336 / 28), 1 + n % 28
      printf cells "\n", n + 1
    }
  }' > catalog.csv
  start=$(date +%s)
  "$PROGRAM" catalog.csv --speeds speeds.csv > report || [ $? = 1 ]
  grep -qF "0 probably wrong, 0 in doubt, $2 with unusable cells." report
  echo $(($(date +%s) - start))
}

sound=$(seconds_for '-6.5,106.8,%d' 0)
for cells in '6.5S,106.8E,%d' '106.8,-6.5,%d' '-6.5,106.8,lost'; do
  taken=$(seconds_for "$cells" 6,000)
  [ "$taken" -le $((4 * (sound + 1))) ] || { echo "$cells took $taken s, and not $sound"; exit 1; }
done
