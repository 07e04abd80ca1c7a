# For the scripts that time vague dates. Each catalog is checked with an exact date for some of its
# records, and then with a vague one.
printf 'from,to,km_per_day\n,1899,600\n1900,,900\n' > speeds.csv
header=id,collector,date,latitude,longitude,field_number

# Takes a function that prints a catalog for a date, the two dates, the counts that the vague one
# has to give, and any options.
compare() {
  catalog=$1 exact=$2 vague=$3 counts=$4
  shift 4
  $catalog "$exact" > exact.csv
  $catalog "$vague" > vague.csv
  start=$(date +%s)
  "$PROGRAM" exact.csv --speeds speeds.csv "$@" > report || [ $? = 1 ]
  limit=$((5 * ($(date +%s) - start + 3)))
  timeout $limit "$PROGRAM" vague.csv --speeds speeds.csv "$@" > report || [ $? = 1 ] ||
    { echo "$catalog with $vague didn't finish in $limit s"; exit 1; }
  grep -qF ": $counts, 0 with unusable cells." report ||
    { echo "$catalog with $vague didn't give $counts"; exit 1; }
}
