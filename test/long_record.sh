#!/bin/sh
# Plans the last summer of a 45-year record, by when the finds have decayed to next to nothing.
set -eu

printf 'point,slope_deg,shade,drift\nA,0,0,0\nB,0,0,1\nC,0,0,2\nD,0,0,3\n' > points
printf 'point,kind,formed,thickness_cm\n' > layers
printf '%s,ice,400,10\n' A B C D >> layers

awk 'BEGIN {
  print "date,temp_c,precip_mm,sunshine_h"
  split("31 28 31 30 31 30 31 31 30 31 30 31", days_in)
  for (year = 1983; year <= 2027; year++) for (month = 1; month <= 12; month++) {
    for (day = 1; day <= days_in[month] + (year % 4 == 0 && month == 2); day++) {
      printf "%d-%02d-%02d,%s\n", year, month, day, (month >= 6 && month <= 9 ? "5,0,5" : "-5,2,5")
    }
  }
}' > weather

# Each run takes under a second.
for options in "" "--start 2021-01-01 --half-life 2" "--booked 2027-07-01"; do
  for visits in 1 2 3; do
    timeout 30 "$PROGRAM" points layers weather --visits $visits --survey-from 2027-06-01 $options \
      > report || { echo "no answer with --visits $visits $options"; exit 1; }
    grep -q '^SURVEY PLAN' report
  done
done
