#!/bin/sh
# Runs 1,000 points through four years, and checks the plan against the weather file itself. Then
# plans again with a log of 5,000 rows, with booked days as well, and with all of a plan's own days
# booked.
set -eu

awk 'BEGIN {
  print "point,slope_deg,aspect_deg,shade,drift" > "points"
  print "point,kind,formed,thickness_cm" > "layers"
  for (p = 0; p < 1000; p++) {
    print "P" p "," p % 35 "," p * 7 % 360 "," p % 10 / 10 "," 0.3 + p % 23 / 10 > "points"
    for (k = 1; k <= 10; k++) print "P" p ",ice," k * 600 " BP,100" > "layers"
  }

  print "date,temp_c,precip_mm,sunshine_h" > "weather"
  split("31 28 31 30 31 30 31 31 30 31 30 31", days_in)
  for (year = 2025; year <= 2028; year++) for (month = 1; month <= 12; month++) {
    for (day = 1; day <= days_in[month] + (year == 2028 && month == 2); day++) {
      n++
      temp = -3.5 + 9.5 * cos((n - 203) / 58.13) + 6 * sin(n * 0.7)
      printf "%d-%02d-%02d,%.1f,%d,%d\n", year, month, day, temp, n % 3 ? 0 : 9, n % 12 > "weather"
    }
  }
}'

"$PROGRAM" points layers weather --visits 12 --points-per-visit 50 --csv > days

awk -F, '
  function refuse(reason) { print reason; failed = 1; exit 1 }
  FNR == 1 { next }
  FILENAME == "weather" { snows[$1] = $2 < 2 && $3 > 0; next }
  { rows++ }
  $8 != "" {
    if (snows[$2] || $5 != "yes" || $6 != "0.0") refuse("sent to a covered point: " $0)
    if (stops[$2]++ == 0) visits++
    if (stops[$2] > 50) refuse("too many points on " $2)
  }
  END {
    if (failed) exit 1
    if (rows != 1461000 || visits != 12) refuse("got " rows " rows and " visits " visits")
  }
' weather days

"$PROGRAM" points layers weather --visits 12 > report
grep -q '^12 of 12 visits' report

# Plans again after five trips, with every point measured on each, and every other point walked.
awk 'BEGIN {
  print "date,point,walked,cover_cm"
  for (p = 0; p < 1000; p++) for (trip = 1; trip <= 5; trip++) {
    print "2027-08-" trip * 4 + 6 ",P" p "," (p % 2 ? "yes" : "no") "," (p + trip) % 4 * p / 10
  }
}' > log

"$PROGRAM" points layers weather --visits 12 --log log --csv > days

awk -F, '
  function refuse(reason) { print reason; failed = 1; exit 1 }
  FNR == 1 { next }
  FILENAME == "log" { walked[$2, $1] = $3; depth[$2, $1] = $4; next }
  ($1, $2) in depth {
    logged++
    if ($6 + 0 != depth[$1, $2] + 0 || $9 != walked[$1, $2]) refuse("not as logged: " $0)
  }
  $8 != "" {
    if ($2 <= "2027-08-26" || $5 != "yes") refuse("sent to a closed day or a cover: " $0)
    if (stops[$2]++ == 0) visits++
  }
  END {
    if (failed) exit 1
    if (logged != 5000 || visits != 7) refuse("got " logged " logged rows and " visits " visits")
  }
' log days

# Books a day that the log has passed, a winter's day and two summer days.
"$PROGRAM" points layers weather --visits 12 --points-per-visit 50 --log log \
  --booked 2028-08-20 --booked 2027-08-10 --booked 2028-01-15 --booked 2027-08-28 > report
grep -q '^7 of 7 remaining visits' report
booked=$(awk '/, booked$/ { printf "%s ", $4 }' report)
[ "$booked" = "2027-08-28 2028-01-15 2028-08-20 " ] || { echo "got booked days $booked"; exit 1; }

# Books every day that the plan proposes, which mustn't make it save less.
share() { awk '/ visits, saving about / { print $7 + 0 }' "$1"; }
"$PROGRAM" points layers weather --visits 12 --points-per-visit 50 > unbooked
"$PROGRAM" points layers weather --visits 12 --points-per-visit 50 \
  $(awk '/^Visit / { print "--booked", $4 }' unbooked) > report
[ "$(grep -c ', booked$' report)" = 12 ]
awk "BEGIN { exit !($(share report) >= $(share unbooked) && $(share unbooked) > 0) }" \
  || { echo "booking fell from $(share unbooked)% to $(share report)%"; exit 1; }
