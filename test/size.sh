#!/bin/sh
# Runs both analyses on a century of hourly values, whose practice changes halfway through.
set -eu

awk 'BEGIN {
  srand(1)
  print "hour,temperature"
  for (n = 0; n < 876000; n++) {
    celsius = 8 + 10 * sin(n / 1394) + 12 * (rand() - rand())
    if (n < 438000) celsius = (sprintf("%.0f", celsius * 1.8 + 32) - 32) / 1.8
    printf "%d,%.1f\n", n, celsius
  }
}' > series.csv
printf '%s\n' 0.1C 0.5C 1C 0.1F/0.1C 0.5F/0.1C 1F/0.1C 1F/1C 0.5R/0.1C > histories

start=$(date +%s)
"$PROGRAM" periods series.csv --histories histories > report
"$PROGRAM" readings series.csv --histories histories > readings.csv
echo "876,000 values took $(( $(date +%s) - start )) s for both commands"

test "$(awk '$2 == "best" { printf "%s ", $1 }' report)" = "1F/0.1C 0.1C "
test "$(wc -l < readings.csv)" -eq 876001

"$PROGRAM" readings series.csv --histories histories --plus-minus > margins.csv
cut -d , -f 1-9,12- margins.csv | cmp - readings.csv

# Means and corrections don't displace the true histories. The mean of 23 gives every tenth, in a
# pattern of 5 °C, but its steps are fine, so its frequencies tell it from 0.1C.
"$PROGRAM" periods series.csv -H 0.1C -H 1F/0.1C -H 1F/mean3/0.1C -H 1F/mean23/+0.5F/0.1C \
  -H 1F/0.1C/-0.3C/0.1C > report
test "$(awk '/can produce/ { printf "%s %s, ", $1, $2 }' report)" \
  = "1F/0.1C best, 0.1C best, "
