#!/bin/sh
# One damaged line mustn't stall the built program, $PROGRAM, or swell its report.
set -eu

mkdir tariff
printf 'time_zone,kilobyte,cent_rounding\nUTC,1000,nearest\n' > tariff/settings.csv
printf 'plan,monthly_fee\nbasic,10\n' > tariff/plans.csv
printf 'addon,price,days\nboost,1,\n' > tariff/addons.csv
printf 'band,days,from,to\nall,mon-sun,00:00,24:00\n' > tariff/bands.csv
awk 'BEGIN {
  print "prefix,destination\n1,near"
  for (i = 0; i < 100; i++) printf "2%02d,near\n", i
}' > tariff/prefixes.csv
cat > tariff/rates.csv <<END
plan,service,destination,band,price,minimum,step
basic,call,near,,0.10,,
END
cat > tariff/allowances.csv <<END
product,allowance,service,amount,destinations,bands
boost,minutes,call,unlimited,,
END

# Adds the line to a month of 200 calls that all differ, with 500,000 digits in place of its @.
check() {
  awk -v line="$1" 'BEGIN {
    print "bill,ann,2026-03-01,2026-03-31\nplan,2026-01-01 00:00,basic"
    for (i = 0; i < 200; i++) printf "call,2026-03-09 09:00,c%d,1,60,5\n", i
    split(line, halves, "@")
    printf "%s", halves[1]
    for (i = 0; i < 50000; i++) printf "1111111111"
    print halves[2]
  }' > records.csv

  code=0
  timeout 10 "$PROGRAM" records.csv --tariff tariff > out 2> err || code=$?
  size=$(cat out err | wc -c)
  if [ "$code" != 2 ] || [ "$size" -gt 1000 ] || ! grep -q '^billcheck: records.csv:203: ' err; then
    echo "$1 gave exit code $code and $size bytes"
    failed=1
  fi
}

failed=0
check 'call,2026-03-02 09:00,x,@,60,0'
check 'call,2026-03-02 09:00,@,1,60,0'
check 'addon,2026-03-02 09:00,@,boost,1'
exit $failed
