#!/bin/sh
# Runs the built program, $PROGRAM, on far more than one subscriber uses in a month.
set -eu

mkdir tariff
printf 'time_zone,kilobyte,cent_rounding\nUTC,1000,nearest\n' > tariff/settings.csv
printf 'plan,monthly_fee\nbasic,10\n' > tariff/plans.csv
printf 'addon,price,days\nboost,1,\n' > tariff/addons.csv
printf 'band,days,from,to\nall,mon-sun,00:00,24:00\n' > tariff/bands.csv
awk 'BEGIN {
  print "prefix,destination\n+1,near"
  for (i = 0; i < 100000; i++) printf "+1%05d,far\n", i
}' > tariff/prefixes.csv
cat > tariff/rates.csv <<END
plan,service,destination,band,price,minimum,step
basic,call,far,,0.10,1min,1min
basic,data,,,0.01,,1MB
END
cat > tariff/allowances.csv <<END
product,allowance,service,amount,destinations,bands,rollover
basic,minutes,call,1000min,,,yes
boost,data,data,1MB,,,
END

# There are 100,000 short calls, 100 add-ons, and one session of 100,000 parts, listed last to first.
awk 'BEGIN {
  print "bill,ann,2026-03-01,2026-03-31\nplan,2026-01-01 00:00,basic\nfee,basic,10"
  for (i = 0; i < 100; i++) printf "addon,2026-03-01 00:00,a%d,boost,1\n", i
  for (i = 100000; i > 0; i--) {
    t = i * 20
    at = sprintf("2026-03-%02d %02d:%02d:%02d", 1 + t / 86400, t % 86400 / 3600, t % 3600 / 60, t % 60)
    printf "call,%s,c%d,+1%05d555,5,%s\n", at, i, i - 1, (i > 1000 ? "0.10" : "0")
    printf "data,%s,s,%d,2001,%s\n", at, i, (i == 1 ? "1.01" : "0")
  }
}' > records.csv

# The plan was already held, so up to 1,000 more minutes could have rolled into the month.
code=0
"$PROGRAM" records.csv --tariff tariff > out || code=$?
[ "$code" = 1 ]
grep -qx "No item differs, but the bill can't be confirmed." out
[ "$(grep WARNING out)" = "WARNING: rollover from before the file's first month could make this month up to 100.00 cheaper." ]
grep -qx 'Repriced  10011.01' out
grep -q 'RAN OUT in call c1000 ' out
grep -qx '    in all, 100 MB free + 101 MB charged = 201 MB' out

# For a subscriber who has just joined, that's the whole story.
sed 's/^plan,2026-01-01/plan,2026-03-01/' records.csv > joined.csv
"$PROGRAM" joined.csv --tariff tariff > joined.out
grep -qx 'Every item matches the bill.' joined.out

# The same calls are written as they're dialled, in turn at home and from abroad. Only their titles
# and the lines with their full numbers change.
cp -r tariff dialing
cat > dialing/settings.csv <<END
time_zone,kilobyte,cent_rounding,country_code,national_prefix,international_prefix
UTC,1000,nearest,1,1,011
END
awk -F, -v OFS=, '$1 == "call" { sub(/^\+/, calls++ % 2 ? "011" : "", $4) } 1' records.csv > dialed.csv
code=0
"$PROGRAM" dialed.csv --tariff dialing > dialed.out || code=$?
[ "$code" = 1 ]
[ "$(grep -c '^    in full, the number is +1' dialed.out)" = 100000 ]
sed -e '/^    in full, /d' -e 's/ to 011/ to /' -e 's/ to \(1[0-9]* (line\)/ to +\1/' dialed.out | cmp - out

# There are 120 months, and one session has 800 parts in each. Every second month has 1,900 calls, for
# which it needs what rolled over. The session's 192.096 MB are rounded up once. A month's calls
# are all alike, so each but the first may repeat it.
awk 'BEGIN {
  print "plan,2000-01-01 00:00,basic"
  split("31 28 31 30 31 30 31 31 30 31 30 31", days)
  for (m = 119; m >= 0; m--) {
    year = 2020 + int(m / 12)
    month = sprintf("%d-%02d", year, m % 12 + 1)
    printf "bill,ann,%s-01,%s-%d\n", month, month, days[m % 12 + 1] + (m % 12 == 1 && year % 4 == 0)
    printf "fee,%s-15,basic,10\n", month
    for (i = 0; i < 1900 * (m % 2); i++) printf "call,%s-02 09:00,c%d-%d,+100000555,5,0\n", month, m, i
    for (i = 1; i <= 800; i++) printf "data,%s-03 09:00,s,%d,2001,0\n", month, m * 800 + i
  }
}' > months.csv

code=0
"$PROGRAM" months.csv --tariff tariff > out || code=$?
[ "$code" = 1 ]
[ "$(grep -c '^Bill for ' out)" = 120 ]
[ "$(grep -c 'free from basic minutes (rolled over), which RAN OUT here' out)" = 60 ]
[ "$(awk '/^Repriced/ { sum += $2 } END { printf "%.2f", sum }' out)" = 1201.93 ]
[ "$(grep -c '^WARNING: call .* may repeat call c[0-9]*-0 ' out)" = $((60 * 1899)) ]

# Output that can't be written isn't taken for a bill that matches or differs.
if [ -w /dev/full ]; then
  code=0
  "$PROGRAM" records.csv --tariff tariff > /dev/full 2> err || code=$?
  [ "$code" = 3 ]
fi
