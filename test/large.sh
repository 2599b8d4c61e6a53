#!/bin/sh
# Runs the built program on far more than a flock's worth of records, and on the largest numbers.
set -e

header=date,deaths,culls,feed_kg,weights_g

expect_line() {
  grep -qxF -- "$1" out || { echo "expected '$1', but got:"; tail -n 4 out; exit 1; }
}

# 100 years of one death a day. A bird gains 1 g a day, and only the last day has a sample, of a
# million birds. So the flock gains 1 g for each bird-day.
awk -v header=$header 'BEGIN {
  print header
  split("31 28 31 30 31 30 31 31 30 31 30 31", month_days)
  for (year = 2000; year < 2100; year++)
    for (month = 1; month <= 12; month++)
      for (day = 1; day <= month_days[month] + (month == 2 && year % 4 == 0); day++)
        printf "%s%d-%02d-%02d,1,0,200,", (days++ ? "\n" : ""), year, month, day
  for (i = 0; i < 250000; i++) printf "30000 36565 36565 43130 "
}' > century.csv
"$PROGRAM" century.csv --birds 100000 --weight 40 > out
expect_line 'Bird-days        2985480450 through 2099-12-31'
expect_line 'Feed conversion  2.447 through 2099-12-31, adjusted for losses'
expect_line 'Uniformity       50.00% within 10% of the average on 2099-12-31'

# Its last week has 1400 kg of feed for 444353 bird-days, and the longest period is the whole of it.
"$PROGRAM" century.csv --birds 100000 --weight 40 --last 7 > out
expect_line 'Recent FCR       3.151 from 2099-12-25 through 2099-12-31, rough: no sample on 2099-12-24'
"$PROGRAM" century.csv --birds 100000 --weight 40 --last 9223372036854775807 > out
expect_line 'Recent FCR       2.447 from 2000-01-01 through 2099-12-31'

# One slip is found at the very end of that sample.
printf '4313' | cat century.csv - > slip.csv
status=0
"$PROGRAM" slip.csv --birds 100000 --weight 40 > out 2>&1 || status=$?
[ $status -eq 1 ]
expect_line 'flock: 2099-12-31: the heaviest weight, 43130 g, is more than 8 times the lightest, 4313 g'

most=9223372036854775807
heaviest=9223372036854775.807
cat > largest.csv <<END
$header
9999-12-30,0,0,$heaviest,
9999-12-31,$most,0,$heaviest,$heaviest $heaviest
END
"$PROGRAM" largest.csv --birds $most --weight 0.001 --min-sample 2 --within 100 > out
expect_line 'Bird-days        18446744073709551614 through 9999-12-31'
grep -q ' 18446744073709551.614  85070591730234615838173535747377.725  0.000$' out

# The largest flock goes from the lightest weight to the heaviest in a day, and back in the next.
cat > swing.csv <<END
$header
9999-12-29,0,0,$heaviest,0.001 0.001
9999-12-30,0,0,$heaviest,$heaviest $heaviest
END
"$PROGRAM" swing.csv --birds $most --weight $heaviest --min-sample 2 --last 1 > out
expect_line 'Recent FCR       0.000 from 9999-12-30 through 9999-12-30'
echo "9999-12-31,0,0,$heaviest,0.001 0.001" >> swing.csv
"$PROGRAM" swing.csv --birds $most --weight 0.001 --min-sample 2 --last 1 > out
expect_line 'Recent FCR       unavailable: no weight was gained from 9999-12-31 through 9999-12-31'

# Its last two birds gain 10 g each.
cat > last_two.csv <<END
$header
9999-12-30,9223372036854775805,0,$heaviest,2500 2500
9999-12-31,0,0,0.04,2510 2510
END
"$PROGRAM" last_two.csv --birds $most --weight 2400 --min-sample 2 --last 1 > out
expect_line 'Recent FCR       2.000 from 9999-12-31 through 9999-12-31'

# Ten of the heaviest loads, of 10 g birds, take all but 7 of the largest flock.
echo "$header,shipped,shipped_kg" > loads.csv
for day in 21 22 23 24 25 26 27 28 29 30; do
  echo "9999-12-$day,0,0,$heaviest,,922337203685477580,$heaviest" >> loads.csv
done
echo "9999-12-31,7,0,$heaviest,$heaviest $heaviest,," >> loads.csv
"$PROGRAM" loads.csv --birds $most --weight 0.001 --min-sample 2 > out
expect_line 'Shipped          92233720368547758.070 kg, averaging 10.0 g after 5.5 days'
expect_line 'Settlement       FCR 1.100, livability 100.00%'

# The first of them is less than a bird short of a tenth of its day's birds, so it gives no weight.
grep -q '^9999-12-21 .* ~5\.0 ' out
grep -q '^9999-12-22 .* 10\.0 ' out

# The century again, with 2 birds of 2.5 kg shipped each day, until none are left.
sed -e '1s/$/,shipped,shipped_kg/' -e '2,$s/$/,2,5/' century.csv > thinned.csv
"$PROGRAM" thinned.csv --birds 109575 --weight 40 > out
expect_line 'Birds            0 alive of 109575, with 36525 dead, 0 culled and 73050 shipped'
expect_line 'Shipped          182625.000 kg, averaging 2500.0 g after 18263.0 days'
expect_line 'Settlement       FCR 40.000, livability 66.67%'
