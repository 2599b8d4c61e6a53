#!/bin/sh
# Runs the built program on a real file and a real pipe.
set -e

printf 'date,deaths,culls,feed_kg,weights_g\n2027-03-01,2,1,1.5,\n' > in.csv
"$PROGRAM" --birds 100 --weight 40 in.csv > from_file
cat in.csv | "$PROGRAM" --birds 100 --weight 40 - > from_pipe
diff from_file from_pipe
grep -q '^2027-03-01 ' from_file

# A ledger that can't be written mustn't pass for a whole one.
if [ -w /dev/full ]; then
  status=0
  "$PROGRAM" --birds 100 --weight 40 in.csv > /dev/full 2> complaint || status=$?
  [ $status -eq 3 ]
  grep -q '^flock: the ledger is incomplete: ' complaint
fi
