#!/bin/sh
# Tests the exit codes of the built program, $PROGRAM. It runs in an empty folder.
set -eu

# Runs a command, saves what it prints in the files out and err, and checks its exit code.
expect_exit() {
  expected_code=$1
  shift
  code=0
  "$@" > out 2> err || code=$?
  if [ "$code" != "$expected_code" ]; then
    echo "$*: expected exit code $expected_code, but got $code: $(cat err)"
    exit 1
  fi
}

expect_text() {
  grep -qF -- "$2" "$1" || { echo "expected '$2' in $1, but got: $(cat "$1")"; exit 1; }
}

echo '{"name": "Test", "main": ["GP"], "areas":
  [{"name": "Slip", "home": true, "circle": {"centre": [48.1173, 11.5167], "radius_metres": 50}}]}' \
  > station.json
echo '$GPRMC,123519,A,4807.038,N,01131.000,E,022.4,084.4,230394,003.1,W*6A' > log
cp log original

expect_exit 0 "$PROGRAM" log --station station.json --track track.csv
expect_text track.csv '1994-03-23T12:35:19Z,fix,main,48.117300,11.516667,Slip,22.4,84.4'

cat log | expect_exit 0 "$PROGRAM" /dev/stdin --station station.json --track piped.csv
diff track.csv piped.csv

# The log isn't overwritten under another name.
ln -s log soft
ln log hard
for name in log soft hard; do
  expect_exit 2 "$PROGRAM" log --station station.json --track $name
  diff original log
done

expect_exit 1 "$PROGRAM" station.json --station station.json --track track.csv
expect_text err 'no valid fix'

expect_exit 2 "$PROGRAM" missing --station station.json --track track.csv
expect_text err 'no such file or folder'

expect_exit 0 "$PROGRAM" --help
expect_text out usage

example=$(dirname "$0")/../example
expect_exit 0 "$PROGRAM" "$example/callout.nmea" --station "$example/station.json" --track track.csv
diff "$example/timeline.txt" out

expect_exit 0 "$PROGRAM" "$example/callout.nmea" --station "$example/station.json" --track same.csv \
  --summary
diff "$example/summary.txt" out
diff track.csv same.csv

# The thinned table still has the sample's gap, just as the full one does.
expect_exit 0 "$PROGRAM" "$example/callout.nmea" --station "$example/station.json" --track thin.csv \
  --every 3600
diff "$example/timeline.txt" out
expect_text thin.csv "$(grep T00:02:40Z track.csv | cut -d, -f1-11)"
expect_text thin.csv "$(grep T00:03:40Z track.csv)"
expect_text thin.csv ',,1.724,silence,285,'
