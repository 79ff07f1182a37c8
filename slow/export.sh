#!/bin/sh
# Times a build on a whole library's export, and checks its answers: slow/export.sh tmp/main
set -e
program=${1:-$PROGRAM}
folder=$(mktemp -d)
trap 'rm -r "$folder"' EXIT
python3 "$(dirname "$0")/make_export.py" > "$folder/export.csv"

# The error is a little higher with more threads than cores, and varies from run to run. On 7 it has
# reached 0.3351, and its limit is just under 2% over the 0.3317 of one thread.
for run in 1:0.333 4:0.333 7:0.338; do
  threads=${run%:*}
  env time -f "$threads threads: %e s, %M KB" \
    "$program" "$folder/export.csv" --threads $threads > "$folder/out"

  grep -q '5724845 fitted, 634779 withheld, 34140376 untested' "$folder/out" &&
    awk -v most="${run#*:}" '/^standard deviations/ { is_near = $4 > 0.331 && $4 < most }
      END { exit !is_near }' "$folder/out" ||
    { echo "the report is wrong on $threads threads:"; head "$folder/out"; exit 1; }
done

# With no factor to spare, a poor order of steps leaves the threads with mirror images of the fit.
"$program" "$folder/export.csv" --threads 4 --factors 5 > "$folder/out"
awk '/^standard deviations/ { is_near = $4 < 0.34 } END { exit !is_near }' "$folder/out" ||
  { echo "the fit with five factors is poor:"; head "$folder/out"; exit 1; }
