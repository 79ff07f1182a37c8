#!/bin/sh
# Times a build on a whole library's export, and checks its answers: slow/export.sh tmp/main
set -e
program=${1:-$PROGRAM}
folder=$(mktemp -d)
trap 'rm -r "$folder"' EXIT
python3 "$(dirname "$0")/make_export.py" > "$folder/export.csv"

for threads in 1 4 7; do
  env time -f "$threads threads: %e s, %M KB" \
    "$program" "$folder/export.csv" --threads $threads > "$folder/out"

  grep -q '5724845 fitted, 634779 withheld, 34140376 untested' "$folder/out" &&
    awk '/^standard deviations/ { is_near = $4 > 0.331 && $4 < 0.333 } END { exit !is_near }' \
      "$folder/out" ||
    { echo "the report is wrong on $threads threads:"; head "$folder/out"; exit 1; }
done
