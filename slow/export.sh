#!/bin/sh
# Times a build on a whole library's export, and checks its answers: slow/export.sh tmp/main
set -e
program=${1:-$PROGRAM}
folder=$(mktemp -d)
trap 'rm -r "$folder"' EXIT
python3 "$(dirname "$0")/make_export.py" > "$folder/export.csv"

# The error is a little higher with more threads than cores, and varies from run to run. On 7 it has
# reached 0.3351, and its limit is just under 2% over the 0.3317 of one thread.
for run in 1:0.333 4:0.333 7:0.338; do
  threads=${run%:*}
  env time -f "$threads threads: %e s, %M KB" \
    "$program" "$folder/export.csv" --threads $threads > "$folder/out"

  grep -q '5724845 fitted, 634779 withheld, 34140376 untested' "$folder/out" &&
    awk -v most="${run#*:}" '/^standard deviations/ { is_near = $4 > 0.331 && $4 < most }
      END { exit !is_near }' "$folder/out" ||
    { echo "the report is wrong on $threads threads:"; head "$folder/out"; exit 1; }
done

# With no factor to spare, a poor order of steps leaves the threads with mirror images of the fit.
"$program" "$folder/export.csv" --threads 4 --factors 5 > "$folder/out"
awk '/^standard deviations/ { is_near = $4 < 0.34 } END { exit !is_near }' "$folder/out" ||
  { echo "the fit with five factors is poor:"; head "$folder/out"; exit 1; }

# With every assay described, on the log scale and with a third of its values like >100, the export
# may take up to a tenth more memory, and a third more time in the best of five runs.
awk -F , -v described="$folder/assays.csv" '
  NR == FNR { if (FNR > 1 && $3 * $3 > most[$2] * most[$2]) most[$2] = $3; next }
  FNR == 1 { print; print "assay,better,scale,min,max" > described; next }
  !seen[$2]++ { print $2 "," (++count % 2 ? "low" : "high") ",log,0.001,1000" > described }
  { printf "%s,%s,%s%.4g\n", $1, $2, FNR % 3 ? "" : ">", exp(6 * $3 / most[$2]) }
' "$folder/export.csv" "$folder/export.csv" > "$folder/potencies.csv"

for _ in 1 2 3 4 5; do
  env time -a -o "$folder/plain" -f '%e %M' "$program" "$folder/export.csv" --threads 4 > /dev/null
  env time -a -o "$folder/described" -f '%e %M' \
    "$program" "$folder/potencies.csv" --threads 4 --assays "$folder/assays.csv" > "$folder/out"
done

set -- $(sort -n "$folder/plain" | head -n 1) $(sort -n "$folder/described" | head -n 1)
echo "described: $3 s, $4 KB, against $1 s, $2 KB"
awk "BEGIN { exit !($3 < $1 * 4 / 3 && $4 < $2 * 1.1) }" || { echo "that's too much"; exit 1; }
awk '/^standard deviations/ { is_near = $4 > 0.331 && $4 < 0.333 } END { exit !is_near }' \
  "$folder/out" ||
  { echo "the report on described assays is wrong:"; head "$folder/out"; exit 1; }

# The same goes for the export with bounds on every assay, and one line in a thousand mistyped.
awk -F , -v bounds="$folder/bounds.csv" '
  NR == 1 { print; print "assay,ignore_below,ignore_above" > bounds; next }
  !seen[$2]++ { print $2 ",-1e4,1e4" > bounds }
  { print NR % 1000 ? $0 : $1 "," $2 ",456000" }
' "$folder/export.csv" > "$folder/mistyped.csv"

for _ in 1 2 3 4 5; do
  env time -a -o "$folder/bounded" -f '%e %M' \
    "$program" "$folder/mistyped.csv" --threads 4 --assays "$folder/bounds.csv" > "$folder/out"
done

set -- $1 $2 $(sort -n "$folder/bounded" | head -n 1)
echo "bounded: $3 s, $4 KB, against $1 s, $2 KB"
awk "BEGIN { exit !($3 < $1 * 4 / 3 && $4 < $2 * 1.1) }" || { echo "that's too much"; exit 1; }
grep -q ' 34140376 untested' "$folder/out" &&
  awk '/^standard deviations/ { is_near = $4 > 0.331 && $4 < 0.333 } END { exit !is_near }' \
    "$folder/out" ||
  { echo "the report with bounds is wrong:"; head "$folder/out" | cut -c -100; exit 1; }

# And for the export with an empty row before every tenth line, starting with the header.
awk 'NR % 10 == 1 { print (NR % 20 == 1 ? ",," : "\"\", ,,,") } { print }' "$folder/export.csv" \
  > "$folder/gaps.csv"

for _ in 1 2 3 4 5; do
  env time -a -o "$folder/gaps" -f '%e %M' "$program" "$folder/gaps.csv" --threads 4 > "$folder/out"
done

set -- $1 $2 $(sort -n "$folder/gaps" | head -n 1)
echo "with empty rows: $3 s, $4 KB, against $1 s, $2 KB"
awk "BEGIN { exit !($3 < $1 * 4 / 3 && $4 < $2 * 1.1) }" || { echo "that's too much"; exit 1; }
grep -q '5724845 fitted, 634779 withheld, 34140376 untested' "$folder/out" ||
  { echo "the report with empty rows is wrong:"; head "$folder/out"; exit 1; }
