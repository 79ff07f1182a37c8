#!/bin/sh
# Times a build on a whole library's export, and checks its answers: slow/export.sh tmp/main
set -e
program=$(realpath "${1:-$PROGRAM}")
folder=$(mktemp -d)
trap 'rm -r "$folder"' EXIT
python3 "$(dirname "$0")/make_export.py" > "$folder/export.csv"
cd "$folder"

all_counts='5724845 fitted, 634779 withheld, 34140376 untested'

# wrong REPORT PROBLEM shows the start of the report, and stops.
wrong() { echo "$1: $2"; head "$1" | cut -c -100; exit 1; }

# expect_counts REPORT TEXT
expect_counts() { grep -q "$2" "$1" || wrong "$1" "the counts aren't $2"; }

# expect_error REPORT LEAST MOST checks the error in standard deviations.
expect_error() {
  awk -v least="$2" -v most="$3" '/^standard deviations/ { is_near = $4 > least && $4 < most }
    END { exit !is_near }' "$1" || wrong "$1" "the error isn't between $2 and $3"
}

# time_against_plain NAME ARGUMENT... runs the program with those arguments five times, in turn with
# the plain export. The fastest of them may take up to a third more time than the fastest plain run,
# and a tenth more memory. It leaves the report in NAME.report.
time_against_plain() {
  name=$1
  shift
  for _ in 1 2 3 4 5; do
    env time -a -o "$name.plain_times" -f '%e %M' "$program" export.csv --threads 4 > /dev/null
    env time -a -o "$name.times" -f '%e %M' "$program" "$@" --threads 4 > "$name.report"
  done

  fastest "$name.times" "$name.plain_times" | {
    read -r seconds memory
    read -r plain_seconds plain_memory
    echo "$name: $seconds s, $memory KB, against $plain_seconds s, $plain_memory KB"
    awk "BEGIN { exit !($seconds < $plain_seconds * 4 / 3 && $memory < $plain_memory * 1.1) }"
  } || { echo "that's too much"; exit 1; }
}

# Prints the line of each file that has the least time.
fastest() { for times in "$@"; do sort -n "$times" | head -n 1; done; }

# The error is a little higher with more threads than cores, and varies from run to run. On 7 it has
# reached 0.3351, and its limit is just under 2% over the 0.3317 of one thread.
for run in 1:0.333 4:0.333 7:0.338; do
  threads=${run%:*}
  report=threads_$threads.report
  env time -f "$threads threads: %e s, %M KB" "$program" export.csv --threads $threads > $report
  expect_counts $report "$all_counts"
  expect_error $report 0.331 "${run#*:}"
done

# With no factor to spare, a poor order of steps leaves the threads with mirror images of the fit.
"$program" export.csv --threads 4 --factors 5 > five_factors.report
expect_error five_factors.report 0 0.34

# Every assay is described, on the log scale, and has a third of its values like >100.
awk -F , '
  NR == FNR { if (FNR > 1 && $3 * $3 > most[$2] * most[$2]) most[$2] = $3; next }
  FNR == 1 { print; print "assay,better,scale,min,max" > "assays.csv"; next }
  !seen[$2]++ { print $2 "," (++count % 2 ? "low" : "high") ",log,0.001,1000" > "assays.csv" }
  { printf "%s,%s,%s%.4g\n", $1, $2, FNR % 3 ? "" : ">", exp(6 * $3 / most[$2]) }
' export.csv export.csv > potencies.csv

time_against_plain described potencies.csv --assays assays.csv
expect_error described.report 0.331 0.333

# Every assay has bounds, and one line in a thousand is mistyped.
awk -F , '
  NR == 1 { print; print "assay,ignore_below,ignore_above" > "bounds.csv"; next }
  !seen[$2]++ { print $2 ",-1e4,1e4" > "bounds.csv" }
  { print NR % 1000 ? $0 : $1 "," $2 ",456000" }
' export.csv > mistyped.csv

time_against_plain bounded mistyped.csv --assays bounds.csv
expect_counts bounded.report ' 34140376 untested'
expect_error bounded.report 0.331 0.333

# There's an empty row before every tenth line, starting with the header.
awk 'NR % 10 == 1 { print (NR % 20 == 1 ? ",," : "\"\", ,,,") } { print }' export.csv > gaps.csv
time_against_plain empty_rows gaps.csv
expect_counts empty_rows.report "$all_counts"
