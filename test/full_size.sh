#!/bin/sh
# Runs the built program, $PROGRAM, on real threads and on as much data as SPEC.md speaks of.
# Each check is a function, and they're run from the list at the end.
set -e

# planted EXTRACTS ASSAYS CHANCE RANK NOISE prints a table in which each pair is tested with that
# chance. A result is a sum of RANK hidden products, plus noise with that standard deviation.
planted() {
  awk -v extracts="$1" -v assays="$2" -v chance="$3" -v rank="$4" -v spread="$5" '
  function noise() { return (rand() + rand() + rand() + rand() - 2) * sqrt(3) }
  BEGIN {
    srand(1)
    print "extract,assay,value"
    for (i = 0; i < assays * rank; i++) assay[i] = noise()
    for (e = 0; e < extracts; e++) {
      for (k = 0; k < rank; k++) extract[k] = noise()
      for (a = 0; a < assays; a++) {
        if (rand() >= chance) continue
        value = a + spread * noise()
        for (k = 0; k < rank; k++) value += extract[k] * assay[rank * a + k]
        printf "e%d,a%d,%.3f\n", e, a, value
      }
    }
  }'
}

# Several checks start from this table.
results=$PWD/results.csv
planted 9000 900 0.1 4 0.4 > "$results"

# Options for the checks that are only about reading.
quick="--threads 1 --rounds 1"

fit_reaches_the_noise_and_suggests_untested_pairs() {
  for threads in 1 4 16; do
    "$PROGRAM" "$results" --threads $threads --top 5000 > report

    # The error has to be near the noise, and not below it, which only a leak could manage.
    awk '/^as measured/ { is_near = $4 > 0.39 && $4 < 0.55 } END { exit !is_near }' report ||
      { echo "the error is wrong on $threads threads:"; head report; exit 1; }

    awk '/^e[0-9]/ { print $1 "," $2 }' report | sort -u > suggested
    [ "$(wc -l < suggested)" -eq 5000 ] && ! cut -d , -f 1,2 "$results" | grep -Fxf suggested ||
      { echo "expected 5,000 different untested pairs on $threads threads"; exit 1; }
  done
}

standard_input_gives_the_same_report() {
  "$PROGRAM" "$results" --threads 1 --top 5000 > from_file
  "$PROGRAM" --threads 1 --top 5000 < "$results" | cmp - from_file
}

# Neither a pipe, nor quotes and CR LF, nor the number of cores that read the file changes anything.
pipes_quotes_and_cores_change_nothing() {
  STET_CORES=1 "$PROGRAM" "$results" $quick > on_one_core
  awk -F , '{ printf "\"%s\",\"%s\",%s\r\n", $1, $2, $3 }' "$results" | "$PROGRAM" $quick |
    cmp - on_one_core
}

# They come before the header, and among the results.
empty_rows_change_nothing() {
  STET_CORES=1 "$PROGRAM" "$results" $quick > without_gaps
  awk '{ print (NR % 3 == 1 ? ",," : NR % 3 ? "\"\", ,,,\r" : ""); print }' "$results" > gaps.csv
  "$PROGRAM" gaps.csv $quick | cmp - without_gaps
}

scores() { awk '/^standard deviations/ { print $3, $4, $5 } /^e[0-9]/ { print $1, $2, $4 }' "$1"; }

# Described assays of potencies, some written like >100, get the scores that their logarithms do.
log_assays_score_as_their_logarithms() {
  awk -F , '
    NR == 1 { print; print > "logarithms.csv"; print "assay,better,scale" > "assays.csv"; next }
    !seen[$2]++ { print $2 ",low,log" > "assays.csv" }
    {
      value = sprintf("%.4g", exp($3 - substr($2, 2)))
      print $1 "," $2 "," (NR % 3 ? "" : ">") value
      printf "%s,%s,%.17g\n", $1, $2, log(value) > "logarithms.csv"
    }' "$results" > potencies.csv

  "$PROGRAM" logarithms.csv --threads 1 --top 100 --lowest > logarithms.report
  "$PROGRAM" potencies.csv --threads 1 --top 100 --assays assays.csv > potencies.report
  scores logarithms.report > logarithms.scores
  [ "$(wc -l < logarithms.scores)" -eq 101 ]
  scores potencies.report | cmp - logarithms.scores
}

# One line in a thousand is mistyped, and bounds get the estimates that weeding those out by hand
# does. But their pairs were tested, so they aren't suggested, and don't count as untested.
bounds_match_weeding_by_hand() {
  awk -F , '
    BEGIN { print "assay,ignore_below,ignore_above" > "bounds.csv" }
    NR == 1 { print; print > "weeded.csv"; next }
    { offset = substr($2, 2) }
    !seen[$2]++ { print $2 "," offset - 100 "," offset + 100 > "bounds.csv" }
    NR % 1000 { print; print > "weeded.csv"; next }
    { print $1 "," $2 "," (NR % 2000 ? 4560 : -999); print $1, $2 > "slips" }
  ' "$results" > mistyped.csv

  "$PROGRAM" weeded.csv --threads 1 --top 200000 | tr -s ' ' |
    awk 'NR == FNR { slips[$0]; next } FNR > 1 && !(($1 " " $2) in slips)' slips - |
    head -n 190000 > by_hand
  "$PROGRAM" mistyped.csv --threads 1 --top 200000 --assays bounds.csv | tr -s ' ' > report
  tail -n +3 report | head -n 190000 | cmp - by_hand
  awk -v slips="$(wc -l < slips)" 'NR == 1 { missing = 9000 * 900 - $7 - $9 - $11 }
    /^Values ignored:/ { for (i = 3; i < NF; i += 3) ignored += $i }
    END { exit !(missing == slips && ignored == slips) }' report ||
    { echo "the ignored values are miscounted:"; head -n 2 report; exit 1; }
}

# About 70,000 extracts are too many for 16-bit numbers, and on 2 threads, for 16-bit offsets. Every
# assay ranks them in the same order, so the best are among the last.
extracts_beyond_16_bits_are_fitted() {
  awk 'BEGIN {
    srand(1)
    print "extract,assay,value"
    for (a = 0; a < 300; a++) {
      for (e = int(50 * rand()); e < 70000; e += 1 + int(50 * rand())) {
        printf "e%05d,a%d,%d\n", e, a, e * (a + 1)
      }
    }
  }' > tall.csv

  "$PROGRAM" tall.csv --threads 2 --top 100 > report
  awk -v lines="$(wc -l < tall.csv)" '/Pairs:/ { has_all = $7 + $9 == lines - 1 }
    /^standard deviations/ { is_near = $4 < 0.1 }
    /^e[0-9]/ { right += substr($1, 2) + 0 > 65536 }
    END { exit !(has_all && is_near && right == 100) }' report ||
    { echo "the report on 70,000 extracts is wrong:"; head -n 15 report; exit 1; }
}

# 45,000 extracts by 100 assays, with 45% of the pairs tested, make columns of 18,000 cells. There
# are three hidden products, and noise of 0.3. At full pace, such columns left the fit stuck.
long_columns_are_fitted_well() {
  planted 45000 100 0.45 3 0.3 > library.csv
  for threads in 1 4; do
    "$PROGRAM" library.csv --threads $threads > report
    awk '/^as measured/ { is_near = $4 > 0.29 && $4 < 0.37 } END { exit !is_near }' report ||
      { echo "the fit of long columns is poor on $threads threads:"; head report; exit 1; }
  done
}

# Each of 20 screens of 2,000 extracts has two retests: one of its hits, and one of extracts that
# are picked at random. Just the first kind gets the warning.
only_retests_of_hits_get_the_warning() {
  planted 2000 20 1 3 0.3 > screens.csv
  tail -n +2 screens.csv | LC_ALL=C sort -t , -k 3,3nr | awk -F , '
    ++rank[$2] <= 200 && rand() < 0.8 { print $1 ",hits " $2 "," $3 }
    rand() < 0.1 { print $1 ",sample " $2 "," $3 }
  ' | cat screens.csv - > retests.csv

  "$PROGRAM" retests.csv --top 100000 > report
  hits=$(seq 0 19 | LC_ALL=C sort | sed 's/.*/"hits a&"/' | paste -s -d , | sed 's/,/, /g')
  [ "$(sed -n 's/^These assays were run only on .*: //p' report)" = "$hits" ] ||
    { echo "the warning about retests is wrong:"; head -n 3 report; exit 1; }
}

# With many more threads than cores, mailboxes are often empty, so a lost wake-up would hang here.
fit_ends_on_256_threads() {
  head -n 20000 "$results" | timeout 60 "$PROGRAM" --threads 256 --rounds 5 > /dev/null
}

# Runs a check in a folder of its own. Testing its status with || would turn off set -e inside it,
# so it's a trap that says which one failed.
check() {
  mkdir "$1"
  trap "echo 'failed: $1'" EXIT
  (cd "$1"; "$1")
  trap - EXIT
}

check fit_reaches_the_noise_and_suggests_untested_pairs
check standard_input_gives_the_same_report
check pipes_quotes_and_cores_change_nothing
check empty_rows_change_nothing
check log_assays_score_as_their_logarithms
check bounds_match_weeding_by_hand
check extracts_beyond_16_bits_are_fitted
check long_columns_are_fitted_well
check only_retests_of_hits_get_the_warning
check fit_ends_on_256_threads
