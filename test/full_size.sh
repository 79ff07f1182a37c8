#!/bin/sh
# Runs the built program, $PROGRAM, on real threads and on as much data as SPEC.md speaks of.
set -e

# 9,000 extracts by 900 assays, with a tenth of the pairs tested. A result is a sum of four hidden
# products, with a standard deviation of about 2, plus noise with one of 0.4.
awk 'function noise() { return (rand() + rand() + rand() + rand() - 2) * sqrt(3) }
BEGIN {
  srand(1)
  print "extract,assay,value"
  for (i = 0; i < 900 * 4; i++) assay[i] = noise()
  for (e = 0; e < 9000; e++) {
    for (k = 0; k < 4; k++) extract[k] = noise()
    for (a = 0; a < 900; a++) {
      if (rand() >= 0.1) continue
      value = a + 0.4 * noise()
      for (k = 0; k < 4; k++) value += extract[k] * assay[4 * a + k]
      printf "e%d,a%d,%.3f\n", e, a, value
    }
  }
}' > results.csv

for threads in 1 4 16; do
  "$PROGRAM" results.csv --threads $threads --top 5000 > "out$threads"

  # The error has to be near the noise, and not below it, which only a leak could manage.
  awk '/^as measured/ { is_near = $4 > 0.39 && $4 < 0.55 } END { exit !is_near }' "out$threads" ||
    { echo "the error is wrong on $threads threads:"; head "out$threads"; exit 1; }

  awk '/^e[0-9]/ { print $1 "," $2 }' "out$threads" | sort -u > suggested
  [ "$(wc -l < suggested)" -eq 5000 ] && ! cut -d , -f 1,2 results.csv | grep -Fxf suggested ||
    { echo "expected 5,000 different untested pairs on $threads threads"; exit 1; }
done

"$PROGRAM" --threads 1 --top 5000 < results.csv | cmp - out1

# Neither a pipe, nor quotes and CR LF, nor the number of cores that read the file changes anything.
quick="--threads 1 --rounds 1"
STET_CORES=1 "$PROGRAM" results.csv $quick > expected
awk -F , '{ printf "\"%s\",\"%s\",%s\r\n", $1, $2, $3 }' results.csv | "$PROGRAM" $quick |
  cmp - expected

# About 70,000 extracts are too many for 16-bit numbers, and on 2 threads, for 16-bit offsets. Every
# assay ranks them in the same order, so the best are among the last.
awk 'BEGIN {
  srand(1)
  print "extract,assay,value"
  for (a = 0; a < 300; a++) {
    for (e = int(50 * rand()); e < 70000; e += 1 + int(50 * rand())) {
      printf "e%05d,a%d,%d\n", e, a, e * (a + 1)
    }
  }
}' > tall.csv

"$PROGRAM" tall.csv --threads 2 --top 100 > out
awk -v lines="$(wc -l < tall.csv)" '/Pairs:/ { has_all = $7 + $9 == lines - 1 }
  /^standard deviations/ { is_near = $4 < 0.1 }
  /^e[0-9]/ { right += substr($1, 2) + 0 > 65536 }
  END { exit !(has_all && is_near && right == 100) }' out ||
  { echo "the report on 70,000 extracts is wrong:"; head -n 15 out; exit 1; }

# With many more threads than cores, mailboxes are often empty, so a lost wake-up would hang here.
head -n 20000 results.csv | timeout 60 "$PROGRAM" --threads 256 --rounds 5 > /dev/null
