"""Prints a made-up export of a screening library, which is the load that the tool is tuned on.

It has 6.5 million results (200 MB) for 45,000 extracts and 900 assays, assay by assay. Coverage is
uneven, and one result in fifty is repeated. A value is five hidden products plus noise.
"""
import math
import random
import sys

EXTRACTS, ASSAYS, PAIRS = 45_000, 900, 6_370_000
PARTS = ["leaf", "root", "bark", "seed", "stem", "flower", "fruit"]

rng = random.Random(1)
names = ["NP-%06d %s" % (i // 3 + 1, PARTS[(i // 3 * 5 + i % 3) % 7]) for i in range(EXTRACTS)]
extract_weights = [math.exp(rng.gauss(0, 1)) for _ in range(EXTRACTS)]
assay_weights = [math.exp(1.2 * rng.gauss(0, 1)) for _ in range(ASSAYS)]


def chance(extract_weight, assay_weight):
    return 1 - math.exp(-coverage * extract_weight * assay_weight)


coverage = 0.05
for _ in range(20):
    expected = 50 * sum(chance(e, a) for e in extract_weights[::50] for a in assay_weights)
    coverage *= PAIRS / expected

extract_factors = [[rng.gauss(0, 1) for _ in range(5)] for _ in range(EXTRACTS)]
print("extract,assay,value")
for assay, assay_weight in enumerate(assay_weights, 1):
    factors = [rng.gauss(0, 1) for _ in range(5)]
    unit, offset = 10 ** rng.uniform(-1, 2), rng.uniform(0, 8)
    lines = []
    for name, weight, hidden in zip(names, extract_weights, extract_factors):
        if rng.random() < chance(weight, assay_weight):
            truth = offset + sum(x * y for x, y in zip(factors, hidden))
            for _ in range(2 if rng.random() < 0.02 else 1):
                value = unit * (truth + 0.6 * rng.gauss(0, 1))
                lines.append("%s,assay %d,%.4g\n" % (name, assay, value))
    sys.stdout.write("".join(lines))
