# Reviews

## 2027-01-09, at d7dcb4b
Two bugs, both in the warning about names that look alike. I found no wrong count, estimate or error, and no panic or hang.

### Bugs
Both files below were run with `--withhold 0 --threads 1`.

**1. Greek or Cyrillic names that differ only in case often get no warning.**

```text
extract,assay,value
sage,α-amylase,1
mint,α-amylase,2
mint,Α-Amylase,2
rue,Α-Amylase,4
```

The capital in `Α-Amylase` is Greek (U+0391), as any change to title or upper case makes it.

- **Right answer:** a line that begins `These assays' names look alike`. NOTES.md says that the report warns if a suggested name differs from another only in case.
- **What it did:** it suggested sage in `Α-Amylase` and rue in `α-amylase`, tests that each has had under the other spelling, with no warning.
- **Also no warning,** as extracts: `β-carotene` and `Β-Carotene`, `Μέντα` and `μέντα`, `Мята` and `мята`, `Крапива` and `крапива`. But `Sage` and `sage` get one, and so do `Шалфей` and `шалфей`.

**2. Names that differ only by a missing space get no warning.**

```text
extract,assay,value
sage,E. coli,1
mint,E. coli,2
mint,E.coli,2
rue,E.coli,4
```

- **Right answer:** the same warning. NOTES.md promises it for names that differ only in spacing. If that was meant to cover just doubled or unusual spaces, it doesn't say so, and this is the likelier slip.
- **What it did:** it suggested sage in `E.coli` and rue in `E. coli`, with no warning. A doubled space does get one.
- **It can also turn a suggestion around.** With mixed_assays.csv, I added copies of mixed.csv's uncensored `IC50` lines under the name `IC 50`. That assay isn't described, so high counted as good, and the third suggestion was lavender for its high IC50, again with no warning.

### For the owner to decide
README.md or NOTES.md allows each of these, but they could hurt a user.

- **A misspelled column in the `--assays` file is skipped without a word,** if another column is usable. With the header `assay,max,ignore above`, a 4560 in `inhibition %` was fitted despite its bound of 120. The only sign is that there's no `Values ignored` line. Should unknown columns be listed?
- **A thin link between two labs gives bad suggestions, with no warning.** Two labs of 1,000 extracts and 50 assays each shared three extracts. At `--factors 4`, 29 of the top 100 were truly below their assay's mean, and at the default none was. The reported error was 0.30 and 0.31.
- **An assay with two results is suggested like any other.** Adding `tansy,new,50.1` and `neem,new,50` to example.csv put ginkgo in `new` ninth, with a score of 1.21 for an estimate of 50.11. Nothing marks that row as weak.
- **Other look-alikes get no warning.** `NP-O1` and `NP-01` were each suggested for the other's test.
- **The error depends on `--threads`,** and the report doesn't say so. With half of the assays at about 15 results, it was 0.34 on four threads and 0.37 on 256. For 30 extracts and 20,000 assays, it was 0.70 on one thread and 0.60 on four.

### What I tried
- **3,000 generated files against a separate model,** with quotes, line breaks and row-like text inside cells, CR LF, odd spaces, repeats, `>100`, logs, limits and bounds. Fifty were large enough to be read on several cores. The counts, the `Values ignored` line and the order were right, and no tested pair was suggested. For small files with nothing withheld, each estimate matched its score. A file, a pipe and the slow reader agreed, and deleting the ignored lines changed no error.
- **17 tables built from known factors,** most of them on 1, 2, 4 and 16 threads: sparse, wide, tall, with rare hits and with wild outliers. Pure noise got its warning, with and without limits.
- **The 200 MB export:** as it is, piped, shuffled, with a bad last line, cut short or replaced while it was read, and with `--top 1000000`. Each took under 5 s. On 256 threads and four cores it took 24 s. Tables of five billion pairs took under 10 s.
- **Odd input:** malformed numbers, values of 1e308, a byte order mark, a link, standard input that was partly read, the program's own output, bad descriptions, every value ignored, and a full disk. 300 runs on 1 to 9 threads all ended.
