# Reviews

## 2027-01-09, at d7dcb4b
Two bugs, both in the warning about names that look alike. I found no wrong count, estimate or error, and no panic or hang.

### Bugs
Both files below were run with `--withhold 0 --threads 1`.

**1. Greek or Cyrillic names that differ only in case often get no warning.**

```text
extract,assay,value
sage,α-amylase,1
mint,α-amylase,2
mint,Α-Amylase,2
rue,Α-Amylase,4
```

The capital in `Α-Amylase` is Greek (U+0391), as any change to title or upper case makes it.

- **Right answer:** a line that begins `These assays' names look alike`. NOTES.md says that the report warns if a suggested name differs from another only in case.
- **What it did:** it suggested sage in `Α-Amylase` and rue in `α-amylase`, tests that each has had under the other spelling, with no warning.
- **Also no warning,** as extracts: `β-carotene` and `Β-Carotene`, `Μέντα` and `μέντα`, `Мята` and `мята`, `Крапива` and `крапива`. But `Sage` and `sage` get one, and so do `Шалфей` and `шалфей`.

**2. Names that differ only by a missing space get no warning.**

```text
extract,assay,value
sage,E. coli,1
mint,E. coli,2
mint,E.coli,2
rue,E.coli,4
```

- **Right answer:** the same warning. NOTES.md promises it for names that differ only in spacing. If that was meant to cover just doubled or unusual spaces, it doesn't say so, and this is the likelier slip.
- **What it did:** it suggested sage in `E.coli` and rue in `E. coli`, with no warning. A doubled space does get one.
- **It can also turn a suggestion around.** With mixed_assays.csv, I added copies of mixed.csv's uncensored `IC50` lines under the name `IC 50`. That assay isn't described, so high counted as good, and the third suggestion was lavender for its high IC50, again with no warning.

### For the owner to decide
README.md or NOTES.md allows each of these, but they could hurt a user.

- **A misspelled column in the `--assays` file is skipped without a word,** if another column is usable. With the header `assay,max,ignore above`, a 4560 in `inhibition %` was fitted despite its bound of 120. The only sign is that there's no `Values ignored` line. Should unknown columns be listed?
- **A thin link between two labs gives bad suggestions, with no warning.** Two labs of 1,000 extracts and 50 assays each shared three extracts. At `--factors 4`, 29 of the top 100 were truly below their assay's mean, and at the default none was. The reported error was 0.30 and 0.31.
- **An assay with two results is suggested like any other.** Adding `tansy,new,50.1` and `neem,new,50` to example.csv put ginkgo in `new` ninth, with a score of 1.21 for an estimate of 50.11. Nothing marks that row as weak.
- **Other look-alikes get no warning.** `NP-O1` and `NP-01` were each suggested for the other's test.
- **The error depends on `--threads`,** and the report doesn't say so. With half of the assays at about 15 results, it was 0.34 on four threads and 0.37 on 256. For 30 extracts and 20,000 assays, it was 0.70 on one thread and 0.60 on four.

### What I tried
- **3,000 generated files against a separate model,** with quotes, line breaks and row-like text inside cells, CR LF, odd spaces, repeats, `>100`, logs, limits and bounds. Fifty were large enough to be read on several cores. The counts, the `Values ignored` line and the order were right, and no tested pair was suggested. For small files with nothing withheld, each estimate matched its score. A file, a pipe and the slow reader agreed, and deleting the ignored lines changed no error.
- **17 tables built from known factors,** most of them on 1, 2, 4 and 16 threads: sparse, wide, tall, with rare hits and with wild outliers. Pure noise got its warning, with and without limits.
- **The 200 MB export:** as it is, piped, shuffled, with a bad last line, cut short or replaced while it was read, and with `--top 1000000`. Each took under 5 s. On 256 threads and four cores it took 24 s. Tables of five billion pairs took under 10 s.
- **Odd input:** malformed numbers, values of 1e308, a byte order mark, a link, standard input that was partly read, the program's own output, bad descriptions, every value ignored, and a full disk. 300 runs on 1 to 9 threads all ended.

## 2027-01-09, second review, at 11d1c80
Two more bugs. The code hasn't changed since the review above, so its two are still open. I found no wrong count, panic or hang.

### Bugs
**1. If only a screen's hits are retested, extracts that failed the screen are suggested as the best for the retest.** This script makes such a file. Each of 20 screens has a retest that measures the same thing, and four in five of its hits get that.

```python
import random
r = random.Random(1)
print("extract,assay,value")
kinds = [[r.gauss(0, 1) for _ in range(3)] for _ in range(20)]
for e in range(2000):
    own = [r.gauss(0, 1) for _ in range(3)]
    for a, kind in enumerate(kinds):
        truth = 40 + 8 * sum(x * y for x, y in zip(own, kind)) + r.gauss(0, 5)
        screen = truth + r.gauss(0, 2)
        print(f"e{e},screen {a},{screen:.1f}")
        if screen > 55 and r.random() < 0.8:
            print(f"e{e},retest {a},{truth + r.gauss(0, 2):.1f}")
```

- **Right answer:** hits that haven't been retested, or else a warning. The file has 422 untested pairs that are truly above their assay's mean. NOTES.md doesn't promise the best fit, but says that the error on withheld results shows how good it is.
- **What it did,** with `--threads 1`: 15 of the top 20 were truly below their assay's mean. Fifth was e1031 in `retest 2`, estimated at 77.66. Its result in `screen 2` is 14.6, and the truth is 16.8. The 20 estimates were off by 31 (root mean square), while the report gave an error of 6.3, and no warning.
- **It isn't one unlucky file.** Seeds 2 to 5 in the script gave 6, 9, 16 and 16 bad rows of 20. Four threads, `--withhold 0`, `--factors 4` or 8, `--penalty 0.2` and `--rounds 1000` each left 11 to 18. With about as many retests chosen at random, three files had none.
- **This may be a limit of the method,** and the owner may accept it. But retesting only hits is ordinary practice, and README.md's "Where the estimates are weaker" doesn't mention it.

**2. Names that differ only by an invisible control character get no warning.**

```sh
printf 'extract,assay,value\nsage,MIC,1\nmint,MIC,2\nrue,MIC,4\nsage,IC50,1\nrue,IC50,4\nmint\0,IC50,2\n' |
  tmp/main --withhold 0 --threads 1 --top 1
```

- **Right answer:** a line that begins `These extracts' names look alike`. NOTES.md promises it for invisible characters, and U+200B in place of the NUL does get it.
- **What it did:** it suggested mint in IC50, a test that it has had, and nothing in the report shows the other spelling. U+001F, U+007F and U+009D get no warning either.
- **Nor do some Cyrillic and Greek letters that are drawn like Latin ones,** though NOTES.md promises that too: `Ӏ` (U+04C0) for I, `һ` (U+04BB) for h, `Ԛ` (U+051A) for Q, and `ϲ` (U+03F2) for c. These are less likely in a real file.

### For the owner to decide
README.md or NOTES.md allows each of these, but they could hurt a user.

- **A `unit` column in the results is skipped without a word.** With IC50s of `5,uM`, `2000,nM` and `50,uM`, another extract's was estimated at 883. So is a column that holds the `>` of `>100`.
- **An assay drops out of the suggestions if its only hit is withheld.** With 199 zeros and one withheld 95, it was never suggested, even with `--top 100000`. The report doesn't name the assays that it can't suggest.
- **Some likely pairs of spellings get no warning:** `St John's` and `St John’s`, `NF-κB` and `NF-kB`, `µM` and `uM`, `COX-2` and `COX 2`, and `Mentha × piperita` and `Mentha x piperita`.
- **The warning about a poor fit comes late.** With `--penalty 0 --rounds 3000`, the error was 91% of the mean's, so there was none. The top 100 had an average score of 8.5, where the truth was 0.6.

### What I tried
- **Earlier builds (rule 14).** On 500 generated files and one thread, the report was the same, byte for byte, as before `--assays`, and with a description, as before the bounds. Shuffling the lines or running on one core changed nothing. Listing every line twice, in half of those files, moved the last digit of one error row.
- **The 200 MB export** took about as long as with those builds. Bounds added no time that I could measure, and at most 2 MB, also with 17-digit values, with logs, and with half or all of the values ignored. A blank first line, or a line break in a heading, takes the memory from 80 MB to 320 MB.
- **Tables with known answers where the tested pairs aren't random:** retests, only good results recorded, and assays that overlap only with their neighbors in time. At the defaults, the last two had 13 to 19 bad rows in the top 100. Tables of 2 to 8 assays, 16 threads on one core, and sizes at the edges of 16-bit numbering (16,376 and 65,536 extracts) were fine.
- **Every Unicode character in a name.** No two names printed as the same text. I also tried about 50 pairs of look-alikes.
- **The edges of the options,** a description through a pipe, both files on standard input, swapped files, lone CRs, UTF-16, semicolons, and two files joined with both headers. Each worked or was refused.
