# Notes

## Open questions about the spec
None.

## Rules that must always hold
1. Each assay that has scores gets exactly one column, which is held by exactly one thread or mailbox until it's retired after its last round. None is ever copied or lost.
2. A column visits each thread that has results to fit for it exactly once, and no other thread, before it starts another round. Of those that it still has to visit, it goes to the one with the shortest queue, as its sender last saw them.
3. No thread waits at a global barrier, and the fit ends however the threads are scheduled.
4. Withheld results never influence the fit.
5. A name gets exactly one number, and a pair that has a value that's kept ends up with exactly one result.
6. An ignored value takes no part in the fit, its assay's mean and standard deviation, or the errors, so changing it to another that's ignored changes no estimate and no error. A pair whose values are all ignored has no result, but was still tested.
7. A pair that has been tested is never suggested, even if its result was withheld.
8. The suggestions are the best of the untested pairs that a chain of fitted results links, outside the assays marked `neither`, each judged in its own assay's direction. They're in order, and none is repeated.
9. The report says that there are no untested pairs only when there are none.
10. No withheld result of a small assay, which is one with 1 to 4 fitted results, affects the error in standard deviations or the warning of a poor fit.
11. An assay's direction and limits never change the fit. Before it's rounded for printing, no estimate is outside those limits, or below zero in a log assay.
12. Adding empty rows to either file changes no report, and adds little time or memory, even at 200 MB.
13. A warning changes nothing else in the report: no count, estimate, error or suggestion.

## Other rules
### Reading
- In both files, the headings may be in any order and case, and spaces around a cell are dropped. A column that's used is refused if it comes twice, but others may share a name. The words in a description may be in any case.
- An empty row may have any number of cells, and any kind of space in them, even a line break inside quotes. It counts in line numbers. It has to be good CSV, so a space outside its quotes or a lone CR is refused. A byte order mark has to come before it.
- The file of `--assays` is read before the results. It's refused with its name and a line number for bad CSV, bytes that aren't UTF-8, a bad header, a blank or repeated assay, an unknown word, a limit or a bound that isn't a finite number, a min above the max, an `ignore_below` above the `ignore_above`, or a log assay with a max of zero or less.
- A value that's blank, or isn't a finite number, is refused with its line number, whatever the bounds. So is one like `<5`, unless its assay is described, if only by blank cells. Spaces may follow the one `>` or `<`. `>=5` is refused everywhere.
- A log assay's value of zero or less, such as `<0`, is refused with its line number even if it would be withheld.

### Fitting
- Whether a pair is withheld depends only on its two names, `--withhold` and `--seed`. So the share is approximate, a pair's repeats stay together, and a pair stays on its side as the file grows.
- Results that agree to twelve digits count as the same, and repeats that cancel to twelve digits have a mean of zero. In a log assay, sameness and means go by the logarithms.
- An assay whose fitted results are all the same has no column, and links nothing. So an extract that has fitted results only in such assays is never suggested. An assay marked `neither` does link extracts.
- In one step, an error counts as at most 3 standard deviations. So results that span orders of magnitude need the log scale.
- No column is held back until the others catch up. With more threads than cores, any columns can drift 30 rounds apart.
- On several threads, an extract can take a step in up to four columns at once. Each of those steps goes by the error from before the first.
- An assay with over 1,024 fitted results takes smaller steps, which add up to at most 1,024 full ones a round. At full pace, a library of tens of thousands of extracts got stuck with a poor fit.
- Nothing guarantees the best fit, least of all if `--factors` leaves none to spare, or if a few dozen extracts have tens of thousands of assays and are fitted on one thread. The error on withheld results shows how good it is for pairs like the tested ones.

### The first paragraph
- After the counts come any of these that apply, in order: the described assays with no results, the ignored values, the number of unconnected groups if there are several, look-alike names, the description's unused columns, and the assays that were run only on another's extremes. The first two are in the description's order, and the last is by name. The wording is the same for just one name.
- An extract or an assay whose values are all ignored still counts in the first line, and such an assay isn't listed as having no results. An ignored value links nothing, and doesn't keep an assay from being small.
- The untested pairs of an assay marked `neither` count as untested.
- Unused columns are listed in the header's order, once for each column, and as written without the spaces around them. Blank headings are left out.
- Look-alikes are compared letter by letter. Two letters look alike if they differ only in case, or if they do once each Greek or Cyrillic letter that README.md lists is read as its Latin one. That doesn't chain: Greek Ν looks like N and like ν, and ν like v, but n doesn't look like v, nor μ like m. Turkish İ and ı count as i, and other accents make a different letter.
- Each suggested name that has look-alikes gets a line, which lists it and all of those, in ASCII. A line whose names are all on another is left out.
- In the warning about extremes, repeats count as their mean, and of two results that count as the same, neither is below the other. The other assay may be marked `neither`.
- Throughout the report, a control character or a direction mark in a name or a heading is printed as an escape, such as `\u{200e}`, and so is the backslash of anything that looks like one. So two names never print as the same text.

### The errors
- A withheld result whose assay has no fitted result is left out of the errors, and the report says how many were. Any other that no chain links to the fit is estimated as its assay's mean.
- An assay is small whether or not its results vary, and a pair that's listed twice counts once. Small assays, and those whose fitted results are all the same, are left out of both columns of the `standard deviations` row, which is omitted if that leaves none. They count `as measured`. An assay marked `neither` counts like any other.
- For a log assay, the `standard deviations` row is on the log scale. The `as measured` row is in the file's units, so there the assay's mean is geometric.
- Limits apply to the `this fit` column of both rows, even if the estimate is just the assay's mean, but not to the `assay's mean` column.
- The warning of a poor fit also comes if the error in standard deviations is too large to work out.

### The suggestions
- They're the best `--top` pairs even if they're on the bad side of their assay's mean. Ties go by the extract's name and then the assay's. A score is printed with its own sign, whichever direction is good.
- A pair whose score isn't a number, or is infinitely bad, is never suggested.
- When nothing is suggested, the report ends with the first reason that fits: there are no untested pairs, `--top 0` asked for none, or no untested pair has an estimate. If the results have an assay marked `neither`, that last one adds "outside the assays marked neither".
