# Notes

## Open questions about the spec
None.

## Rules that must always hold
1. Every column is held by exactly one thread or mailbox. None is ever copied or lost.
2. A column visits each thread that has results to fit for it exactly once, and no other thread, before it starts another round.
3. A column goes to the shortest queue among the threads that it still has to visit, as its sender last saw those queues.
4. Withheld results never influence the fit.
5. A pair that has been tested is never suggested, even if its result was withheld or all of its values were ignored.
6. No thread waits at a global barrier, and the fit ends however the threads are scheduled.
7. Each assay that has scores gets exactly one column, which is retired only after its last round.
8. A name gets exactly one number, and a pair in the file ends up with exactly one result, unless all of its values are ignored.
9. The suggestions are the best of the untested pairs that a chain of fitted results links, outside the assays marked `neither`, each judged in its own assay's direction. They're in order, and none is repeated.
10. No withheld result of a small assay affects the error in standard deviations, or the warning that the fit does no better than the mean.
11. The report says that there are no untested pairs only when there are none.
12. Before it's rounded for printing, no estimate is outside its assay's limits, or below zero in a log assay.
13. An assay's direction and limits never change the fit.
14. Without `--assays`, every answer is what it was before that option, and comes as fast, apart from the warnings and the skipping of empty rows that came later. So it is without the columns `ignore_below` and `ignore_above`.
15. An ignored value takes no part in the fit, its assay's mean and standard deviation, or the errors. Changing it to another that's ignored changes no estimate and no error.
16. Adding empty rows to either file changes no report.
17. A warning changes nothing else in the report: no count, estimate, error or suggestion.
18. A 200 MB file takes little more time or memory for the warnings, or for empty rows among its results.

## Other rules
- The header's names may be in any order and case, and other columns are ignored, even if they share a name. A second extract, assay or value column is refused. Spaces around a cell are dropped. Names of extracts and assays are otherwise compared exactly.
- An empty row may have any number of cells, and any kind of space in them, even a line break inside quotes. It counts in line numbers. It has to be good CSV, so a space outside its quotes or a lone CR is still refused. A byte order mark has to come before it.
- The file of `--assays` has its header, spaces and names treated in the same way. It needs the column `assay` and at least one of `better`, `scale`, `min`, `max`, `ignore_below` and `ignore_above`, and none of those twice. Its words may be in any case.
- Its other columns are accepted, and the report lists them in the header's order, once for each column, spelled as written without the spaces around them, and escaped as in the suggestions. Blank headings are left out. That line comes last in the first paragraph, but for the warning about extremes. The results' other columns get no mention.
- That file is read before the results. It's refused with its name, a line number and exit 1 for bad CSV, bytes that aren't UTF-8, a bad header, a blank or repeated assay, an unknown word, a limit or a bound that isn't a finite number, a min above the max, an `ignore_below` above the `ignore_above`, or a log assay with a max of zero or less. If it can't be read, the exit code is 2.
- If any described assays have no line in the results, the report's second line lists them, in the description's order and escaped as in the suggestions. The wording is the same for just one.
- A value that's blank, or isn't a finite number (such as `NA` or `<5`), is refused with its line number. But in a described assay, even one whose other cells are blank, a number may follow one `>` or `<` and any spaces, and counts as just that number. `>=5` is refused everywhere.
- A value of zero or less in a log assay, such as `<0`, is refused with its line number, even if it would be withheld, unless it's ignored. An `ignore_below` of 0 keeps 0, which is then refused.
- A value is ignored if it's below its assay's `ignore_below` or above its `ignore_above`, in the file's units. Each line is judged alone, before repeats are averaged, and `>100` is judged as 100. A value that isn't a finite number is refused, whatever the bounds.
- If any values were ignored, the report counts their lines for each assay that had some, in the description's order and escaped as in the suggestions. That comes after its first line, and after any list of described assays with no results.
- A pair whose values are all ignored counts as none of fitted, withheld and untested, so those three can add up to less than extracts times assays.
- An extract or an assay whose values are all ignored still counts in the report's first line, and such an assay isn't listed as having no results. An ignored value links nothing, and doesn't count toward the five fitted results that keep an assay from being small.
- A log assay is treated as though each line gave its value's logarithm, and that goes for the rules below on means and on results that are the same. Scores and the `standard deviations` row stay on that scale. Estimates and the `as measured` row are in the file's units, so there the assay's mean is geometric.
- A pair that's listed several times gets the mean of its values that aren't ignored, and is withheld or fitted as a whole. Values that cancel to twelve digits have a mean of zero.
- Whether a pair is withheld depends only on its two names, `--withhold` and `--seed`, so the share is approximate, and a pair stays on its side as the file grows.
- An assay whose fitted results are all the same, to twelve digits, has no column, and is never suggested. Nor is an extract that has no fitted result in any other assay. Their withheld results are estimated as the assay's mean.
- A pair has an estimate only if a chain of fitted results links its extract to its assay, through assays whose results vary. Any such chain is enough for a suggestion, even if one result is all that joins two labs' tables. Other pairs are never suggested, and a withheld one is estimated as its assay's mean. If the results fall into several such groups, the report says how many.
- A withheld result whose assay has no fitted result is left out of the error, and the report says how many were. The error in standard deviations also leaves out the assays whose fitted results are all the same.
- An assay is small if it has 1 to 4 fitted results, whether or not they vary. A pair that's listed twice counts once. Its withheld results are left out of both columns of the `standard deviations` row, and the report says how many were. If there are any and that row has no results, the row is omitted, and the report says that there are too few results to judge the fit. A small assay is fitted, counted `as measured` and suggested like any other.
- The report warns if the error in standard deviations is over 99% of that of guessing each assay's mean, or is too large to work out.
- High results are promising, unless `--lowest` is given, which turns that around for every assay that has no `better` of its own.
- An assay marked `neither` is fitted, links extracts and counts in the errors, but is never suggested. Its untested pairs still count as untested.
- All pairs are ranked in one list, by how many standard deviations they lie from their own assay's mean, in its good direction. A score is printed with its own sign.
- Suggestions are the best `--top` pairs even if they're on the bad side of their assay's mean. Ties go by the extract's name and then the assay's.
- When nothing is suggested, the report ends with the first reason that fits: there are no untested pairs, `--top 0` asked for none, or no untested pair has an estimate. If the results have an assay marked `neither`, that last one adds "outside the assays marked neither".
- A pair whose score isn't a number, or is infinitely bad, is never suggested.
- A control character or a direction mark in a name is printed as an escape, such as `\u{200e}`, and so is the backslash of anything that looks like one. So two names never print as the same text.
- Names that look alike, such as "Sage" and "sage", stay different, so one can be suggested for a test that the other has had.
- The warning about look-alikes compares names letter by letter. Two letters look alike if they differ only in case, or if they do once each Greek or Cyrillic letter that README.md lists is read as its Latin one. That doesn't chain: Greek Ν looks like N and like ν, and ν like v, but n doesn't look like v, nor μ like m. Turkish İ and ı count as i, and other accents make a different letter.
- That warning has a line for each suggested name that has look-alikes, which lists it and all of those, in ASCII. A line whose names are all on another is left out.
- The warning about assays that were run only on another's extremes goes by fitted results alone, so withheld and ignored ones don't count, and repeats count as their mean. Results that agree to twelve digits are tied, so neither is below the other. The other assay may be marked `neither`. The line lists only suggested assays, by name and escaped as in the suggestions, and it ends the report's first paragraph.
- An estimate beyond its assay's `min` or `max` becomes that limit, in the suggestions and in the `this fit` column of both error rows, even if the estimate is just the assay's mean. Scores, the ranking and the `assay's mean` column ignore limits, and a result beyond one is used as it is. Without limits, a percentage can come out above 100.
- In one step, an error counts as at most 3 standard deviations. So results that span orders of magnitude need the log scale.
- On one thread, the same file and options give the same output. On several, the order of visits varies from run to run, and so do the estimates and their ranking.
- No column is held back until the others catch up. One that needs few threads finishes its rounds early, and with more threads than cores, any columns can drift 30 rounds apart.
- On several threads, an extract can take a step in up to four columns at once. Each of those steps goes by the error from before the first.
- An assay with over 1,024 fitted results takes smaller steps, which add up to at most 1,024 full ones a round. At full pace, a library of tens of thousands of extracts got stuck with a poor fit.
- Nothing guarantees the best fit, least of all if `--factors` leaves none to spare, or if a few dozen extracts have tens of thousands of assays and are fitted on one thread. The error on withheld results shows how good it is for pairs like the tested ones.
