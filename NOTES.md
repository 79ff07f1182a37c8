# Notes

## Open questions about the spec
- **Is a high result or a low one promising?** The spec doesn't say. High is assumed, and `--lowest` turns that around for every assay. A file that mixes the two kinds needs the sign of one kind flipped first.
- **How do assays in different units compare?** Pairs are ranked by how many standard deviations their estimate is from their own assay's mean.

## Rules that must always hold
1. Every column is held by exactly one thread or mailbox. None is ever copied or lost.
2. A column visits each thread that has results to fit for it exactly once, and no other thread, before it starts another round.
3. A column goes to the shortest queue among the threads that it still has to visit, as its sender last saw those queues.
4. Withheld results never influence the fit.
5. A pair that has been tested is never suggested, even if its result was withheld.
6. No thread waits at a global barrier, and the fit ends however the threads are scheduled.
