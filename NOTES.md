# Notes

## Open questions about the spec
- **Is a score that falls straight to minus infinity a true crossing?** Here it isn't. It can't be told from an overflow, which is just what a plain logistic model does on data that leaves its slope unbounded. So the end stays open, with the reason `no_score`. So does an end whose refit is pressed against such a wall, unless the best fit is against one too, or the wall is at zero. A jump to a finite score below the cutoff is a crossing.
- **What's the label where a derived quantity just has no further values,** as `x * x` has none below 0? It's neither a crossing nor a parameter's bound, so it's open, with the reason `stalled`.

## Rules that must always hold
1. A fixed parameter never moves, and my model is never asked about a value outside my bounds.
2. An end is only called a crossing if the score has dropped by the required amount there, with the other parameters refitted. A limit that the data doesn't give is never made up.
3. An end is only called a bound if a bound of mine stopped it.
4. Every interval is measured from the best fit that was found, and that's never worse than my start.
5. Every point on a curve is real: my model gives that score for those parameters.
6. No interval rules out a fit that one of the curves shows to be good enough.
7. A search always ends, and says so when it ended without an answer.

## Other rules
- The start is refitted before any walk. It's kept exactly as given unless that gains more than the tolerance. `restarts` counts only the better fits that walks found.
- A search that runs out of restarts, or whose first fit doesn't settle, fails with `no_maximum` and the best parameters so far. It never returns intervals from a fit that it knows isn't the best.
- A log-likelihood of plus infinity fails with `no_maximum`.
- A fixed parameter, or one whose bounds are equal, has an interval of one point with both ends labeled `bound`. A derived quantity gets the same if no parameter is free. If it just happens to depend on none of the free ones, its ends are `stalled`.
- If every value short of a bound fits and the bound itself doesn't, as with a rate that may be tiny but not zero, the end is that bound.
- A level score is followed only as far as `reach`, so an end may be open although there's a bound further out.
- A walk also ends as `out_of_reach` when the floats give out: when some parameter has grown or shrunk by a factor of 1e100, or has grown until its last digit matters to the score.
- If the good fits that were found lie in separate pieces, the interval spans them all, and its curve skips the gap.
- A curve holds only points at or above the cutoff, and they aren't evenly spaced.
- A parameter that moves and comes back still counts as compensating. A derived quantity lists every parameter that moved, including those in its formula.
- Names have to be different across parameters and derived quantities.
