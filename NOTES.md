# Notes

## Open questions about the spec
- **Is a score that falls straight to minus infinity a true crossing?** Here it isn't. It can't be told from an overflow, which is just what a plain logistic model does on data that leaves its slope unbounded. So the end stays open, with the reason `no_score`. So does an end whose refit is pressed against such a wall, unless the best fit is against one too, or the wall is at zero. A jump to a finite score below the cutoff is a crossing.
- **What's the label where a derived quantity just has no further values,** as `x * x` has none below 0? It's neither a crossing nor a parameter's bound, so it's open, with the reason `stalled`.

## Rules that must always hold
1. A fixed parameter never moves, and my model is never asked about a value outside my bounds.
2. An end is only called a crossing if the score has dropped by the required amount there, with the other parameters refitted. A limit that the data doesn't give is never made up.
3. An end is only called a bound if a bound of mine stopped it.
4. Every interval is measured from the best fit that was found, and that's never worse than my start.
5. Every point on a curve is real: my model gives that score for those parameters.
6. No interval rules out a fit that one of the curves shows to be good enough.
7. A search always ends, and says so when it ended without an answer.
