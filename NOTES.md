# Notes

## Open questions about the spec
- **What should a join do when one run undoes a limit of the other's?** The ticket takes each finished interval as it is, but rules 4, 6 and 8 outrank that. Here the end is left open as `out_of_calls`, since it would take calls to move it. So the joined report is cut short, even if neither run had a budget.
- **Which best fit does a join have if the earlier report's is the better one?** The ticket says the later report's, but rule 4 outranks that. Here it's the earlier one's, if that's better by more than the tolerance.

## Rules that must always hold
1. A fixed parameter never moves, and my model is never asked about a value outside my bounds.
2. An end is only called a crossing if the score has dropped by the required amount there, with the other parameters refitted. A limit that the data doesn't give is never made up, wherever the best fit lies.
3. An end is only called a bound if a bound of mine stopped it. A derived quantity that one of my bounds stops is labeled a bound.
4. Every interval is measured from the best fit that was found, and that's never worse than my start.
5. Every point on a curve is real: my model gives that score for those parameters.
6. No interval rules out a fit that one of the curves shows to be good enough.
7. A search always ends, and says so when it ended without an answer.
8. An end is only a crossing if no peak that the report's own curves pass over still fits well beyond it.
9. A gain or a drop that's only the model's rounding error is neither a better fit nor a limit.
10. A score that falls straight to minus infinity or NaN leaves the end open, with the reason `no_score`.
11. A derived quantity that simply has no further values, as `x * x` has none below 0, leaves the end open, with the reason `stalled`.
12. A penalty that stops a quantity ends its interval as a crossing, whether it's a parameter or derived.
13. A derived quantity that's infinite at the best fit never costs me the limits that the data does give.
14. My model is never called more often than my budget allows.
15. Stopping early never makes up a limit. An end that wasn't finished is open, and says why. All of these rules hold for a report that's cut short.
16. Joining two reports never calls my model. An end that neither run finished is open, and says why. A joined report is an ordinary one, so these rules hold for it too.

## Other rules
- The start is refitted before any walk. It's kept exactly as given unless that gains more than the tolerance. `restarts` counts only the better fits that were moved to after that.
- A better fit that the first fit's probes touch starts the search again, with or without `only`. A score that was just given up as rounding error, for a quiet point, isn't one.
- "Never worse than my start" is about true scores. A start whose rounding error is above the tolerance is given up for a quiet point, whose computed score may be lower. No other start is ever given up for a lower score, even if the summit above it is noisy.
- A search that runs out of restarts, or whose fit doesn't settle even after walking ahead along each parameter, fails with `no_maximum` and the best parameters so far. It never returns intervals from a fit that it knows isn't the best.
- An end whose refit is pressed against parameters with no score is open, unless the best fit is against such a wall too, or the wall is at zero. A wall at zero doesn't count for the best fit either.
- A penalty is any jump to a finite score below the cutoff. A derived quantity whose formula jumps at the same place is left open. So is one that has no values past the penalty anyway, such as the square root of a penalized variance.
- A log-likelihood of plus infinity fails with `no_maximum`.
- A fixed parameter, or one whose bounds are equal, has an interval of one point with both ends labeled `bound`, whether or not it's named or the report is cut short, and it stays in the summary. A derived quantity that's asked for gets the same if no parameter is free, and fails with `bad_derived` if it's then infinite. If it just happens to depend on none of the free ones, its ends are `stalled`.
- If every value short of a bound fits and the bound itself doesn't, as with a rate that may be tiny but not zero, the end is that bound. So it is if rounding stops a walk that's closing in on that bound. A derived quantity's end is then its value at the bound, or open if that's infinite.
- A level score is followed only as far as `reach`, so an end may be open although there's a bound further out.
- A walk also ends as `out_of_reach` when the floats give out: when some parameter has grown or shrunk by a factor of 1e100, or when the model's rounding error has grown past a tenth of the tolerance, and past 30 times what it is at the best fit.
- Where one parameter stops mattering and rounding error then grows, nothing past the start of that error is believed. That end is `out_of_reach`, even if there's a bound further out.
- A distant score that beats the best fit by more than 1, and that no parameter changes at all, is taken for rounding error, unless the score is just as flat at the best fit.
- The summary shows four digits, or enough more to give each limit's distance from a finite estimate to two.
- A limit that a good fit is past is withdrawn if its walk can't get there. The end is then `out_of_steps` if the walk has none left, and `out_of_reach` if a derived quantity is infinite at that fit.
- A jump in a derived quantity's formula never makes its end a bound.
- If the good fits that were found lie in separate pieces, the interval spans them all, and its curve skips the gap.
- An infinite estimate is on its curve, and is where the end on that side has `reached`.
- A curve holds only points at or above the cutoff, and they aren't evenly spaced.
- A parameter that moves and comes back still counts as compensating. A derived quantity lists every parameter that moved, including those in its formula.
- Names have to be different across parameters and derived quantities.
- A quantity is finished as a whole, once both of its ends have had their checks against every curve so far. Until then its curve is just the best fit. That goes for a parameter that was already walked for an earlier quantity's formula too.
- A finished end becomes `out_of_calls` if the search would move it for a later good fit, and has no calls left. That's a fit that a later walk or check has arrived at, even if its curve isn't returned. The trials within a refit don't count, just as they don't in a full search, and nor does a fit that only places the same jump more finely.
- In a cut-short report, a derived quantity that has no finite value yet is unfinished, since a later curve may give it one.
- The parameters that `out_of_calls` holds have the highest score so far, leaving out any that was found to be rounding error. The calls may have run out before that could be checked.
- `unknown_name` and `repeated_name` hold the first name in `only` that's at fault.
- In a join, the later report's tolerance says whether the best fits are equally good. If they aren't, nothing counts from the report with the worse one, and what it had finished becomes `out_of_calls`.
- If they're equally good but not the same, the earlier report's intervals keep their limits. They take their estimates from the later fit, which is added to their curves.
- Before a join counts finished ends, it withdraws each limit that a good fit is past, whether that's on a curve or is a lesser peak of either report. If that fit only places the same jump or bound more finely, the limit moves to it instead.
- It also withdraws a crossing if a lesser peak that only the other run passed over seems to fit beyond it, going by that peak's curvature. That doesn't apply to a crossing at a jump.
- Reports whose names match, but that divide them differently into parameters and derived quantities, are `different_searches`.
