# Reviews

## 2027-01-09, of 511c233
I called the package from a project of my own, with 100 drawn data sets for each of 23 everyday models: regressions, survival, extremes, proportions, mixtures, variance components, growth and drug levels. A separate random search tried to push past every limit through good fits. For 50 of each but the drug levels, I compared the full search with README.md's way of finishing a report, with joining one quantity at a time, with 1 and 30 points a side, and with 1e7 taken off the score. I also tried timestamps as parameters, and joins across tolerances. Nothing panicked, and every point of a joined curve was real. Options have their defaults below, unless they're given.

### Bugs, worst first
**1. Asking for a derived quantity turns right intervals into false ones of no width.** The model is the textbook curve for a drug taken by mouth, `100 / v * ka / (ka - ke) * (exp(-ke * t) - exp(-ka * t))`. Each reading scores `-((y - curve) / s)² / 2 - ln(s)`. The times are 0.5, 1, 2, 4, 6, 8, 12 and 24, and the readings are 1.58, 3.93, 4.6, 5.83, 4.83, 3.23, 1.69 and 0.13. `ka`, `ke`, `v` and `s` start at 0.6, 0.2, 10 and 0.5, each with a lower bound of 0. The derived quantity is the area under the curve, `100 / (ke * v)`.
- Right: the best fit scores 5.332. `ka` and `ke` run from 0.1414 to 0.602, `v` from 2.778 to 11.71, and the area from 47.94 to 62.27. The package gives that if the curve is written with `expm1` so that nothing cancels. It gives the same for the parameters of the curve above, if there's no derived quantity.
- Got: after 12 restarts, a best fit that scores 14.70, where `ka` and `ke` differ by 6e-16. With 60 digits, that fit scores -23.7, so the gain is all rounding. `ka` has both of its crossings at its estimate of 0.29580280383362656, and `ke` is as narrow. `v` runs from 6.275 to 6.537, and the area from 51.72 to 53.88. Every end is called a crossing. That breaks rules 2 and 9.
- With the readings 2.68, 4.06, 5.73, 5.24, 4.43, 2.06, 1.02 and -0.04, it fails with `no_maximum`. There is one, which scores 6.522, and which it finds if the area isn't asked for.
- With 1.73, 4.38, 4.54, 5.89, 4.51, 2.65, 1.93 and -0.28, the area's lower end is `out_of_reach` at 46.92. It has a crossing at 42.33.
- Of 100 drawn data sets, each started from its best fit to three places, 6 had a crossing that was wrong by over 5%, 15 failed, and 12 more lost a limit. Clearance, `ke * v`, does about as badly. Some took over 10 million calls, where the `expm1` form takes about 60,000.

**2. A join withdraws right limits if the other run had a ratio whose divisor may be zero.** Two binomial arms have 8 events of 10 (p1) and 9 of 10 (p0). Both lie between 0 and 1, and start at 0.8 and 0.9. The derived quantity is the number needed to treat, `1 / (p1 - p0)`. One run names p1 and p0, and a later one, from its best fit, names the derived quantity.
- Right: the earlier run's crossings, at 0.5006 and 0.9636 for p1, and at 0.6284 and 0.994 for p0, in a report that isn't cut short. The ticket keeps finished intervals. The score is concave, so there's no lesser peak, and no good fit past those limits.
- Got: p1's upper end and both of p0's are `out_of_calls`, and the summary says "Stopped after 12602 calls." The later report's `peaks` has one at p1 = p0 = 0.85. Running again for what's left, and joining that, loses the same three limits.
- Of the 342 tables with 20 in each arm and unequal counts from 1 to 19, 120 come out cut short. So does `a / b` for independent normal estimates of 1 ± 1, and so did README.md's way of finishing a report with the LD50 of a weak logistic fit.

**3. A small probability is called unbounded, though the data limits it.** Ten parts have Weibull lives. Six fail, at 29.55, 31.79, 43, 44.91, 48.73 and 54.37, and four are still running at 60. The shape `k` and the scale `l` start at 1 and 100, each with a lower bound of 0. The derived quantity is the chance of lasting to 200, `exp(-(200 / l)^k)`, whose estimate is 1.057e-26.
- Right: an upper crossing at 0.0185, by a plain profile over `k`. That's the limit that a user would ask for.
- Got: `out_of_reach` at 3.5e-18, which README.md explains as a score that has leveled off, on a side that the data seems to leave unbounded. The score falls all the way to the crossing.
- Likewise with one parameter: for the score `2 ln(r) - 2 r`, `exp(-100 r)` is `out_of_reach` at 5.3e-36. Its limit is 6.0e-8, which is its value at `r`'s own lower crossing.

**4. Some plain derived limits aren't found, and the end is `stalled`.** Two binomial rates, `a` and `b`, each have 0 events of 20. Both lie between 0 and 1, and start at 0. The derived quantity is `a * b`, the chance that both of two parts fail.
- Right: an upper crossing at 0.002198, where both rates are 0.04688, since 40 ln(1 - 0.04688) is the required drop.
- Got: "open at 0 (stalled)", which is rule 11's label for a quantity that has no further values. `1 - (1 - a) * (1 - b)` does the same with 20 of 20 in each.
- In README.md's example, the share of readings below 19, Φ((19 - mean) / spread), is `stalled` at 0.9996. Its lower limit is 0.999384, since the share above 19 gets its crossing at 0.000616.

### Known gaps that could hurt, for the owner to decide
- **A good fit is ruled out once a better one is found, even if it's the user's own start.** For `higher_peak` in tests/conflicts.tests, the start of 0 and 0 scores only 1 below the best fit, yet `b` gets crossings at 1.304 and 1.696. A full search does that, and so does a join whose earlier report had that start as its best fit. NOTES.md allows it, but README.md says that a join withdraws a limit "if either run found a good fit past it".
- **A missed branch gives a false crossing, with no warning.** Three rates have 0, 0 and 1 events of 20. The gap between the largest and the smallest gets a lower crossing at 0.002922. But a gap of 0 fits well: with all three at 1/60, the score has dropped by only 1.116. README.md warns of such branches.
- **A joined report may state a tolerance that its limits don't meet.** In README.md's example, run spread from the best fit with a tolerance of 0.5, and then mean with the default. The joined tolerance is 1e-4, as the ticket says, but spread's upper crossing is 3.698 in place of 3.877, at a drop of 1.764.
- **A rough first run may be thrown away whole.** Run spread from README.md's own start with a tolerance of 0.01, and then mean from that fit with the default. The later fit is better by 0.0006, so both of spread's limits become `out_of_calls`.
