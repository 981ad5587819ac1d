# Reviews

## 2027-01-09, of 511c233
I called the package from a project of my own, with 100 drawn data sets for each of 23 everyday models: regressions, survival, extremes, proportions, mixtures, variance components, growth and drug levels. A separate random search tried to push past every limit through good fits. For 50 of each but the drug levels, I compared the full search with README.md's way of finishing a report, with joining one quantity at a time, with 1 and 30 points a side, and with 1e7 taken off the score. I also tried timestamps as parameters, and joins across tolerances. Nothing panicked, and every point of a joined curve was real. Options have their defaults below, unless they're given.

### Bugs, worst first
**1. Asking for a derived quantity turns right intervals into false ones of no width.** The model is the textbook curve for a drug taken by mouth, `100 / v * ka / (ka - ke) * (exp(-ke * t) - exp(-ka * t))`. Each reading scores `-((y - curve) / s)² / 2 - ln(s)`. The times are 0.5, 1, 2, 4, 6, 8, 12 and 24, and the readings are 1.58, 3.93, 4.6, 5.83, 4.83, 3.23, 1.69 and 0.13. `ka`, `ke`, `v` and `s` start at 0.6, 0.2, 10 and 0.5, each with a lower bound of 0. The derived quantity is the area under the curve, `100 / (ke * v)`.
- Right: the best fit scores 5.332. `ka` and `ke` run from 0.1414 to 0.602, `v` from 2.778 to 11.71, and the area from 47.94 to 62.27. The package gives that if the curve is written with `expm1` so that nothing cancels. It gives the same for the parameters of the curve above, if there's no derived quantity.
- Got: after 12 restarts, a best fit that scores 14.70, where `ka` and `ke` differ by 6e-16. With 60 digits, that fit scores -23.7, so the gain is all rounding. `ka` has both of its crossings at its estimate of 0.29580280383362656, and `ke` is as narrow. `v` runs from 6.275 to 6.537, and the area from 51.72 to 53.88. Every end is called a crossing. That breaks rules 2 and 9.
- With the readings 2.68, 4.06, 5.73, 5.24, 4.43, 2.06, 1.02 and -0.04, it fails with `no_maximum`. There is one, which scores 6.522, and which it finds if the area isn't asked for.
- With 1.73, 4.38, 4.54, 5.89, 4.51, 2.65, 1.93 and -0.28, the area's lower end is `out_of_reach` at 46.92. It has a crossing at 42.33.
- Of 100 drawn data sets, each started from its best fit to three places, 6 had a crossing that was wrong by over 5%, 15 failed, and 12 more lost a limit. Clearance, `ke * v`, does about as badly. Some took over 10 million calls, where the `expm1` form takes about 60,000.

**2. A join withdraws right limits if the other run had a ratio whose divisor may be zero.** Two binomial arms have 8 events of 10 (p1) and 9 of 10 (p0). Both lie between 0 and 1, and start at 0.8 and 0.9. The derived quantity is the number needed to treat, `1 / (p1 - p0)`. One run names p1 and p0, and a later one, from its best fit, names the derived quantity.
- Right: the earlier run's crossings, at 0.5006 and 0.9636 for p1, and at 0.6284 and 0.994 for p0, in a report that isn't cut short. The ticket keeps finished intervals. The score is concave, so there's no lesser peak, and no good fit past those limits.
- Got: p1's upper end and both of p0's are `out_of_calls`, and the summary says "Stopped after 12602 calls." The later report's `peaks` has one at p1 = p0 = 0.85. Running again for what's left, and joining that, loses the same three limits.
- Of the 342 tables with 20 in each arm and unequal counts from 1 to 19, 120 come out cut short. So does `a / b` for independent normal estimates of 1 ± 1, and so did README.md's way of finishing a report with the LD50 of a weak logistic fit.

**3. A small probability is called unbounded, though the data limits it.** Ten parts have Weibull lives. Six fail, at 29.55, 31.79, 43, 44.91, 48.73 and 54.37, and four are still running at 60. The shape `k` and the scale `l` start at 1 and 100, each with a lower bound of 0. The derived quantity is the chance of lasting to 200, `exp(-(200 / l)^k)`, whose estimate is 1.057e-26.
- Right: an upper crossing at 0.0185, by a plain profile over `k`. That's the limit that a user would ask for.
- Got: `out_of_reach` at 3.5e-18, which README.md explains as a score that has leveled off, on a side that the data seems to leave unbounded. The score falls all the way to the crossing.
- Likewise with one parameter: for the score `2 ln(r) - 2 r`, `exp(-100 r)` is `out_of_reach` at 5.3e-36. Its limit is 6.0e-8, which is its value at `r`'s own lower crossing.

**4. Some plain derived limits aren't found, and the end is `stalled`.** Two binomial rates, `a` and `b`, each have 0 events of 20. Both lie between 0 and 1, and start at 0. The derived quantity is `a * b`, the chance that both of two parts fail.
- Right: an upper crossing at 0.002198, where both rates are 0.04688, since 40 ln(1 - 0.04688) is the required drop.
- Got: "open at 0 (stalled)", which is rule 11's label for a quantity that has no further values. `1 - (1 - a) * (1 - b)` does the same with 20 of 20 in each.
- In README.md's example, the share of readings below 19, Φ((19 - mean) / spread), is `stalled` at 0.9996. Its lower limit is 0.999384, since the share above 19 gets its crossing at 0.000616.

### Known gaps that could hurt, for the owner to decide
- **A good fit is ruled out once a better one is found, even if it's the user's own start.** For `higher_peak` in tests/conflicts.tests, the start of 0 and 0 scores only 1 below the best fit, yet `b` gets crossings at 1.304 and 1.696. A full search does that, and so does a join whose earlier report had that start as its best fit. NOTES.md allows it, but README.md says that a join withdraws a limit "if either run found a good fit past it".
- **A missed branch gives a false crossing, with no warning.** Three rates have 0, 0 and 1 events of 20. The gap between the largest and the smallest gets a lower crossing at 0.002922. But a gap of 0 fits well: with all three at 1/60, the score has dropped by only 1.116. README.md warns of such branches.
- **A joined report may state a tolerance that its limits don't meet.** In README.md's example, run spread from the best fit with a tolerance of 0.5, and then mean with the default. The joined tolerance is 1e-4, as the ticket says, but spread's upper crossing is 3.698 in place of 3.877, at a drop of 1.764.
- **A rough first run may be thrown away whole.** Run spread from README.md's own start with a tolerance of 0.01, and then mean from that fit with the default. The later fit is better by 0.0006, so both of spread's limits become `out_of_calls`.

## 2027-01-09, of 0b93ff8
The code is the same as in the review above, so I looked elsewhere, again from a project of my own. I drew 10 to 50 data sets for each of 42 small models, among them ones with a redundant parameter, empty cells, kinks and penalties. A random search tried to push past their limits. Then I changed one thing at a time: the drop, added noise, a fixed parameter and the budget, and for 20 of the models the units, the order, the start, huge bounds, the amount of data, `tolerance`, `reach` and `points_per_side`. I compared 1,000 small logistic fits with a plain profile, and tried whole-number parameters. Nothing panicked, and no budget made up a limit. I didn't try joins. Options have their defaults below, unless they're given.

### Bugs, worst first
**1. A logistic fit to separated data gets crossings where the score hasn't dropped at all.** Each patient has an age `x`, a group `g` and an outcome `y`, and scores `-log1p(exp((1 - 2 * y) * (a + b * x + c * g)))`. All three parameters start at 0. The rows (x, g, y) are (51, 0, 1), (49, 1, 1), (44, 0, 1), (61, 1, 1), (31, 0, 0), (23, 1, 0), (42, 0, 1), (32, 1, 0), (60, 0, 1) and (34, 1, 0).
- Right: `b` has a lower crossing at 0.1485, and `a` an upper one at -4.558, by a plain profile. The package gives those if the score is written so that `exp` can't overflow.
- Got: `b` has a lower crossing at 27.65, and `a`'s upper end is `out_of_reach` at -1163. But the best fit scores 0, and at (-38, 1, 0) the model as written scores -0.042. That breaks rule 2.
- With (68, 0, 1), (37, 1, 0), (46, 0, 0), (70, 1, 1), (53, 0, 1), (31, 1, 0), (47, 0, 1), (51, 1, 1), (21, 0, 0) and (44, 1, 1), `b` gets an upper crossing at 315.8, and `a` a lower one at -14520. Both are unbounded: 100 times the best fit still scores 0. Exposing that is what SPEC.md asks for.
- Of 1,000 such data sets, about 620 were separated. 13 had a false crossing, and 7 more lost a limit. With the score that can't overflow, no parameter's end was wrong.

**2. Underflow is taken for a better fit, and every interval is measured from it.** Three choices were made 11, 2 and 0 times. Their utilities `a`, `b` and `c` start at 0, with no bounds. A choice with the count `n` and the utility `u` scores `n * (u - ln(exp(a) + exp(b) + exp(c)))`. The derived quantity is `a - b`.
- Right: the best fit scores 11 ln(11/13) + 2 ln(2/13), which is -5.581. Only differences matter, so all three parameters are open at both ends. `a - b` is 1.705, and runs from 0.3899 to 3.571. The package gives that if the largest utility is taken out of the sum first.
- Got: after 6 restarts, a best fit that scores +3.074, which is a probability above 1. `a` has crossings at -744.2 and -744.03, and `b` at -746.1 and -745.1. `a - b` is 1.099, with crossings at 0.924 and 2.059. That breaks rules 2 and 9. The parameters come out the same with no derived quantity.
- Of 41 drawn data sets with an empty count, 31 got an impossible score. The 59 with none all failed with `no_maximum`, as in the first gap below.

**3. A parameter that's a whole number is said to run to its bound, though the data rules that out.** Eight counts of one population are 12, 25, 18, 22, 16, 28, 14 and 20. With `n = floor(N)`, each scores `ln_gamma(n + 1) - ln_gamma(n - y + 1) + y * ln(p) + (n - y) * ln(1 - p)`. `N` starts at 60, with a lower bound of 28. `p` starts at 0.3, and lies between 0 and 1.
- Right: `N` has a lower crossing at 45, since the score has dropped by 1.888 there and by 1.991 at 44. `p` has an upper crossing at 0.437. Without the `floor`, the package gives 44.67 and 0.4373.
- Got: `N`'s lower end is a `bound` at 28, where the score has dropped by 9.55, and its curve stops at 358.9. That breaks rule 3. `p`'s upper end is `out_of_reach` at 0.02036.
- The same happened in 8 of 100 data sets drawn with an `N` of 60 and a `p` of 0.3.

**4. A tighter tolerance can give false crossings, or lose a limit, on a smooth model.** Six studies have the effects `y` = 0.0642, 0.0433, 0.489, -0.527, 0.231 and -0.297, with the variances `v` = 0.01, 0.02, 0.05, 0.1, 0.2 and 0.04. Each scores `-(y - mu)² / (v + t2) / 2 - ln(v + t2) / 2`. `mu` starts at 0.3, and `t2` at 0.05, with a lower bound of 0. The tolerance is 1e-10, which is far above the rounding of a score near 4.
- Right: `mu` runs from -0.2561 to 0.2657, and `t2` has an upper crossing at 0.2834. The package gives that with the default, and with 1e-9.
- Got: `mu` has crossings at -0.1133 and 0.1734, which is 45% too narrow, and breaks rule 2. `t2`'s upper end is `out_of_reach` at 0.002097.
- A tolerance of 1e-8 can lose a limit too. Fit a gamma to 15.3, 9.02, 7.69, 7.25, 5.11, 10.4, 5.28 and 5.53, by `(k - 1) * ln(y) - y / th - k * ln(th) - ln_gamma(k)`, from a `k` of 2 and a `th` of 3, with lower bounds of 0. `k`'s lower end is `out_of_reach` at 2.484, where 1e-7 gives the crossing at 2.478.
- Each of those was one data set of 50.

**5. The difference between two rare risks loses a limit.** Two binomial arms have 0 events (p) and 3 events (q) in a million each. Both lie between 0 and 1, and start at 0 and 3e-6. The derived quantity is `p - q`.
- Right: an upper crossing at -1.587e-7, by a plain profile. With 100,000 in each arm, the package finds the matching -1.587e-6.
- Got: "open at -7.472e-7 (stalled)", where the score has dropped by only 1.332. The label is wrong as in bug 4 of the review above, but this formula is linear.

**6. In small units, a crossing is missed if the estimate is 0.** The score is `12 * ln(1 - q / 1e-9)`, and `q` starts at 0 and lies between 0 and 1e-9.
- Right: an upper crossing at 1.479e-10. README.md allows any units, and with 1e-8 in place of 1e-9 the package gives 1.479e-9.
- Got: a `bound` at 1e-9, where the score is minus infinity. That breaks rule 3. With 1e-10 in the score, and no upper bound, the end is `no_score` at 0.

### Known gaps that could hurt, for the owner to decide
- **A score of plus infinity fails the search, even if it's only an underflow far from the best fit.** NOTES.md says so, but it costs everyday models their report. In a Cox model with three patients in each group, all of group 0 die first. Each death scores `g * b - ln(n0 + n1 * exp(b))`, for its group and the numbers at risk, and `b` starts at 0. That should give an open lower end, and an upper crossing at -0.6645. It fails with `no_maximum`, "still rising at [-779.9]". So does bug 2's model with the counts 7, 3 and 1.
- **A missed peak narrows the position of a bump, with no warning.** Poisson counts at x = 0, 0.5, … 10 are 5, 2, 4, 3, 4, 4, 0, 5, 11, 3, 12, 16, 2, 5, 8, 0, 4, 4, 1, 3 and 1, and their mean is `b + A * exp(-((x - mu) / w)² / 2)`. `A` and `b` start at 10 and 3, with lower bounds of 0. `mu` starts at 5, between 0 and 10, and `w` at 1, between 0.3 and 5. `mu` gets crossings at 5.130 and 5.458. But (A, mu, w, b) = (7.718, 4.826, 0.913, 2.940) is a good fit, so the interval should be about twice as wide. README.md warns of such peaks. Two of 40 data sets had a limit that was too narrow.
