# likelihood
Confidence intervals from profile likelihoods, for any model. You supply a log-likelihood and a fitted starting point. The package walks each parameter outward, refitting all the others, until the score has dropped by the required amount. So the intervals are as lopsided as the model is, and one that the data leaves unbounded is reported as open. It needs no derivatives, and parameters can be in any units.

Add it to a project with `stet add DIR stats/likelihood`, where DIR is this folder. That takes a few seconds.

```stet
import math
import stats/likelihood { Derived, Parameter }

fn variation(p: [F64]) -> F64 { p[1] / p[0] }

fn main() {
  data: List<F64> = [4.0, 7.0, 5.0, 8.0]
  parameters = [
    Parameter { name: "mean", start: 6.0 },
    Parameter { name: "spread", start: 1.6, lower: 0.0 },
  ]

  report = likelihood.profile(
    parameters,
    p => math.sum_of(data, x => -((x - p[0]) / p[1]).powi(2) / 2.0 - p[1].ln()),
    [Derived { name: "variation", formula: variation }],
  )

  Console.print(likelihood.summary(report))
  if report.interval("spread")?.upper.limit() is some(most) {
    Console.print("The spread is at most {most.to_fixed(2)}.")
  }
}
```
```
           estimate  end    limit   ended by  compensated by
mean       6         lower  3.992   crossing  spread up
                     upper  8.008   crossing  spread up
spread     1.581     lower  0.8998  crossing
                     upper  3.877   crossing
variation  0.2635    lower  0.1466  crossing  spread down, mean up
                     upper  0.7674  crossing  spread up, mean down

The spread is at most 3.88.
```
demo/main.stet has a model that its data can't pin down. Run it with `stet run demo/main.stet`.

## What goes in
`profile(parameters, log_likelihood, derived = [], options = Options {})`

- A `Parameter` has a `name` and a `start`, and may have a `lower` bound, an `upper` bound or `is_fixed: true`.
- The log-likelihood gets the values in that order. Higher is better. It may return NaN or minus infinity where the model makes no sense, but an end that runs into that is left open, so a bound is better where one will do. To get limits at a constraint between parameters, such as means that have to be in order, return a finite penalty such as -1e10 wherever it's broken. If it fails, `profile` fails in the same way, which is how to cancel a search.
- A `Derived` has a `name` and a `formula`, which is a named function. To give it more arguments, write `formula: predict(_, dose)`.

| Option | Default | Meaning |
|-|-|-|
| `threshold` | `:confidence(0.95)` | The level of each interval by itself, or a `:drop(d)` in log-likelihood |
| `tolerance` | 1e-4 | Scores this close count as equal. For a noisy model, such as one with an ODE solver, make it at least ten times the noise |
| `points_per_side` | 5 | About how finely a curve is traced. Each point uses one of `max_steps` |
| `least_strength` | 0.05 | The weakest compensation to report |
| `reach` | 1e6 | How far to follow a level score, as a multiple of the quantity's size |
| `max_steps`, `max_iterations`, `max_restarts` | 200, 500, 50 | The limits for one end, one fit and the whole search |
| `only` | `[]` | The names of the quantities that you want, most important first. Empty means all, in their usual order |
| `max_calls` | `none` | The most calls of the log-likelihood in the whole search, whatever they're for |

## What comes out
A `Report` has the best fit's `parameters` and `log_likelihood`, and the `intervals`: the parameters' first, and then the derived quantities'. If the search found a better fit than your start, `is_improved` is true, and every interval is measured from that fit. `calls` is how often your model was called, and `is_cut_short` is true if the search wanted more than `max_calls`. Its `peaks` are the lesser peaks that it passed over, which only `join` needs. If the fit keeps improving ever further out along a ridge, the estimate is a point on it past which there's next to nothing to gain. Its size then means nothing, and the end on that side is open.

An `Interval` has an `estimate`, a `lower` and an `upper` end, and the `curve` between them, whose points each hold a value, its score and all the refitted parameters. An end's `limit()` is none if it's open, `reached` is where its walk stopped, and `label` says why:

| Label | Meaning |
|-|-|
| `:crossing` | The score drops by the required amount here, or jumps past that to a finite score, as at a penalty |
| `:bound` | A parameter's bound came first, or the parameter is fixed. That goes for derived quantities too |
| `:open(:out_of_reach)` | The score leveled off, as far as `reach` or the model's rounding allows, or a derived quantity is infinite at a good fit. So the data seems to leave this side unbounded |
| `:open(:no_score)` | The walk ran into parameters with no finite score |
| `:open(:stalled)` | A derived quantity couldn't be pulled any further |
| `:open(:out_of_steps)`, `:open(:unsettled)` | The walk ran out of steps, or a refit ran out of iterations |
| `:open(:not_asked)` | `only` doesn't name this quantity |
| `:open(:out_of_calls)` | `max_calls` ran out before this end was finished, or a join found that it needs more calls |

A derived quantity may be infinite at the best fit, as a risk ratio is when one arm had no events. That infinity is then its estimate, the end on that side is `out_of_reach`, and the other end is found as usual.

An end's `compensations` name the other parameters that moved on the way, strongest first. Each has its largest `shift`, and a `strength`, which is that shift as a fraction of its own error bar. For a parameter with no crossing in the report, such as one that wasn't asked for, that's the smaller error bar that it would have with the others held still.

`profile` fails with a `Problem` if the input is invalid, if it finds no maximum, if the calls run out before it has a best fit, or if a derived quantity that you asked for is NaN at the best fit or finite at no good fit that it finds (src/problem.stet).

## Fewer intervals, or fewer calls
`only` and `max_calls` work alone or together. To finish a report that was cut short, run again from its best fit, naming what's left, and join the two:

```stet
import math
import stats/likelihood { Derived, Options, Parameter }

const readings: List<F64> = [4.0, 7.0, 5.0, 8.0]

fn model(p: [F64]) -> F64 {
  math.sum_of(readings, x => -((x - p[0]) / p[1]).powi(2) / 2.0 - p[1].ln())
}

fn variation(p: [F64]) -> F64 { p[1] / p[0] }

fn main() {
  parameters = [
    Parameter { name: "mean", start: 6.0 },
    Parameter { name: "spread", start: 1.6, lower: 0.0 },
  ]

  derived = [Derived { name: "variation", formula: variation }]
  var report = likelihood.profile(parameters, model, derived, Options { max_calls: 1500 })

  if report.is_cut_short {
    fitted = List.filled_by(parameters.size, i => {
      Parameter { ..parameters[i], start: report.parameters[i] }
    })

    left = report.intervals
      .filter(it => [it.lower.label, it.upper.label].has(:open(:out_of_calls)))
      .map(it => it.name)
    Console.print("Still to do: {left.join(", ")}")

    rest = likelihood.profile(fitted, model, derived, Options { only: left })
    report = likelihood.join(report, rest, parameters, derived)
  }

  Console.print(likelihood.summary(report).trim_end())
}
```
```
Still to do: variation
           estimate  end    limit   ended by  compensated by
mean       6         lower  3.992   crossing  spread up
                     upper  8.008   crossing  spread up
spread     1.581     lower  0.8998  crossing
                     upper  3.877   crossing
variation  0.2635    lower  0.1466  crossing  spread down, mean up
                     upper  0.7674  crossing  spread up, mean down
```

The report still lists every quantity in its usual place. One that you didn't name has its estimate, a curve of just the best fit, and both ends open as `not_asked`, and the summary leaves it out. A parameter that you didn't name is still refitted, and a fixed one keeps its one-point interval. A derived quantity also costs the walks of the parameters in its formula, since those show what its own can't, such as a denominator that may be zero.

Quantities are finished in your order, each with all of its checks, so a later one never takes calls that an earlier one needs. A report that's cut short keeps those that were finished, and leaves each other end open as `out_of_calls`. A finished limit becomes `out_of_calls` too, if a later good fit lies past it and no calls are left to move it. Its summary ends with a line such as "Stopped after 1500 calls." A budget that's enough changes nothing.

If the calls run out before there's a settled best fit, at first or after a better score has been seen, `profile` fails with `out_of_calls`. That holds the best parameters so far, which you can start from.

## Joining two reports
`join(earlier, later, parameters, derived = [])` makes one ordinary report of two runs, and that can be joined again. It never calls your model. It fails with `different_searches` if the reports' required drops differ, or if either one's quantities aren't those given, in that order. It can't tell whether the runs had the same model, bounds and fixed values, so that's up to you.

An end is finished unless it's `not_asked` or `out_of_calls`. Each quantity takes its interval, with its curve and compensations, from the report that finished more of its ends, and a tie goes to the later one. One with no finished end is `out_of_calls` if either report says so, and otherwise `not_asked`. The best fit and the tolerance are the later report's. `calls` and `restarts` are the sums, `is_improved` is true if it is in either, and `is_cut_short` is true if some end is still `out_of_calls`.

One run may undo what the other finished. Mending that would take calls, so those ends become `out_of_calls`, even if you set no budget:
- If one run's best fit is better by more than the tolerance, the joined report has that fit, and none of the other run's limits. Run again from it, naming what's left.
- A limit is withdrawn if either run found a good fit past it, or if the other run passed over a lesser peak that seems to fit beyond it. Naming that quantity alone would only find the same limit again. Name it together with the other run's quantities, or name nothing.

## Limits
The fits are local. A peak that any returned curve passes over counts for every interval, those of derived quantities included. A peak that no curve passes over may be missed, and an interval may then be too narrow. To pass over a peak, a curve's own refitted parameters have to lead across it, so that the score rises again on the way out by more than the tolerance (or 30 times the model's noise, if that's more). That's looked for at each of the curve's points and at 15 places between each pair, so a rise that fits between two of those isn't seen. A higher `points_per_side` looks more closely. A peak that's on none of the curves, and only appears while a quantity is held near its limit, may be missed too. That can happen beside a kink, such as a broken line has wherever its knot passes a reading.

A peak or a separate piece that only a skipped curve would find may be missed, whether `only` left that curve out or the calls ran out first. A limit may then be narrower than a full search's. That's likeliest with kinks and jumps, or a best fit that's far out on a ridge: naming one quantity at a time gave some narrower limit in about one random dose-response fit of 14, and one broken line or change point of 4. A formula's parameters are found by trying it on 128 scattered values of each, within your bounds and out to billions of standard errors. One that only matters in a narrow window may be missed, and its curve is then skipped.

A joined report has those limits too, since no run saw all of the curves. A join can only judge the other run's lesser peaks by their curvature. In 300 random change points, that caught 40 of the 49 limits that were too narrow where the other run had passed a peak. In 300 broken lines, it withdrew 3 limits that were right.

The search doesn't look past a crossing for good fits in a separate piece. A change point's good fits often lie in separate pieces, so in up to one random fit of 20, some interval was too narrow.

A derived quantity is pulled outward from its estimate, and from any other curve's end that's past its limit or that its formula bends toward. That finds the second branch of a formula such as `abs(a) + b`. A branch with no curve's end on it may be missed, and so may one across a jump in the formula: with one `if`, about one random fit of 12 had too narrow an interval. An infinite estimate has the sign that the formula gives it. `ln(1 - p1) / ln(1 - p0)` is minus infinity at a `p0` of 0, though it's positive beside that, so both of its ends are open. A formula that rounds its answer ends as `stalled` or `out_of_steps`.

Far out on a ridge, rounding inside a model can swamp its score. So it can where one parameter stops mattering, as a negative binomial's size does. The search measures that error, and takes it neither for a better fit nor for a limit. A start that's already lost in it is brought back along the ridge, so the report's score can be lower than that start's false one, by up to ten times its error. But if rounding has made the score a coarse staircase at your start, while no parameter's last digit matters, that can't be told from a model with thresholds, and is believed. From a start that's already far out where a parameter has stopped mattering, the refits may stay out there, and another parameter's interval may be a few percent too narrow.

Kinks, walls, jumps and noise are handled by a simplex search, which is slower, and less sure with many parameters or where two walls meet. Make a penalty a constant: if a constraint between parameters only subtracts a little from the score, a walk along it may run out of steps. A penalty doesn't limit a formula that has no values past it, such as the square root of a penalized variance, so use a bound there. Use one too at the far end of a ridge: if rounding swamps the score before the penalty is reached, that end is open.

A smooth model takes about 8,000 calls of the log-likelihood for 5 parameters, 220,000 for 20, 2.4 million for 50 and 17 million for 100. With a cheap model, the last took 36 seconds and 42 MB. A budget about triples that memory, since the finished work is kept as a copy. A trial at 30 sites took 300,000 calls in all, 20,000 for one parameter and 48,000 for one derived quantity.

A ridge that runs on for ever costs far more, since it's followed until rounding sets in. A decay with 4 parameters and a derived half-life took 390,000 calls, and a dose-response curve with 5 parameters took 760,000. Writing the decay's amplitude as a logarithm makes its ridge thin and curved. It gets the same ends, typically in 200,000 calls, and the worst of 2,000 random fits took 1 million, or 1.6 million with the rate as a logarithm too. With two such amplitudes and one rate it's typically 1 million, but one fit of 30 took over 6 million.

## What's proved and what's tested
The proofs are about how a report is put together. None shows that a limit is right, that an open end has no limit, or that a search succeeds. That's because none shows that a refit finds the maximum, and because they take your model's scores as they come, rounding error and all. REVIEWS.md has cases that go wrong in these ways.

Below, the cutoff is the best fit's score less the report's `required_drop`, and the tolerance is the report's. A good fit is one that's above the cutoff by more than the tolerance. That `required_drop` matches your confidence level is only tested.

Proved of every report from `profile`, whole or not (src/promises.stet and src/restarts.stet):
- No interval rules out a good fit that's on one of the report's curves. That covers derived quantities, and every parameter that can move. An open end rules out nothing. A good fit that's on none of those curves may be ruled out, even if it's your start, or was the best fit before a restart.
- Each curve passes through the best fit at its interval's estimate. An end that isn't a bound is at its curve's last point.
- If a parameter that can move ends in a `bound`, that's the finite bound that you gave it. That the score hadn't already dropped too far on the way there is only tested.
- The best fit's score is at least your start's. The one exception is a start whose rounding error was measured to be above the tolerance, and then the score is lower by at most ten times that error. The measuring is only tested.
- At each point of a curve but the best fit, your model gives that score for those parameters, and the score is between the cutoff and the best fit's, to within the tolerance. That your model gives the best fit's own score is only tested, and so are the estimates and each point's `value`.

The last two are for a model that has no side effects and always gives the same score for the same values.

Proved of every joined report (src/join.stet and src/joined.stet):
- No interval rules out a good fit that's on one of the joined report's curves, and each curve passes through the best fit at its interval's estimate. Checking the curves that the join leaves out is only tested. If one run's best fit is worse by more than the tolerance, its curves aren't checked at all.
- The best fit is the later report's, unless the earlier one's is better by more than the tolerance. Then it's that one.
- Each finished end has the label that it had in one of the two reports, and that report's best fit is as good as the joined one's, to within the tolerance. A limit is no narrower than it was there. So an end that neither run finished is open, as `not_asked` or `out_of_calls`.
- `calls` and `restarts` are the sums, `is_improved` is true if it is in either, and `is_cut_short` is true just when some end is `out_of_calls`.

It isn't proved that a join keeps any limit: that none is withdrawn or widened without cause is only tested. So are which report an interval comes from, which of the two reasons an unfinished end has, which reports are refused, and the check against lesser peaks. A limit is only as exact as its own run's tolerance, whatever the joined report's is. `join` isn't given your model, so it can't call it.

Proved of the labels that a walk gives (src/labels.stet):
- A `crossing` is a converged refit whose drop is within the tolerance of the required one, or else it's at a jump.
- At a jump, a converged refit that was aimed right beside the end has a finite score below the cutoff. So a fall to minus infinity or NaN is never a crossing. "Right beside" is the next float, or within a billionth of the quantity's scale or of the walk's length. Where a derived quantity can't be pulled over the jump, the low score is of a fit that wasn't refitted, and it's only tested that refits find nothing good past it. Rounding error can look like a jump, and telling the two apart is only tested.
- A derived quantity only ends in a `bound` where some free parameter is on a bound, or within a hundred-thousandth of its scale of one. That this bound is what stops it, the limit's value, and that a bound is never missed, are only tested.
- An `out_of_steps` walk has no steps left, and an `unsettled` one has a refit that didn't converge. No walk ends as `not_asked` or `out_of_calls`.
- A `no_score` walk met parameters with no score or no derived value at some point, though maybe not at its end.
- An `out_of_reach` walk went past `reach`, ran out of floats, or met too much noise at some point. Or it's of a derived quantity that stopped with a parameter on a bound, or at the edge of the noise. It isn't proved that the score had leveled off, so the data may still give a limit there.

Of `stalled`, it's only proved that the walk looked for a bound to explain the stop. The quantity may still have further values, and a limit. The label of a limit that's withdrawn after its walk is only tested.

Proved of the whole search:
- Before a quantity counts as finished, each stretch of each curve so far has been ticked off as searched for peaks. Each limit short of a parameter's own bound has been ticked off as tried against each peak that was found. The searching and the trying are only tested, and so is it that a cut-short report has limits only for what was finished.
- The counter (src/budget.stet) counts each call that it makes of your model, passes the score on as it is, and makes no call past `max_calls`. For a stand-in model, a report's `calls` is proved to be within the budget. That every call goes through the counter is only tested.
- It ends if your model and formulas do. Each loop's bound is proved for any model, and proved.stet puts them together for a stand-in. Nothing is proved of how long it takes, but tests limit the calls on smooth models and on ridges.
- No index is out of range and no integer overflows, apart from one count that would take 2^56 steps. Seven `panic` calls remain: the check below, five that only a bug in this package could reach, and one for joining reports whose counts add up past 2^63. That they aren't reached is only tested.
- The step that confines trial values to their ranges moves no fixed parameter and breaks no bound.

Checked on every call of your log-likelihood after the first, which is at your start: its values are within their bounds and the fixed ones are unchanged. During the walks, a score that beats the best fit by more than the tolerance either starts the search again or, if it's judged to be rounding error, is thrown away.

Only tested, besides the above: that the limits are right and unbounded ends are open; that a penalty's limit is found; that an infinite estimate gets its one limit, and is open on its own side; telling rounding error from a real gain or drop; which quantities `only` picks, and which parameters are in a formula; the order in which they're finished; that running out of calls makes up no limit and loses no better fit; the compensations; and the summary. The tests try every budget on some small models, compare with closed forms, with plain profiles of random models and with the same models written so that nothing cancels, and try erratic models on extreme values.

`stet prove` checks the proofs in this folder. `stet add` and your own release don't repeat them, so they count some guards as unproved that are proved here.
