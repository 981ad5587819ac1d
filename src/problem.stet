// Why there may be no report.
import ./options { Options }
import ./parameters { Parameter }

pub type Problem =
  // This parameter's start isn't a finite number within its bounds.
  | bad_start(Text)
  // This derived quantity is NaN at the best fit, or is finite at no good fit that was found.
  | bad_derived(Text)
  // Two quantities have this name, or `only` has it twice.
  | repeated_name(Text)
  // This name is in `only`, but no parameter or derived quantity has it.
  | unknown_name(Text)
  // This field of Options is out of range.
  | bad_option(Text)
  // The log-likelihood at the start is NaN or infinite.
  | no_score_at_start
  // The log-likelihood was infinite at these parameters, or it was still rising there when the
  // search ran out of iterations, restarts or numbers.
  | no_maximum(List<F64>)
  // The log-likelihood is so large that the required drop is lost in its rounding.
  | score_too_large(F64)
  // `max_calls` ran out before there was a settled best fit. These are the best parameters so far.
  | out_of_calls(List<F64>)
  // Two reports can't be joined, since their required drops differ, or one of them isn't of the
  // quantities that were given, in that order.
  | different_searches

pub Problem is Shown {
  fn text(self) -> Text {
    match self {
      :bad_start(name) => "the start of {name} isn't a finite number within its bounds"
      :bad_derived(name) => "{name} is NaN at the best fit, or finite at no good fit that was found"
      :repeated_name(name) => "the name {name} is used twice"
      :unknown_name(name) => "no parameter or derived quantity is named {name}"
      :bad_option(name) => "the option {name} is out of range"
      :no_score_at_start => "the log-likelihood at the start isn't finite"
      :no_maximum(values) => "found no maximum: the log-likelihood was still rising at {values}"
      :score_too_large(score) => "the required drop is lost in rounding a log-likelihood of {score}"
      :out_of_calls(values) => "max_calls ran out before the fit had settled, at {values}"
      :different_searches =>
        "the reports differ in their required drops, or aren't of the quantities given"
    }
  }
}

pub fn check_input(parameters: [Parameter], derived_names: [Text], options: Options) {
  if options.first_invalid() is some(name) { fail Problem.bad_option(name) }

  if parameters.first_where(parameter => not parameter.has_valid_start()) is some(parameter) {
    fail Problem.bad_start(parameter.name)
  }

  names = parameters.map(parameter => parameter.name) + derived_names
  var seen = Set<Text>()
  for name in names {
    if not seen.add(name) { fail Problem.repeated_name(name) }
  }

  _ = find_wanted(names, options.only)
}

// Returns the positions of the quantities that are asked for, most important first.
pub fn find_wanted(names: [Text], only: [Text]) -> List<Size> {
  claim if succeeds {
    every index in result { index < names.size }
  }

  var wanted = List<Size>()
  for name in if only.is_empty() { names } else { only } {
    index = names.find(name) else fail Problem.unknown_name(name)
    if wanted.has(index) { fail Problem.repeated_name(name) }
    wanted.push(index)
  }

  wanted
}
