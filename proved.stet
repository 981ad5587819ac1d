// What's proved of the package as a whole. In likelihood.stet, or in any other `pub module`, the
// `must` line would have each importer prove it all again, in `stet add` or in a release. For the
// same reason, a function that has a `proved require` is `internal` and not `pub`.
// test/install.sh checks that an importer doesn't.

must only panic explicitly

import ./likelihood { Derived, Options, Parameter, Problem, Report, profile }
import ./src/promises { is_sound }

// A search can only end if its model does, so that's claimed for a stand-in. Each `decreases` that
// this rests on is proved for any model.
pub fn profile_of_stand_in(
  parameters: [Parameter],
  derived: [Derived],
  options: Options,
  score: F64,
) -> Report fails Problem {
  claim terminates

  // The claims about a report are on `survey_from_best`, and this shows that `profile` passes it
  // on.
  claim if succeeds { is_sound(result, parameters, derived) }
  claim if succeeds and options.max_calls is some(most) { result.calls <= max(most, 0) }

  profile(parameters, p => score + (p.first() else 0.0), derived, options)
}
