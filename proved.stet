// A claim on `profile` itself would keep its guards from being proved for importers. So the claims
// about its report are on `survey_from_best`, and this shows that `profile` passes them on.
import ./likelihood { Derived, Options, Parameter, Report, profile }
import ./src/promises { is_sound }

// A search can only end if its model does, so that's claimed for a stand-in. Each `decreases` that
// this rests on is proved for any model.
pub fn profile_of_stand_in(
  parameters: [Parameter],
  derived: [Derived],
  options: Options,
  score: F64,
) -> Report {
  claim terminates
  claim if succeeds { is_sound(result, parameters, derived) }

  profile(parameters, p => score + (p.first() else 0.0), derived, options)
}
