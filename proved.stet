// `profile` can only end if the caller's model does, so that is claimed for a stand-in. Each
// `decreases` that this rests on is proved for any model.
import ./likelihood { Derived, Options, Parameter, Report, profile }

pub fn search_ends(
  parameters: [Parameter],
  derived: [Derived],
  options: Options,
  score: F64,
) -> Report {
  claim terminates

  profile(parameters, p => score + (p.first() else 0.0), derived, options)
}
