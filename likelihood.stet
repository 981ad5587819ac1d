// Confidence intervals from profile likelihoods, for any model that can score its parameters.

pub module

import ./src/options
import ./src/parameters

pub type Parameter = parameters.Parameter
pub type Threshold = options.Threshold
