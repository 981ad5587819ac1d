// Counts and limits the calls of the log-likelihood. Every one of them goes through here.
import ./report { Point }

// Ends whatever work wanted another call. It never leaves this package, so a search inside the
// caller's model can't be mistaken for this one.
pub data OutOfCalls {
  // The fits that this work had found, which may still contradict a limit that was finished.
  fits: List<Point> = [],
}

pub fn OutOfCalls.having(self, fits: [Point]) -> OutOfCalls { OutOfCalls { fits: @fits + fits } }

pub type Budget { pub readonly calls: Int, pub readonly max_calls: Int }
  // Rule 14.
  claim @calls == 0 or 0 < @calls <= @max_calls

pub fn Budget.new(max_calls: Int?) -> Budget {
  Budget { calls: 0, max_calls: max_calls else Int.max_value() }
}

pub fn Budget.spend_on<E>(
  edit self,
  values: [F64],
  log_likelihood: fn([F64]) -> F64 fails E,
) -> F64 {
  // Each call is counted, even if it fails, and its score is passed on as it is.
  claim @max_calls == old @max_calls
  claim call_model.calls.size == @calls - old @calls
  claim if succeeds { last call_model returned found and identical(found, result) }

  if @calls >= @max_calls { fail OutOfCalls {} }
  @calls += 1
  call_model(values, log_likelihood)
}

// A claim can count the calls of this, but not those of a parameter.
fn call_model<E>(values: [F64], log_likelihood: fn([F64]) -> F64 fails E) -> F64 {
  log_likelihood(values)
}
