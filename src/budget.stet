// Counts and limits the calls of the log-likelihood. Every one of them goes through here.
import ./report { Point }

// Ends whatever work wanted another call. It never leaves this package, so a search inside the
// caller's model can't be mistaken for this one.
pub data OutOfCalls {
  // The fits that this work had found, which may still contradict a limit that was finished.
  fits: List<Point> = [],
}

pub fn OutOfCalls.having(self, fits: [Point]) -> OutOfCalls { OutOfCalls { fits: @fits + fits } }

pub type Budget { pub readonly calls: Int, pub readonly max_calls: Int }
  // Rule 14.
  claim @calls == 0 or 0 < @calls <= @max_calls

pub fn Budget.new(max_calls: Int?) -> Budget {
  Budget { calls: 0, max_calls: max_calls else Int.max_value() }
}

pub fn Budget.spend_on<E>(
  edit self,
  values: [F64],
  log_likelihood: fn([F64]) -> F64 fails E,
) -> F64 {
  if @calls >= @max_calls { fail OutOfCalls {} }
  @calls += 1
  log_likelihood(values)
}
