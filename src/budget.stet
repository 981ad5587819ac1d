// Counts the calls of the log-likelihood. Every one of them goes through here.

pub type Budget { pub readonly calls: Int = 0 }

pub fn Budget.new() -> Budget { Budget {} }

pub fn Budget.spend_on<E>(
  edit self,
  values: [F64],
  log_likelihood: fn([F64]) -> F64 fails E,
) -> F64 {
  @calls += 1
  log_likelihood(values)
}
