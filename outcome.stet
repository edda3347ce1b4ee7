// An answer that a caller can't use without seeing whether it converged.

// An unconverged answer is the best estimate that was reached, and may be far off.
pub type Outcome<T: Owned> = converged(T) | unconverged(T)

pub data Unconverged {}

Unconverged is Shown {
  fn text(self) -> Text { "the network's values didn't converge" }
}

internal fn Outcome.of(take answer: T, is_converged: Bool) -> Outcome<T> {
  if is_converged { :converged(answer) } else { :unconverged(answer) }
}

// Returns the answer if it converged.
pub fn Outcome.or_fail(take self) -> T fails Unconverged {
  claim if old self is :converged(answer) { succeeds and identical(result, answer) } else { fails }

  :converged(answer) = take self else fail Unconverged {}
  answer
}

// Returns the answer, even if it didn't converge.
pub fn Outcome.best_effort(take self) -> T {
  claim old self is :converged(answer) | :unconverged(answer) and identical(result, answer)

  match take self {
    :converged(answer) | :unconverged(answer) => answer
  }
}
