// The figures that the retry report and the stopping report both add up.
import ./episodes { Step }

// What some retries brought in and cost.
pub data Takings {
  retries: Int = 0,
  succeeded: Int = 0,
  recovered_cents: Int = 0,
  fees_cents: Int = 0,
}

// A retry succeeded if any of its payment is left after reversals.
pub fn Takings.of(retry: Step) -> Takings {
  Takings {
    retries: 1,
    succeeded: if retry.recovered_cents > 0 { 1 } else { 0 },
    recovered_cents: retry.recovered_cents,
    fees_cents: retry.fees_cents,
  }
}

pub fn Takings.add(edit self, other: Takings) {
  @retries += other.retries
  @succeeded += other.succeeded
  @recovered_cents += other.recovered_cents
  @fees_cents += other.fees_cents
}

// Any one of the four, so that a claim can be made once for all of them.
pub spec type Figure = retries | succeeded | recovered | fees

pub spec fn Takings.figure(self, figure: Figure) -> Int {
  match figure {
    :retries => @retries
    :succeeded => @succeeded
    :recovered => @recovered_cents
    :fees => @fees_cents
  }
}

// What one retry adds to a figure, as README.md defines it.
pub spec fn figure_of(retry: Step, figure: Figure) -> Int {
  match figure {
    :retries => 1
    :succeeded => if retry.recovered_cents > 0 { 1 } else { 0 }
    :recovered => retry.recovered_cents
    :fees => retry.fees_cents
  }
}
