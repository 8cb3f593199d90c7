// How long a coordinator that keeps time waits for each thing.

// A reading of the user's clock, in milliseconds. The clock may start anywhere.
pub type Time = Int

// A length of time, in milliseconds.
pub type Span = Int where it >= 1

// When a span ends. That may be later than any time that can be reported, as it is if a setting is
// `Int.max_value()`.
pub type Deadline = i128

// A span is over at this time, and at every later one.
pub fn end_of(start: Time, span: Span) -> Deadline { i128(start) + span }

pub type Timing {
  // How long a report that a member is healthy lasts.
  pub readonly silence: Span,
  // How long a learner has to be healthy and caught up before it gets a vote.
  pub readonly steady_time: Span,
  // How long a learner may be due a vote before it's called overdue.
  pub readonly patience: Span,
  // How long a successor has to take over.
  pub readonly handoff_limit: Span,
  // How long no handoff starts after the first one that fails.
  pub readonly rest: Span,
}
  claim @patience > @steady_time

pub Timing is Equal

pub type Setting = silence | steady_time | patience | handoff_limit | rest

// Why some settings were refused.
pub type InvalidTiming = below_one(Setting) | patience_too_short

pub InvalidTiming is Shown {
  fn text(self) -> Text {
    match self {
      :below_one(setting) => "{setting.name} has to be at least 1 ms"
      :patience_too_short => "patience has to be longer than steady_time"
    }
  }
}

// The rest doubles with each failure after the first, up to eight times the setting.
pub spec fn Timing.rest_after(self, failures: Int) -> Int {
  claim result >= @rest
  claim if failures == 2 { result == 2 * @rest }
  claim if failures == 3 { result == 4 * @rest }
  claim if failures >= 4 { result == 8 * @rest }

  if failures <= 1 { @rest } else { min(2 * @rest_after(failures - 1), 8 * @rest) }
}

// Each setting is in milliseconds.
pub fn Timing.new(
  silence: Int = 2_000,
  steady_time: Int = 10_000,
  patience: Int = 600_000,
  handoff_limit: Int = 1_000,
  rest: Int = 5_000,
) -> Timing fails InvalidTiming {
  claim succeeds
    == (silence >= 1 and 1 <= steady_time < patience and handoff_limit >= 1 and rest >= 1)

  claim if succeeds {
    result.silence == silence
      and result.steady_time == steady_time
      and result.patience == patience
      and result.handoff_limit == handoff_limit
      and result.rest == rest
  }

  if silence < 1 { fail :below_one(:silence) }
  if steady_time < 1 { fail :below_one(:steady_time) }
  if patience < 1 { fail :below_one(:patience) }
  if handoff_limit < 1 { fail :below_one(:handoff_limit) }
  if rest < 1 { fail :below_one(:rest) }
  if patience <= steady_time { fail :patience_too_short }
  Timing { silence, steady_time, patience, handoff_limit, rest }
}
