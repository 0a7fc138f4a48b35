// Decides when a bus with empty places should stop waiting.

// How long an empty bus would wait. A half-full one waits half as long.
const longest_wait = 60m

// A family or a tour group counts as still coming through for this long after its latest arrival.
pub const quiet_after = 15m

pub data Outlook {
  places: Size,  // Seats and wheelchair places together.
  empty_places: Size,
  waited: Duration,        // Since its passengers were first counted.
  has_ready_family: Bool,  // A complete family in the hall would fit.
  has_straggler: Bool,     // An incomplete one would fit, and is expected.
} where 1 <= places <= 1_000 and empty_places <= places and waited >= 0s

pub type Advice = board_more | wait(at_most: Duration) | go(Reason)

pub table Reason | wording: Str {
  full           | "every place is taken"
  waited_enough  | "its passengers have waited long enough"
  nobody_coming  | "nobody who would fit is on the way"
}

pub fn advise(outlook: Outlook) -> Advice {
  // Passengers are never held for more than an hour, or for more than half an hour in a bus that's
  // at least half full.
  spec limit = if 2 * outlook.empty_places <= outlook.places { 30m } else { 1h }
  claim if outlook.waited >= limit { result is :go(_) }
  claim if result is :wait(at_most) { at_most > 0s and outlook.waited + at_most <= limit }

  // Nor are they held for nobody.
  spec is_anyone_coming = outlook.has_ready_family or outlook.has_straggler
  claim if outlook.empty_places == 0 or not is_anyone_coming { result is :go(_) }

  // A bus that's at least half empty gives those who are coming half an hour.
  claim if is_anyone_coming
      and 2 * outlook.empty_places >= outlook.places
      and outlook.waited < 30m {
    result is not :go(_)
  }

  patience = longest_wait * outlook.empty_places / outlook.places
  if outlook.empty_places == 0 { return :go(:full) }
  if outlook.waited >= patience { return :go(:waited_enough) }
  if outlook.has_ready_family { return :board_more }
  if outlook.has_straggler { :wait(patience - outlook.waited) } else { :go(:nobody_coming) }
}
