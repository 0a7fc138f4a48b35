// If the clock has been set back to before `start`, no time counts as having passed.
pub fn time_since(start: Moment, now: Moment) -> Duration {
  if now < start { 0s } else { now - start }
}
