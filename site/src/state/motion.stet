// What's only for show: the state that animations need, and that no rule depends on.

pub var seconds = 0.0

pub fn advance(elapsed: F64) {
  if Window.matches_media("(prefers-reduced-motion: reduce)") { return }
  @seconds += elapsed
}
