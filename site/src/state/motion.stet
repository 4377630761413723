// What's only for show: the state that animations need, and that no rule depends on.

const stiffness = 9.0

pub var seconds = 0.0

// How many quarter turns ahead of its hour the disk is drawn. A spring pulls this back to nothing.
pub var lead = 0.0
var speed = 0.0

pub fn push_disk(quarters: F64) { @lead += quarters }

pub fn is_reduced() -> Bool { Window.matches_media("(prefers-reduced-motion: reduce)") }

pub fn advance(elapsed: F64) { @seconds += elapsed }

// This is the exact motion of a critically damped spring, so a long frame can't upset it.
pub fn settle_disk(elapsed: F64) {
  pull = @speed + stiffness * @lead
  decay = (-stiffness * elapsed).exp()
  @lead = (@lead + pull * elapsed) * decay
  @speed = (@speed - stiffness * pull * elapsed) * decay
  if is_reduced() or (@lead.abs() < 0.002 and @speed.abs() < 0.02) {
    @lead = 0.0
    @speed = 0.0
  }
}
