// The game that's being played in this tab.
import locale
import ./game { Game, Move, Pace, Seed }

pub var current: Game? = none

// How long the knot that's up has been looked at.
pub var looked_ms = 0.0

// Everyone gets the same knots on the same date.
pub fn todays_seed() -> Seed {
  today = locale.local_date(Clock.now()) else return fresh_seed()
  today.year * 10_000 + today.month * 100 + today.day
}

pub fn fresh_seed() -> Seed { Random.below(10_000_000) }

pub fn start(seed: Seed, pace: Pace) { @current = Game(seed, pace) }

pub fn play(move: Move) {
  if @current?.phase == :ready { @looked_ms = 0.0 }
  if edit @current is some(game) { game.play(move) }
}

pub fn set_looked_ms(ms: F64) { @looked_ms = ms }
