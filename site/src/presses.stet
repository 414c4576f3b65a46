// A click or a key makes a move only if it was meant for what's on show. A busy page hears of a
// press late, so each is judged by when it was made, in milliseconds on the frames' clock.
import ./frames
import ./game { Move }
import ./session

const pause_ms = 500.0

// This is none while a game is being opened.
var counts_from_ms: F64? = none

pub fn make(move: Move, made_ms: F64) {
  if @counts_from_ms is some(from_ms) and made_ms >= from_ms { session.play(move) }
}

pub fn ignore_all() { @counts_from_ms = none }

pub fn count_from_now() { @counts_from_ms = frames.now_ms() }

// For a button that has come up where the player may still be pressing another.
pub fn count_after_pause() { @counts_from_ms = frames.now_ms() + pause_ms }
