// How much of a timed look has been used. It's kept outside the views, so that leaving the screen
// wins none of it back.
import ./game { Game }
import ./help

pub var used = 0s

pub fn reset() { @used = 0s }

pub fn add(time: Duration) { @used += time }

// The help stops a timed look's clock, so none of the knot may be drawn meanwhile.
pub fn is_paused(game: Game) -> Bool {
  help.is_open and game.phase == :looking and game.id.pace != :study
}
