// The game that's being played in this tab.
import ./game { Game, GameId, Move }
import ./look_clock
import ./store

pub var current: Game? = none

pub fn open(id: GameId) {
  if @current is some(game) and game.id == id { return }
  @current = store.diary.resume(id)
}

pub fn play(move: Move) {
  game = @current else return
  if game.phase == :ready { look_clock.reset() }
  @current = store.play(game, move)
}

// A timer makes these two moves. Each has its own function so that the claim in app.stet can allow
// just them, and send every other move through the check on early presses.
pub fn end_look() { play(:cover) }

pub fn end_dye() { play(:judge) }

// The store calls this when it finds that another tab has saved.
pub fn follow_other_tabs() {
  var game = @current else return
  if store.diary.catch_up(edit game) { @current = game }
}
