// The game that's being played in this tab, and the diary that all tabs share.
import storage
import ./game { Game, GameId, Move }
import ./mending
import ./saving { Cleared, Climbs, Games }

live saved_games = storage.slot("ribbons-diary", Games {}, on.outside_change: follow_other_tabs())

live saved_climbs =
  storage.slot("ribbons-climbs", Climbs {}, on.outside_change: follow_other_tabs())

live saved_cleared = storage.slot("ribbons-cleared", Cleared {})

// Nothing that the player did is lost if just this can't be saved.
live spare_games = storage.slot("ribbons-spare", Games {}, shows_notice: false)

live mended = mending.mend(@saved_games.value, @spare_games.value, @saved_cleared.value)
pub live history = saving.join(@mended.games, @saved_climbs.value, @mended.cleared)

pub var current: Game? = none

// How long the knot that's up has been looked at.
pub var looked = 0s

pub var shows_help = false

// The help stops a timed look's clock, so none of the knot may be drawn meanwhile.
pub live is_paused =
  @shows_help and @current is some(game) and game.phase == :looking and game.id.pace != :study

pub fn open(id: GameId) {
  if @current is some(game) and game.id == id { return }
  @current = @history.resume(id)
}

pub fn play(move: Move) {
  game = @current else return
  if game.phase == :ready { @looked = 0s }
  read_again()
  var diary = copy @history
  @current = diary.play(game, move)
  if diary == @history { return }
  parts = saving.split(diary)
  @saved_cleared.set(parts.cleared)
  @saved_climbs.set(parts.climbs)
  @saved_games.set(parts.games)
}

pub fn end_look() { play(:cover) }

pub fn end_dye() { play(:judge) }

// This saves only what's been cleared, so it can't write over a game or a best.
pub fn clear_history() {
  read_again()
  var diary = copy @history
  diary.clear()
  @saved_cleared.set(saving.split(diary).cleared)
}

// This runs as the page loads too, since an older page may have saved marks that have no copy yet.
task follow_games {
  restart on @saved_games.value

  save_spare()
}

pub fn save_spare() {
  read_again()
  if @mended.games != @spare_games.value { @spare_games.set(@mended.games) }
}

// Another tab may have saved, without this one having heard yet.
fn read_again() {
  @saved_games.read_again()
  @saved_climbs.read_again()
  @saved_cleared.read_again()
  @spare_games.read_again()
}

fn follow_other_tabs() {
  var game = @current else return
  if @history.catch_up(edit game) { @current = game }
}

pub fn add_looked(time: Duration) { @looked += time }

pub fn set_shows_help(shows: Bool) { @shows_help = shows }
