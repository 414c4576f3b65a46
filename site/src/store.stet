// The diary that all tabs share, as the browser keeps it. Nothing else reads or writes storage.
import storage
import ./game { Game, Move }
import ./mending
import ./saving { Cleared, Climbs, Games }
import ./session

live saved_games =
  storage.slot("ribbons-diary", Games {}, on.outside_change: session.follow_other_tabs())

live saved_climbs =
  storage.slot("ribbons-climbs", Climbs {}, on.outside_change: session.follow_other_tabs())

live saved_cleared = storage.slot("ribbons-cleared", Cleared {})

// Nothing that the player did is lost if just this can't be saved.
live spare_games = storage.slot("ribbons-spare", Games {}, shows_notice: false)

live mended = mending.mend(@saved_games.value, @spare_games.value, @saved_cleared.value)
pub live diary = saving.join(@mended.games, @saved_climbs.value, @mended.cleared)

// Makes the move by the latest diary, and saves that. Returns the game as the move leaves it.
pub fn play(shown: Game, move: Move) -> Game {
  read_again()
  var changed = copy @diary
  game = changed.play(shown, move)
  if changed == @diary { return game }
  parts = saving.split(changed)
  @saved_cleared.set(parts.cleared)
  @saved_climbs.set(parts.climbs)
  @saved_games.set(parts.games)
  game
}

// This saves only what's been cleared, so it can't write over a game or a best.
pub fn clear_history() {
  read_again()
  var changed = copy @diary
  changed.clear()
  @saved_cleared.set(saving.split(changed).cleared)
}

// This runs as the page loads too, since an earlier page may have saved marks with no copy yet.
task follow_games {
  restart on @saved_games.value

  save_spare()
}

pub fn save_spare() {
  read_again()
  if @mended.games != @spare_games.value { @spare_games.set(@mended.games) }
}

// Another tab may have saved, without this one having heard yet.
fn read_again() {
  @saved_games.read_again()
  @saved_climbs.read_again()
  @saved_cleared.read_again()
  @spare_games.read_again()
}
