// Each screen's address is a query, so that the page works in any folder of any static host.
import locale
import router
import ./draft
import ./game { GameId, Mode, Pace, Seed }
import ./shapes { Shape }
import ./weave { Weave }

pub type Screen = welcome | game(GameId) | loom(code: Text)

pub live screen = read_screen(
  router.query("game"),
  router.query("climb"),
  router.query("pace"),
  router.query("loom"),
)

fn read_screen(game: Text?, climb: Text?, pace: Text?, loom: Text?) -> Screen {
  if loom is some(code) { return :loom(code) }
  (number, mode) = if game is none { (climb, Mode.climb) } else { (game, Mode.game) }
  seed = Seed.of(number?.to_int() else -1) else return :welcome
  :game(GameId { seed, pace: Pace.from_name(pace else "") else :gaze, mode })
}

pub fn of_game(id: GameId) -> Href {
  match id.mode {
    :game => "?game={id.seed}&pace={id.pace.name}"
    :climb => "?climb={id.seed}&pace={id.pace.name}"
  }
}

pub fn of_loom(shape: Shape, weave: Weave) -> Href { "?loom={draft.code(shape, weave)}" }

// Everyone gets the same knots on the same date.
pub fn play_today(pace: Pace, mode: Mode) {
  today = locale.local_date(Clock.now()) else return play_fresh(pace, mode)
  seed = today.year * 10_000 + today.month * 100 + today.day
  router.push(of_game(GameId { seed, pace, mode }))
}

// These seeds are too small to be any date's.
pub fn play_fresh(pace: Pace, mode: Mode) {
  router.push(of_game(GameId { seed: Random.below(10_000_000), pace, mode }))
}
