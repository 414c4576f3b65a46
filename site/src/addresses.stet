// Each screen's address is a query, so that the page works in any folder of any static host.
import locale
import router
import ./draft
import ./game { Mode, Pace, Seed }
import ./shapes { Shape }
import ./weave { Weave }

pub type Screen = welcome | game(Seed, Pace, Mode) | loom(code: Text)

pub live screen = read_screen(
  router.query("game"),
  router.query("climb"),
  router.query("pace"),
  router.query("loom"),
)

fn read_screen(game: Text?, climb: Text?, pace: Text?, loom: Text?) -> Screen {
  if loom is some(code) { return :loom(code) }
  (number, mode) = if game is none { (climb, Mode.climb) } else { (game, Mode.game) }
  seed = Seed.of(number?.to_int() else -1) else return :welcome
  :game(seed, Pace.from_name(pace else "") else :gaze, mode)
}

pub fn of_game(seed: Seed, pace: Pace, mode: Mode) -> Href {
  match mode {
    :game => "?game={seed}&pace={pace.name}"
    :climb => "?climb={seed}&pace={pace.name}"
  }
}

pub fn of_loom(shape: Shape, weave: Weave) -> Href { "?loom={draft.code(shape, weave)}" }

// Everyone gets the same knots on the same date.
pub fn play_today(pace: Pace, mode: Mode) {
  today = locale.local_date(Clock.now()) else return play_fresh(pace, mode)
  router.push(of_game(today.year * 10_000 + today.month * 100 + today.day, pace, mode))
}

// These seeds are too small to be any date's.
pub fn play_fresh(pace: Pace, mode: Mode) {
  router.push(of_game(Random.below(10_000_000), pace, mode))
}
