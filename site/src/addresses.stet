// Each screen's address is a query, so that the page works in any folder of any static host.
import locale
import router
import ./draft
import ./game { Pace, Seed }
import ./shapes { Shape }
import ./weave { Weave }

pub type Screen = welcome | game(Seed, Pace) | loom(code: Text)

pub live screen = read_screen(router.query("game"), router.query("pace"), router.query("loom"))

fn read_screen(game: Text?, pace: Text?, loom: Text?) -> Screen {
  if loom is some(code) { return :loom(code) }
  seed = Seed.of(game?.to_int() else -1) else return :welcome
  :game(seed, Pace.from_name(pace else "") else :gaze)
}

pub fn of_game(seed: Seed, pace: Pace) -> Href { "?game={seed}&pace={pace.name}" }

pub fn of_loom(shape: Shape, weave: Weave) -> Href { "?loom={draft.code(shape, weave)}" }

// Everyone gets the same knots on the same date.
pub fn play_today(pace: Pace) {
  today = locale.local_date(Clock.now()) else return play_fresh(pace)
  router.push(of_game(today.year * 10_000 + today.month * 100 + today.day, pace))
}

// These seeds are too small to be any date's.
pub fn play_fresh(pace: Pace) { router.push(of_game(Random.below(10_000_000), pace)) }
