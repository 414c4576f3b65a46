// Each screen's address is a query, so that the page works in any folder of any static host.
import locale
import router
import ./game { Pace, Seed }

pub type Screen = welcome | game(Seed, Pace)

pub live screen = read_screen(router.query("game"), router.query("pace"))

fn read_screen(game: Text?, pace: Text?) -> Screen {
  seed = Seed.of(game?.to_int() else -1) else return :welcome
  :game(seed, Pace.from_name(pace else "") else :gaze)
}

pub fn of_game(seed: Seed, pace: Pace) -> Href { "?game={seed}&pace={pace.name}" }

// Everyone gets the same knots on the same date.
pub fn play_today(pace: Pace) {
  today = locale.local_date(Clock.now()) else return play_fresh(pace)
  router.push(of_game(today.year * 10_000 + today.month * 100 + today.day, pace))
}

// These seeds are too small to be any date's.
pub fn play_fresh(pace: Pace) { router.push(of_game(Random.below(10_000_000), pace)) }
