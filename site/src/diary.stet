// What's remembered of recent games. The knots aren't saved, since they follow from the seed.
import json { Json }
import ./game { Game, Move, Pace, Seed }
import ./puzzle { Answer }

const most_entries = 100

// `has_looked` is whether the look for the next guess has been started.
pub data Entry {
  seed: Seed,
  pace: Pace,
  guesses: List<Answer>,
  has_looked: Bool,
  final_score: Int?,
}

// The game that was played most recently comes first.
pub data Diary { entries: List<Entry> = [] }

pub Entry is Json
pub Diary is Json

fn Entry.is_of(self, game: Game) -> Bool { @seed == game.seed and @pace == game.pace }

pub fn Diary.record(edit self, game: Game) {
  // Another tab may have got further with the same game.
  if @entries.any(entry => entry.is_of(game) and entry.guesses.size > game.guesses.size) { return }

  @entries.retain(entry => not entry.is_of(game))
  @entries.insert(0, Entry {
    seed: game.seed,
    pace: game.pace,
    guesses: game.guesses,
    has_looked: game.phase is :looking | :covered,
    final_score: game.final_score(),
  })

  @entries.truncate(most_entries)
}

// The game as it was left, or a new one. A timed look that was started counts as used up.
pub fn Diary.resume(self, seed: Seed, pace: Pace) -> Game {
  var game = Game(seed, pace)
  entry = @entries.first_where(each => each.is_of(game)) else return game
  for guess in entry.guesses {
    for move in [Move.look, Move.guess(guess), Move.judge, Move.next] { game.play(move) }
  }

  if entry.has_looked { game.play(:look) }
  if game.look_seconds() is not none { game.play(:cover) }
  game
}

pub fn Diary.unfinished(self) -> Entry? {
  latest = try @entries.first()
  if latest.final_score is none { latest } else { none }
}

pub fn Diary.scores(self, pace: Pace) -> List<Int> {
  @entries.filter(entry => entry.pace == pace).filter_map(entry => entry.final_score)
}
