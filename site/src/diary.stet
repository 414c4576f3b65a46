// What's remembered of recent games. The knots aren't saved, since they follow from the seed.
import json { Json }
import ./game { Game, Move, Pace, Seed }
import ./puzzle { Answer }

const most_entries = 100

// `has_looked` is whether the look for the next guess has been started.
pub data Entry {
  seed: Seed,
  pace: Pace,
  guesses: List<Answer>,
  has_looked: Bool,
  final_score: Int?,
}

// The game that was played most recently comes first.
pub data Diary { entries: List<Entry> = [] }

pub Entry is Json
pub Diary is Json

fn Entry.is_of(self, game: Game) -> Bool { @seed == game.seed and @pace == game.pace }

fn Diary.entry_of(self, game: Game) -> Entry? { @entries.first_where(entry => entry.is_of(game)) }

// Whether there's a guess here that the game lacks, or a look that it's still offering.
fn Entry.is_ahead_of(self, game: Game) -> Bool {
  not game.guesses.starts_with(@guesses)
    or (@has_looked and game.phase == :ready and @guesses.size == game.guesses.size)
}

// Brings a tab's game up to what's saved. Returns false if it wasn't behind.
pub fn Diary.catch_up(self, edit game: Game) -> ignorable Bool {
  entry = @entry_of(game) else return false
  if not entry.is_ahead_of(game) { return false }
  game.restore(entry.guesses, entry.has_looked)
  true
}

// The game as it was left, or a new one.
pub fn Diary.resume(self, seed: Seed, pace: Pace) -> Game {
  var game = Game(seed, pace)
  @catch_up(edit game)
  game
}

// Makes a move in a tab's game and saves it, though other tabs may have been playing the same game.
pub fn Diary.play(edit self, shown: Game, move: Move) -> Game {
  var game = shown

  // In a tab that's behind, the move was meant for a look or a question that has gone.
  if @catch_up(edit game) { return game }
  game.play(move)

  // The move may have led to a question that another tab has looked at.
  if @catch_up(edit game) { return game }
  if game.phase != shown.phase and move is :look | :guess(_) { @record(game) }
  game
}

fn Diary.record(edit self, game: Game) {
  @entries.retain(entry => not entry.is_of(game))
  @entries.insert(0, Entry {
    seed: game.seed,
    pace: game.pace,
    guesses: game.guesses,
    has_looked: game.has_looked(),
    final_score: game.final_score(),
  })

  @entries.truncate(most_entries)
}

pub fn Diary.unfinished(self) -> Entry? {
  latest = try @entries.first()
  if latest.final_score is none { latest } else { none }
}

pub fn Diary.scores(self, pace: Pace) -> List<Int> {
  @entries.filter(entry => entry.pace == pace).filter_map(entry => entry.final_score)
}
