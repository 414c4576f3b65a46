// What's remembered of recent games and climbs. The knots aren't saved, since they follow from the
// seed, and nor are a climb's lives, since they follow from its guesses. The rules that the claims
// here name are in diary_rules.stet.
import json { Json }
import ./diary_rules {
  Turn, is_as_saved, is_latest, is_over, is_up_to_date, keeps_bests, keeps_cleared, keeps_marks,
  keeps_progress, looks_used, saved,
}
import ./game { Game, GameId, Mode, Move, Pace, Seed, is_same_deal }
import ./puzzle { Answer }
import ./rounds

const most_entries = 100

// `has_looked` is whether the look for the next guess has been started. This is saved as it stands,
// so a game's id is spelled out, and the fields that an earlier page didn't save have defaults.
pub data Entry {
  seed: Seed,
  pace: Pace,
  guesses: List<Answer>,
  has_looked: Bool,
  final_score: Int?,
  is_replay: Bool = false,
  mode: Mode = :game,
}

pub Entry is Json

pub fn Entry.id(self) -> GameId { GameId { seed: @seed, pace: @pace, mode: @mode } }

// The game that was played most recently comes first. `bests` has each pace's best climb, which
// outlasts its entry. `cleared` has the entries as they were when the history was last cleared. A
// look or a guess takes its game out of `cleared`.
pub type Diary {
  pub readonly entries: List<Entry> = [],
  pub readonly bests: Map<Pace, Int> = Map(),
  pub readonly cleared: List<Entry> = [],
}
  claim every method {
    keeps_progress(old self, self) and keeps_marks(old self, self) and keeps_bests(old self, self)
  }
  claim every method { keeps_cleared(old self, self) }

pub fn Diary.new(
  take entries: List<Entry>,
  take bests: Map<Pace, Int>,
  take cleared: List<Entry>,
) -> Diary {
  Diary { entries, bests, cleared }
}

fn Diary.find(self, id: GameId) -> Int? { @entries.find_where(entry => entry.id() == id) }

// ---- Opening a game, and keeping up with other tabs

// Whether there's a guess here that the game lacks, or a look that it's still offering.
fn Entry.is_ahead_of(self, game: Game) -> Bool {
  not game.guesses.starts_with(@guesses)
    or (@has_looked and game.phase == :ready and @guesses.size == game.guesses.size)
}

// Brings a tab's game up to what's saved. Returns false if it wasn't behind.
pub fn Diary.catch_up(self, edit game: Game) -> ignorable Bool {
  claim is_same_deal(game, old game) and is_up_to_date(self, game)
  claim if is_up_to_date(self, old game) and not (old game).has_finished() { not result }
  claim if result { is_as_saved(self, game) } else { identical(game, old game) }

  at = @find(game.id) else return false
  entry = @entries[at]
  if not entry.is_ahead_of(game) { return false }
  game.restore(entry.guesses, entry.has_looked, entry.is_replay)
  true
}

// The game as it was left, or a new one.
pub fn Diary.resume(self, id: GameId) -> Game {
  claim is_same_deal(result, Game(id)) and is_as_saved(self, result)

  var game = Game(id)
  @catch_up(edit game)
  game
}

// ---- Playing

// Whether this is the same deal at another pace, and has shown the knot that the game is on. The
// look for a knot's opening question shows it.
fn Entry.gives_away(self, game: Game) -> Bool {
  opening = rounds.opening(rounds.of_question(game.index))
  @seed == game.id.seed
    and @mode == game.id.mode
    and @pace != game.id.pace
    and (@guesses.size > opening or (@guesses.size == opening and @has_looked))
}

// Makes a move in a tab's game and saves it, though other tabs may have been playing the same game.
pub fn Diary.play(edit self, shown: Game, move: Move) -> Game {
  spec turn = Turn { was: old self, shown, move }
  claim is_same_deal(result, shown) and is_up_to_date(self, result)
  claim turn.makes_its_move(self, result) and turn.spares_other_games(self)
  claim turn.gives_no_second_chance(self, result)
  claim turn.marks_just_replays(self, result)
  claim turn.counts_toward_best(self, result)
  claim turn.reaches_first_screen(self, result)

  var game = shown

  // In a tab that's behind, the move was meant for a look or a question that has gone.
  if @catch_up(edit game) { return game }
  game.play(move)

  // The move may have led to a question that another tab has looked at.
  if @catch_up(edit game) { return game }
  if game.phase == shown.phase or move is not :look | :guess(_) { return game }

  // This comes before the save, which may push the other game out of the diary.
  is_spoiled = move is :guess(_) and @entries.any(entry => entry.gives_away(shown))
  if is_spoiled or (@find(game.id) is some(at) and @entries[at].is_replay) { game.mark_as_replay() }
  @record(game)
  game
}

// Saves a look or a guess, and with it any best that it sets.
fn Diary.record(edit self, game: Game) {
  spec before = saved(old self, game.id)
  proved require game.guesses.starts_with(before.guesses)
  proved require game.phase != :ready and looks_used(before) <= game.index + 1
  proved require not is_over(before)
  proved require game.is_replay or not before.is_replay
  claim is_latest(self, game) and not @cleared.has(@entries[0])

  entry = Entry {
    seed: game.id.seed,
    pace: game.id.pace,
    guesses: game.guesses,
    has_looked: game.has_looked(),
    final_score: game.final_score(),
    is_replay: game.is_replay,
    mode: game.id.mode,
  }

  if @find(game.id) is some(at) { @entries.remove(at) }
  @entries.insert(0, entry)
  @entries.truncate(most_entries)

  // A game that's played is on the first screen again, so its cleared copy goes.
  @cleared.retain(other => other.id() != game.id)

  if game.id.mode == :climb and not game.is_replay and game.final_score() is some(score) {
    @bests[game.id.pace] = max(score, @bests.get(game.id.pace) else score)
  }
}

// ---- The first screen

pub data Score { points: Int, is_replay: Bool }

// The game that's offered to carry on with.
pub fn Diary.unfinished(self) -> Entry? {
  latest = try @entries.first()
  if latest.final_score is none and not @cleared.has(latest) { latest } else { none }
}

pub fn Diary.scores(self, pace: Pace) -> List<Score> {
  // No score is listed but that of a game at this pace that hasn't been cleared.
  claim every score in result {
    any entry in @entries {
      (entry.mode, entry.pace, entry.final_score) == (Mode.game, pace, some(score.points))
        and not @cleared.has(entry)
    }
  }

  @entries.filter_map(entry => {
    if entry.mode != :game or entry.pace != pace or @cleared.has(entry) { return none }
    Score { points: try entry.final_score, is_replay: entry.is_replay }
  })
}

// Takes every game off the first screen. The entries stay, since forgetting them would give back
// their looks and guesses, and let knots that have been seen pass for new.
pub fn Diary.clear(edit self) {
  claim @unfinished() is none and every pace: Pace { @scores(pace).is_empty() }
  claim every entry in @entries { @cleared.has(entry) }
  claim identical(@bests, old @bests) and identical(@entries, old @entries)

  @cleared = @entries
}
