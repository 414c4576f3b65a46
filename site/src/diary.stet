// What's remembered of recent games and climbs. The knots aren't saved, since they follow from the
// seed, and nor are a climb's lives, since they follow from its guesses.
import json { Json }
import ./game {
  Game, GameId, Mode, Move, Pace, Seed, dealt, is_finished, is_same_deal, leads_to, suits,
}
import ./puzzle { Answer }

const most_entries = 100

// `has_looked` is whether the look for the next guess has been started. This is saved as it stands,
// so a game's id is spelled out, and the fields that an earlier page didn't save have defaults.
pub data Entry {
  seed: Seed,
  pace: Pace,
  guesses: List<Answer>,
  has_looked: Bool,
  final_score: Int?,
  is_replay: Bool = false,
  mode: Mode = :game,
}

pub data Score { points: Int, is_replay: Bool }

// The game that was played most recently comes first. `bests` has each pace's best climb, which
// outlasts its entry. `cleared` has the entries as they were when the history was last cleared, so
// a game that's been played since no longer matches its copy there.
pub type Diary {
  pub readonly entries: List<Entry> = [],
  pub readonly bests: Map<Pace, Int> = Map(),
  pub readonly cleared: List<Entry> = [],
}
  claim every method {
    keeps_progress(old self, self) and keeps_marks(old self, self) and keeps_bests(old self, self)
  }
  claim every method { keeps_cleared(old self, self) }

pub Entry is Json

pub fn Entry.id(self) -> GameId { GameId { seed: @seed, pace: @pace, mode: @mode } }

pub fn Diary.new(
  take entries: List<Entry>,
  take bests: Map<Pace, Int>,
  take cleared: List<Entry>,
) -> Diary {
  Diary { entries, bests, cleared }
}

spec fn position(diary: Diary, id: GameId) -> Int? {
  diary.entries.find_where(
    entry => entry.seed == id.seed and entry.pace == id.pace and entry.mode == id.mode
  )
}

// A game that isn't in the diary hasn't been started.
spec fn saved(diary: Diary, id: GameId) -> Entry {
  if position(diary, id) is some(at) { return diary.entries[at] }
  GameId { seed, pace, mode } = id
  Entry { seed, pace, mode, guesses: [], has_looked: false, final_score: none }
}

spec fn looks_used(entry: Entry) -> Int {
  entry.guesses.size + (if entry.has_looked { 1 } else { 0 })
}

spec fn is_over(entry: Entry) -> Bool {
  is_finished(entry.mode, dealt(entry.seed, entry.mode), entry.guesses)
}

// No saved guess is changed and no look is given back, until a game drops out of the last hundred.
spec fn keeps_progress(was: Diary, now: Diary) -> Bool {
  every id: GameId {
    (before, after) = (saved(was, id), saved(now, id))
    is_forgotten = position(was, id) is some(at)
      and at >= 99
      and position(now, id) is none
      and now.entries.size == 100
    is_forgotten
      or (after.guesses.starts_with(before.guesses) and looks_used(after) >= looks_used(before))
  }
}

// A replay stays one for as long as it's remembered, and a finished game never becomes one.
spec fn keeps_marks(was: Diary, now: Diary) -> Bool {
  every id: GameId {
    (before, after) = (saved(was, id), saved(now, id))
    is_settled = before.is_replay or is_over(before)
    if is_settled and position(now, id) is not none { after.is_replay == before.is_replay }
  }
}

// A best never falls, and only rises to the score of a climb that's finished and isn't a replay.
spec fn keeps_bests(was: Diary, now: Diary) -> Bool {
  every pace: Pace {
    (before, after) = (was.bests.get(pace), now.bests.get(pace))
    after == before
      or (after is some(best)
        and (if before is some(earlier) { best > earlier })
        and now.entries.first() is some(entry)
        and (entry.mode, entry.pace, entry.final_score) == (Mode.climb, pace, after)
        and is_over(entry)
        and not entry.is_replay)
  }
}

// A finished game that's been cleared stays just as it was, and cleared, until it's forgotten.
spec fn keeps_cleared(was: Diary, now: Diary) -> Bool {
  every id: GameId {
    (before, after) = (saved(was, id), saved(now, id))
    is_gone = is_over(before) and was.cleared.has(before)
    if is_gone and position(now, id) is not none { after == before and now.cleared.has(after) }
  }
}

// Look has been pressed for the game's knot at another pace. Questions come two to a knot.
spec fn was_shown_at_another_pace(diary: Diary, game: Game) -> Bool {
  any entry in diary.entries {
    knots_shown = (looks_used(entry) + 1) / 2
    entry.seed == game.id.seed
      and entry.mode == game.id.mode
      and entry.pace != game.id.pace
      and game.index / 2 < knots_shown
  }
}

// A damaged entry may go on past the guess that finished the game.
spec fn has_all_that_count(game: Game, entry: Entry) -> Bool {
  is_finished(game.id.mode, game.puzzles, game.guesses) and entry.guesses.starts_with(game.guesses)
}

// The game has the saved guess for each of its questions, and doesn't offer a look that's been
// used.
spec fn is_up_to_date(diary: Diary, game: Game) -> Bool {
  entry = saved(diary, game.id)
  (game.guesses.starts_with(entry.guesses) or has_all_that_count(game, entry))
    and (game.phase != :ready or looks_used(entry) <= game.index)
}

// The game has just the saved guesses, and their mark. It offers the next look if that's unused,
// and no clock runs.
spec fn is_as_saved(diary: Diary, game: Game) -> Bool {
  entry = saved(diary, game.id)
  has_mark = game.is_replay == entry.is_replay or (entry.guesses.is_empty() and not game.is_replay)
  has_guesses = game.guesses == entry.guesses or has_all_that_count(game, entry)
  has_guesses and has_mark and match game.phase {
    :ready => not entry.has_looked
    :looking => entry.has_looked and game.id.pace == :study
    :covered => entry.has_looked and game.id.pace != :study
    :dyeing | :judged => false
    :over => true
  }
}

fn Diary.find(self, id: GameId) -> Int? { @entries.find_where(entry => entry.id() == id) }

// Whether there's a guess here that the game lacks, or a look that it's still offering.
fn Entry.is_ahead_of(self, game: Game) -> Bool {
  not game.guesses.starts_with(@guesses)
    or (@has_looked and game.phase == :ready and @guesses.size == game.guesses.size)
}

// Whether this is the same deal at another pace, and has shown the knot that the game is on. Each
// knot has two questions, and the first one's look shows it.
fn Entry.gives_away(self, game: Game) -> Bool {
  opening = game.index / 2 * 2
  @seed == game.id.seed
    and @mode == game.id.mode
    and @pace != game.id.pace
    and (@guesses.size > opening or (@guesses.size == opening and @has_looked))
}

// Brings a tab's game up to what's saved. Returns false if it wasn't behind.
pub fn Diary.catch_up(self, edit game: Game) -> ignorable Bool {
  claim is_same_deal(game, old game) and is_up_to_date(self, game)
  claim if is_up_to_date(self, old game) and not (old game).has_finished() { not result }
  claim if result { is_as_saved(self, game) } else { identical(game, old game) }

  at = @find(game.id) else return false
  entry = @entries[at]
  if not entry.is_ahead_of(game) { return false }
  game.restore(entry.guesses, entry.has_looked, entry.is_replay)
  true
}

// The game as it was left, or a new one.
pub fn Diary.resume(self, id: GameId) -> Game {
  claim is_same_deal(result, Game(id)) and is_as_saved(self, result)

  var game = Game(id)
  @catch_up(edit game)
  game
}

// Makes a move in a tab's game and saves it, though other tabs may have been playing the same game.
pub fn Diary.play(edit self, shown: Game, move: Move) -> Game {
  spec before = saved(old self, shown.id)
  spec is_allowed = is_up_to_date(old self, shown) and suits(shown, move)
  claim is_same_deal(result, shown) and is_up_to_date(self, result)

  // A look or a guess that's allowed is taken and saved, and nothing else is.
  claim if is_allowed and move is :look | :guess(_) {
    leads_to(shown, move, result) and is_latest(self, result)
  } else {
    identical(self, old self)
  }

  // A guess about a knot that another pace has shown makes a replay, and nothing else does.
  claim if is_allowed and move is :look | :guess(_) {
    is_spoiled = move is :guess(_) and was_shown_at_another_pace(old self, shown)
    result.is_replay == (shown.is_replay or before.is_replay or is_spoiled)
  } else {
    result.is_replay == shown.is_replay or is_as_saved(self, result)
  }

  // A game or a climb that's finished takes no more looks or guesses, whatever the tab was showing.
  claim if is_over(before) { identical(self, old self) and result.has_finished() }

  // The guess that finishes a climb counts toward its pace's best, unless the climb is a replay.
  claim if is_allowed and move is :guess(_) and result.id.mode == :climb and not result.is_replay {
    if result.final_score() is some(score) {
      @bests.get(shown.id.pace) is some(best) and best >= score
    }
  }

  // Whatever has been cleared, a look or a guess brings an offer to carry on, or a game's score.
  claim if is_allowed and move is :look | :guess(_) {
    if result.final_score() is some(points) {
      if result.id.mode == :game {
        @scores(shown.id.pace).first() == Score { points, is_replay: result.is_replay }
      }
    } else {
      @unfinished() == saved(self, shown.id)
    }
  }

  // Every other game that's kept stays as it was.
  claim every at in 1..@entries.size { (old @entries).has(@entries[at]) }

  // The other moves are made too, though the next question's look may have been used.
  claim if is_allowed and looks_used(before) <= shown.index + 1 { leads_to(shown, move, result) }

  // No question gets a second timed look or a second guess, whatever the tab was showing.
  claim if result.phase == :looking and shown.id.pace != :study and not identical(result, shown) {
    looks_used(before) <= result.index < looks_used(saved(self, shown.id))
  }

  claim if result.phase == :dyeing and not identical(result, shown) {
    before.guesses.size <= result.index < saved(self, shown.id).guesses.size
  }

  var game = shown

  // In a tab that's behind, the move was meant for a look or a question that has gone.
  if @catch_up(edit game) { return game }
  game.play(move)

  // The move may have led to a question that another tab has looked at.
  if @catch_up(edit game) { return game }
  if game.phase == shown.phase or move is not :look | :guess(_) { return game }

  // This comes before the save, which may push the other game out of the diary.
  is_spoiled = move is :guess(_) and @entries.any(entry => entry.gives_away(shown))
  if is_spoiled or (@find(game.id) is some(at) and @entries[at].is_replay) { game.mark_as_replay() }
  @record(game)
  game
}

spec fn is_latest(diary: Diary, game: Game) -> Bool {
  entry = saved(diary, game.id)
  position(diary, game.id) == 0
    and entry.guesses == game.guesses
    and looks_used(entry) == game.index + 1
    and entry.final_score == game.final_score()
    and entry.is_replay == game.is_replay
}

fn Diary.record(edit self, game: Game) {
  proved require game.guesses.starts_with(saved(self, game.id).guesses)
  proved require game.phase != :ready and looks_used(saved(self, game.id)) <= game.index + 1
  proved require not is_over(saved(self, game.id))
  proved require game.is_replay or not saved(self, game.id).is_replay
  claim is_latest(self, game) and not @cleared.has(@entries[0])

  entry = Entry {
    seed: game.id.seed,
    pace: game.id.pace,
    guesses: game.guesses,
    has_looked: game.has_looked(),
    final_score: game.final_score(),
    is_replay: game.is_replay,
    mode: game.id.mode,
  }

  if @find(game.id) is some(at) { @entries.remove(at) }
  @entries.insert(0, entry)
  @entries.truncate(most_entries)

  // A game that was cleared and then forgotten may be played again in just the same way.
  @cleared.retain(other => other.id() != game.id)
  if game.id.mode == :climb and not game.is_replay and game.final_score() is some(score) {
    @bests[game.id.pace] = max(score, @bests.get(game.id.pace) else score)
  }
}

// Only the prover uses this. Nobody can look at a knot at one pace, and then guess at it or an
// earlier one at another, and have that pass for a first try.
pub fn peek_and_guess(edit diary: Diary, peeking: Game, scoring: Game, answer: Answer) -> Game {
  proved require peeking.id.seed == scoring.id.seed and peeking.id.mode == scoring.id.mode
  proved require peeking.id.pace != scoring.id.pace
  proved require peeking.phase == :ready and is_up_to_date(diary, peeking)
  proved require scoring.index / 2 <= peeking.index / 2 and scoring.phase != :dyeing
  claim if result.phase == :dyeing { result.is_replay and saved(diary, scoring.id).is_replay }

  _ = diary.play(peeking, :look)
  diary.play(scoring, :guess(answer))
}

// Takes every game off the first screen. The entries stay, since forgetting them would give back
// their looks and guesses, and let knots that have been seen pass for new.
pub fn Diary.clear(edit self) {
  claim @unfinished() is none and every pace: Pace { @scores(pace).is_empty() }
  claim every entry in @entries { @cleared.has(entry) }
  claim identical(@bests, old @bests) and identical(@entries, old @entries)

  @cleared = @entries
}

pub fn Diary.unfinished(self) -> Entry? {
  latest = try @entries.first()
  if latest.final_score is none and not @cleared.has(latest) { latest } else { none }
}

pub fn Diary.scores(self, pace: Pace) -> List<Score> {
  // No score is listed but that of a game at this pace that hasn't been cleared.
  claim every score in result {
    any entry in @entries {
      (entry.mode, entry.pace, entry.final_score) == (Mode.game, pace, some(score.points))
        and not @cleared.has(entry)
    }
  }

  @entries.filter_map(entry => {
    if entry.mode != :game or entry.pace != pace or @cleared.has(entry) { return none }
    Score { points: try entry.final_score, is_replay: entry.is_replay }
  })
}
