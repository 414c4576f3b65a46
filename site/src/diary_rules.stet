// What diary.stet is proved to do. Only the prover uses this file. Where a rule here looks like the
// code that it checks, keep the two apart, so that one slip can't change both.
import ./diary { Diary, Entry, Score }
import ./game { Game, GameId, Mode, Move, Pace, dealt, is_finished, leads_to, suits }
import ./puzzle { Answer }

// ---- What a diary says of a game

spec fn position(diary: Diary, id: GameId) -> Int? {
  diary.entries.find_where(
    entry => entry.seed == id.seed and entry.pace == id.pace and entry.mode == id.mode
  )
}

// A game that isn't in the diary hasn't been started.
pub spec fn saved(diary: Diary, id: GameId) -> Entry {
  if position(diary, id) is some(at) { return diary.entries[at] }
  GameId { seed, pace, mode } = id
  Entry { seed, pace, mode, guesses: [], has_looked: false, final_score: none }
}

pub spec fn looks_used(entry: Entry) -> Int {
  entry.guesses.size + (if entry.has_looked { 1 } else { 0 })
}

pub spec fn is_over(entry: Entry) -> Bool {
  is_finished(entry.mode, dealt(entry.seed, entry.mode), entry.guesses)
}

// A damaged entry may go on past the guess that finished the game.
spec fn has_all_that_count(game: Game, entry: Entry) -> Bool {
  is_finished(game.id.mode, game.puzzles, game.guesses) and entry.guesses.starts_with(game.guesses)
}

// The game has the saved guess for each of its questions, and doesn't offer a look that's been
// used.
pub spec fn is_up_to_date(diary: Diary, game: Game) -> Bool {
  entry = saved(diary, game.id)
  (game.guesses.starts_with(entry.guesses) or has_all_that_count(game, entry))
    and (game.phase != :ready or looks_used(entry) <= game.index)
}

// The game has just the saved guesses, and their mark. It offers the next look if that's unused,
// and no clock runs.
pub spec fn is_as_saved(diary: Diary, game: Game) -> Bool {
  entry = saved(diary, game.id)
  has_mark = game.is_replay == entry.is_replay or (entry.guesses.is_empty() and not game.is_replay)
  has_guesses = game.guesses == entry.guesses or has_all_that_count(game, entry)
  has_guesses and has_mark and match game.phase {
    :ready => not entry.has_looked
    :looking => entry.has_looked and game.id.pace == :study
    :covered => entry.has_looked and game.id.pace != :study
    :dyeing | :judged => false
    :over => true
  }
}

// The diary's first entry is this game, just after a look or a guess.
pub spec fn is_latest(diary: Diary, game: Game) -> Bool {
  entry = saved(diary, game.id)
  position(diary, game.id) == 0
    and entry.guesses == game.guesses
    and looks_used(entry) == game.index + 1
    and entry.final_score == game.final_score()
    and entry.is_replay == game.is_replay
}

// ---- A turn

// One call of Diary.play, in which a tab that has `shown` makes a move. A turn's rules are given
// the diary that it leaves, as `now`, and the tab's `game`.
pub spec data Turn { was: Diary, shown: Game, move: Move }

spec fn Turn.entry_before(self) -> Entry { saved(@was, @shown.id) }

spec fn Turn.is_allowed(self) -> Bool { is_up_to_date(@was, @shown) and suits(@shown, @move) }

spec fn Turn.takes_look_or_guess(self) -> Bool { @is_allowed() and @move is :look | :guess(_) }

// ---- Progress

// No saved guess is changed and no look is given back, until a game drops out of the last hundred.
pub spec fn keeps_progress(was: Diary, now: Diary) -> Bool {
  every id: GameId {
    (before, after) = (saved(was, id), saved(now, id))
    is_forgotten = position(was, id) is some(at)
      and at >= 99
      and position(now, id) is none
      and now.entries.size == 100
    is_forgotten
      or (after.guesses.starts_with(before.guesses) and looks_used(after) >= looks_used(before))
  }
}

// A look or a guess that's allowed is taken and saved, and nothing else is saved. The other moves
// are made too, though the next question's look may have been used.
pub spec fn Turn.makes_its_move(self, now: Diary, game: Game) -> Bool {
  is_made = leads_to(@shown, @move, game)
  (if @takes_look_or_guess() { is_made and is_latest(now, game) } else { identical(now, @was) })
    and (if @is_allowed() and looks_used(@entry_before()) <= @shown.index + 1 { is_made })
}

// Every other game that's kept stays as it was.
pub spec fn Turn.spares_other_games(self, now: Diary) -> Bool {
  every at in 1..now.entries.size { @was.entries.has(now.entries[at]) }
}

// Whatever the tab was showing, a finished game takes no more looks or guesses, and no question
// gets a second timed look or a second guess.
pub spec fn Turn.gives_no_second_chance(self, now: Diary, game: Game) -> Bool {
  (before, after) = (@entry_before(), saved(now, @shown.id))
  has_moved = not identical(game, @shown)
  starts_clock = has_moved and game.phase == :looking and @shown.id.pace != :study
  starts_dye = has_moved and game.phase == :dyeing
  (if is_over(before) { identical(now, @was) and game.has_finished() })
    and (if starts_clock { looks_used(before) <= game.index < looks_used(after) })
    and (if starts_dye { before.guesses.size <= game.index < after.guesses.size })
}

// ---- Replays

// A replay stays one for as long as it's remembered, and a finished game never becomes one.
pub spec fn keeps_marks(was: Diary, now: Diary) -> Bool {
  every id: GameId {
    (before, after) = (saved(was, id), saved(now, id))
    is_settled = before.is_replay or is_over(before)
    if is_settled and position(now, id) is not none { after.is_replay == before.is_replay }
  }
}

// Look has been pressed for the game's knot at another pace. Questions come two to a knot.
spec fn was_shown_at_another_pace(diary: Diary, game: Game) -> Bool {
  any entry in diary.entries {
    knots_shown = (looks_used(entry) + 1) / 2
    entry.seed == game.id.seed
      and entry.mode == game.id.mode
      and entry.pace != game.id.pace
      and game.index / 2 < knots_shown
  }
}

// A guess about a knot that another pace has shown makes a replay, and nothing else does.
pub spec fn Turn.marks_just_replays(self, now: Diary, game: Game) -> Bool {
  if @takes_look_or_guess() {
    is_spoiled = @move is :guess(_) and was_shown_at_another_pace(@was, @shown)
    game.is_replay == (@shown.is_replay or @entry_before().is_replay or is_spoiled)
  } else {
    game.is_replay == @shown.is_replay or is_as_saved(now, game)
  }
}

// Nobody can look at a knot at one pace, and then guess at it or an earlier one at another, and
// have that pass for a first try.
pub fn peek_and_guess(edit diary: Diary, peeking: Game, scoring: Game, answer: Answer) -> Game {
  proved require peeking.id.seed == scoring.id.seed and peeking.id.mode == scoring.id.mode
  proved require peeking.id.pace != scoring.id.pace
  proved require peeking.phase == :ready and is_up_to_date(diary, peeking)
  proved require scoring.index / 2 <= peeking.index / 2 and scoring.phase != :dyeing
  claim if result.phase == :dyeing { result.is_replay and saved(diary, scoring.id).is_replay }

  _ = diary.play(peeking, :look)
  diary.play(scoring, :guess(answer))
}

// ---- Best climbs

// A best never falls, and only rises to the score of a climb that's finished and isn't a replay.
pub spec fn keeps_bests(was: Diary, now: Diary) -> Bool {
  every pace: Pace {
    (before, after) = (was.bests.get(pace), now.bests.get(pace))
    after == before
      or (after is some(best)
        and (if before is some(earlier) { best > earlier })
        and now.entries.first() is some(entry)
        and (entry.mode, entry.pace, entry.final_score) == (Mode.climb, pace, after)
        and is_over(entry)
        and not entry.is_replay)
  }
}

// The guess that finishes a climb counts toward its pace's best, unless the climb is a replay.
pub spec fn Turn.counts_toward_best(self, now: Diary, game: Game) -> Bool {
  counts = @is_allowed() and @move is :guess(_) and game.id.mode == :climb and not game.is_replay
  if counts and game.final_score() is some(score) {
    now.bests.get(@shown.id.pace) is some(best) and best >= score
  }
}

// ---- The first screen, and clearing it

// A finished game that's been cleared stays just as it was, and cleared, until it's forgotten.
pub spec fn keeps_cleared(was: Diary, now: Diary) -> Bool {
  every id: GameId {
    (before, after) = (saved(was, id), saved(now, id))
    is_gone = is_over(before) and was.cleared.has(before)
    if is_gone and position(now, id) is not none { after == before and now.cleared.has(after) }
  }
}

// Whatever has been cleared, a look or a guess brings an offer to carry on, or a game's score.
pub spec fn Turn.reaches_first_screen(self, now: Diary, game: Game) -> Bool {
  if not @takes_look_or_guess() { return true }
  points = game.final_score() else return now.unfinished() == saved(now, @shown.id)
  if game.id.mode == :game {
    now.scores(@shown.id.pace).first() == Score { points, is_replay: game.is_replay }
  }
}
