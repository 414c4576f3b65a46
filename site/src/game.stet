// A game in progress: which question is up, what's been guessed, and what may happen next.
import json { Json }
import ./puzzle { Answer, Puzzle, deal, is_correct, is_whole_game }

pub type Seed = Int where 0 <= it <= 99_999_999

pub table Pace | title: Str | hint: Str {
  glance       | "Glance"   | "4 to 10 s"
  gaze         | "Gaze"     | "8 to 20 s"
  study        | "Study"    | "no clock"
}

pub Pace is Json

pub type Phase = ready | looking | covered | dyeing | judged | over
pub type Move = look | cover | guess(Answer) | judge | next

// `index` is the question that's up, and stays on the last one when the game is over. A replay has
// taken a guess about a knot that had been shown at another pace.
pub type Game {
  pub readonly seed: Seed,
  pub readonly pace: Pace,
  pub readonly puzzles: List<Puzzle>,
  pub readonly index: Int = 0,
  pub readonly phase: Phase = :ready,
  pub readonly guesses: List<Answer> = [],
  pub readonly is_replay: Bool = false,
}
  claim is_whole_game(@puzzles)
  claim 0 <= @index < @puzzles.size
  // Each question gets one guess, and neither dye nor verdict comes before it.
  claim @guesses.size == (if @phase is :dyeing | :judged | :over { @index + 1 } else { @index })
  claim if @phase == :over { @guesses.size == @puzzles.size }
  claim every method { is_same_deal(self, old self) }

pub spec fn is_same_deal(a: Game, b: Game) -> Bool {
  a.seed == b.seed and a.pace == b.pace and identical(a.puzzles, b.puzzles)
}

pub fn Game.new(seed: Seed, pace: Pace) -> Game {
  claim result.seed == seed and result.pace == pace and identical(result.puzzles, deal(seed))
  claim result.index == 0 and result.phase == :ready and not result.is_replay

  Game { seed, pace, puzzles: deal(seed) }
}

pub spec fn suits(game: Game, move: Move) -> Bool {
  match move {
    :look => game.phase == :ready
    :cover => game.phase == :looking
    :guess(answer) =>
      game.phase is :looking | :covered and game.puzzles[game.index].choices().has(answer)
    :judge => game.phase == :dyeing
    :next => game.phase == :judged
  }
}

// A move that suits the game is always made, and any other does nothing.
pub spec fn leads_to(before: Game, move: Move, after: Game) -> Bool {
  if not suits(before, move) { return identical(after, before) }
  if move is :guess(answer) {
    return after.phase == :dyeing and after.guesses == before.guesses + [answer]
  }

  after.guesses == before.guesses and match move {
    :look => after.phase == :looking
    :cover => after.phase == :covered
    :judge => after.phase == :judged
    else => after.phase == (if before.guesses.size == 12 { Phase.over } else { Phase.ready })
  }
}

pub fn Game.play(edit self, move: Move) {
  claim leads_to(old self, move, self) and @is_replay == old @is_replay
  claim every i, guess in old @guesses { @guesses.get(i) == guess }

  // There's no second look at a knot.
  claim if @phase == :looking { old @phase is :ready | :looking }
  claim if @phase == :ready { old @phase == :ready or @index == old @index + 1 }

  match (@phase, move) {
    (:ready, :look) => @phase = :looking
    (:looking, :cover) => @phase = :covered
    (:looking | :covered, :guess(answer)) if @puzzles[@index].choices().has(answer) => {
      @guesses.push(answer)
      @phase = :dyeing
    }
    (:dyeing, :judge) => @phase = :judged
    (:judged, :next) if @index + 1 == @puzzles.size => @phase = :over
    (:judged, :next) => {
      @index += 1
      @phase = :ready
    }
    else => {}
  }
}

// Whether the look for the next guess has been started.
pub fn Game.has_looked(self) -> Bool { @phase is :looking | :covered }

pub fn Game.mark_as_replay(edit self) { @is_replay = true }

// Puts the game where it was left elsewhere. A timed look that was started counts as used up.
pub fn Game.restore(edit self, guesses: [Answer], has_looked: Bool, is_replay: Bool) {
  @is_replay = is_replay
  @guesses = guesses[..min(guesses.size, @puzzles.size)]
  @index = min(guesses.size, @puzzles.size - 1)
  @phase = restored_phase(guesses.size >= @puzzles.size, has_looked, @pace)
}

table restored_phase(is_finished: Bool, has_looked: Bool, pace: Pace) -> Phase {
  true  | _     | _      => :over
  false | false | _      => :ready
  false | true  | :study => :looking
  false | true  | _      => :covered
}

// Whether each of the first few guesses was right.
fn Game.marks_up_to(self, size: Int) -> List<Bool> {
  proved require 0 <= size <= @guesses.size
  claim result == true_marks(self, size)

  List.filled_by(size, index => @guesses[index] == @puzzles[index].truth())
}

spec fn true_marks(game: Game, size: Int) -> [Bool] {
  range_list(0, size).map(index => is_correct(game.puzzles[index], game.guesses[index]))
}

spec fn verdicts_given(game: Game) -> Int {
  if game.phase is :judged | :over { game.index + 1 } else { game.index }
}

// Whether each guess was right. One that's still being dyed is left out, so as not to spoil it.
pub fn Game.marks(self) -> List<Bool> {
  claim result == true_marks(self, verdicts_given(self))

  @marks_up_to(if @phase == :dyeing { @index } else { @guesses.size })
}

pub fn Game.score(self) -> Int {
  claim result == true_marks(self, verdicts_given(self)).count(is_right => is_right)

  @marks().count(is_right => is_right)
}

// This is known as soon as the last guess is made, even if the player leaves during its dye.
pub fn Game.final_score(self) -> Int? {
  claim (result is none) == (@guesses.size < 12)
  claim if result is some(score) { score == true_marks(self, 12).count(is_right => is_right) }

  if @guesses.size < @puzzles.size { return none }
  @marks_up_to(@guesses.size).count(is_right => is_right)
}

// How long the knot is shown for, which is longer for a larger one.
pub fn Game.look_seconds(self) -> Int? {
  claim (result is none) == (@pace == :study)

  seconds = 3 + @puzzles[@index].knot.weave.tiles.size / 10
  match @pace {
    :glance => seconds
    :gaze => 2 * seconds
    :study => none
  }
}

// Only the prover uses this. Every game can be played to its end, and won.
pub fn can_be_won(seed: Seed, pace: Pace) -> Bool {
  claim result

  var game = Game(seed, pace)
  for index in 0..12 {
    invariant game.guesses.size == index
    invariant game.phase == (if index == 12 { Phase.over } else { Phase.ready })
    invariant every i in 0..index { is_correct(game.puzzles[i], game.guesses[i]) }

    truth = game.puzzles[index].truth()
    game.play(:look)
    game.play(:guess(truth))
    game.play(:judge)
    game.play(:next)
  }

  game.phase == :over and game.score() == 12
}
