// A game in progress: which question is up, what's been guessed, and what may happen next.
import json { Json }
import ./puzzle { Answer, Puzzle, deal, is_correct, is_whole_game }

pub type Seed = Int where 0 <= it <= 99_999_999

pub table Pace | title: Str | hint: Str {
  glance       | "Glance"   | "4 to 10 s"
  gaze         | "Gaze"     | "8 to 20 s"
  study        | "Study"    | "no clock"
}

pub Pace is Json

pub type Phase = ready | looking | covered | dyeing | judged | over
pub type Move = look | cover | guess(Answer) | judge | next

// `index` is the question that's up, and stays on the last one when the game is over.
pub type Game {
  pub readonly seed: Seed,
  pub readonly pace: Pace,
  pub readonly puzzles: List<Puzzle>,
  pub readonly index: Int = 0,
  pub readonly phase: Phase = :ready,
  pub readonly guesses: List<Answer> = [],
}
  claim is_whole_game(@puzzles)
  claim 0 <= @index < @puzzles.size
  // Each question gets one guess, and neither dye nor verdict comes before it.
  claim @guesses.size == (if @phase is :dyeing | :judged | :over { @index + 1 } else { @index })
  claim if @phase == :over { @guesses.size == @puzzles.size }

pub fn Game.new(seed: Seed, pace: Pace) -> Game { Game { seed, pace, puzzles: deal(seed) } }

// A move that doesn't suit the phase does nothing.
pub fn Game.play(edit self, move: Move) {
  claim identical(@puzzles, old @puzzles)
  claim every i, guess in old @guesses { @guesses.get(i) == guess }

  // There's no second look at a knot.
  claim if @phase == :looking { old @phase is :ready | :looking }
  claim if @phase == :ready { old @phase == :ready or @index == old @index + 1 }

  match (@phase, move) {
    (:ready, :look) => @phase = :looking
    (:looking, :cover) => @phase = :covered
    (:looking | :covered, :guess(answer)) if @puzzles[@index].choices().has(answer) => {
      @guesses.push(answer)
      @phase = :dyeing
    }
    (:dyeing, :judge) => @phase = :judged
    (:judged, :next) if @index + 1 == @puzzles.size => @phase = :over
    (:judged, :next) => {
      @index += 1
      @phase = :ready
    }
    else => {}
  }
}

// Whether the look for the next guess has been started.
pub fn Game.has_looked(self) -> Bool { @phase is :looking | :covered }

// Puts the game where it was left elsewhere. A timed look that was started counts as used up.
pub fn Game.restore(edit self, guesses: [Answer], has_looked: Bool) {
  @guesses = guesses[..min(guesses.size, @puzzles.size)]
  @index = min(guesses.size, @puzzles.size - 1)
  @phase = restored_phase(guesses.size >= @puzzles.size, has_looked, @pace)
}

table restored_phase(is_finished: Bool, has_looked: Bool, pace: Pace) -> Phase {
  true  | _     | _      => :over
  false | false | _      => :ready
  false | true  | :study => :looking
  false | true  | _      => :covered
}

// Whether each of the first few guesses was right.
fn Game.marks_up_to(self, size: Int) -> List<Bool> {
  proved require 0 <= size <= @guesses.size
  claim result == true_marks(self, size)

  List.filled_by(size, index => @guesses[index] == @puzzles[index].truth())
}

spec fn true_marks(game: Game, size: Int) -> [Bool] {
  range_list(0, size).map(index => is_correct(game.puzzles[index], game.guesses[index]))
}

spec fn verdicts_given(game: Game) -> Int {
  if game.phase is :judged | :over { game.index + 1 } else { game.index }
}

// Whether each guess was right. One that's still being dyed is left out, so as not to spoil it.
pub fn Game.marks(self) -> List<Bool> {
  claim result == true_marks(self, verdicts_given(self))

  @marks_up_to(if @phase == :dyeing { @index } else { @guesses.size })
}

pub fn Game.score(self) -> Int {
  claim result == true_marks(self, verdicts_given(self)).count(is_right => is_right)

  @marks().count(is_right => is_right)
}

// This is known as soon as the last guess is made, even if the player leaves during its dye.
pub fn Game.final_score(self) -> Int? {
  claim (result is none) == (@guesses.size < 12)
  claim if result is some(score) { score == true_marks(self, 12).count(is_right => is_right) }

  if @guesses.size < @puzzles.size { return none }
  @marks_up_to(@guesses.size).count(is_right => is_right)
}

// How long the knot is shown for, which is longer for a larger one.
pub fn Game.look_seconds(self) -> Int? {
  seconds = 3 + @puzzles[@index].knot.weave.tiles.size / 10
  match @pace {
    :glance => seconds
    :gaze => 2 * seconds
    :study => none
  }
}
