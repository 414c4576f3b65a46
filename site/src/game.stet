// A game or a climb in progress: which question is up, what's been guessed, and what may happen
// next.
import json { Json }
import ./lives { lives_after }
import ./puzzle {
  Answer, Puzzle, deal, deal_climb, is_correct, is_fair, is_whole_climb, is_whole_game,
}
import ./rounds

pub type Seed = Int where 0 <= it <= 99_999_999

pub table Pace | title: Str | hint: Str {
  glance       | "Glance"   | "4 to 10 s"
  gaze         | "Gaze"     | "8 to 20 s"
  study        | "Study"    | "no clock"
}

pub Pace is Json

pub type Mode = game | climb
pub Mode is Json

// Says which game or climb this is. The same knots at another pace are another game.
pub data GameId { seed: Seed, pace: Pace, mode: Mode }

pub type Phase = ready | looking | covered | dyeing | judged | over
pub type Move = look | cover | guess(Answer) | judge | next

// `index` is the question that's up, and stays on the last one asked when the game is over. A
// replay has taken a guess about a knot that had been shown at another pace.
pub type Game {
  pub readonly id: GameId,
  pub readonly puzzles: List<Puzzle>,
  pub readonly index: Int = 0,
  pub readonly phase: Phase = :ready,
  pub readonly guesses: List<Answer> = [],
  pub readonly is_replay: Bool = false,
}
  claim identical(@puzzles, dealt(@id.seed, @id.mode))
  claim if @id.mode == :climb { is_whole_climb(@puzzles) } else { is_whole_game(@puzzles) }
  claim 0 <= @index < @puzzles.size
  // Each question gets one guess, and neither dye nor verdict comes before it.
  claim @guesses.size == (if @phase is :dyeing | :judged | :over { @index + 1 } else { @index })
  claim if @phase == :over { is_finished(@id.mode, @puzzles, @guesses) }
  // No question comes up after the guess that finishes a game.
  claim every size in 0..=@index { not is_finished(@id.mode, @puzzles, @guesses[..size]) }
  claim every method { is_same_deal(self, old self) }

pub spec fn is_same_deal(a: Game, b: Game) -> Bool {
  a.id == b.id and identical(a.puzzles, b.puzzles)
}

pub spec fn dealt(seed: Seed, mode: Mode) -> [Puzzle] {
  if mode == :climb { deal_climb(seed) } else { deal(seed) }
}

// Every question has been answered, or a climb has lost its last life.
pub spec fn is_finished(mode: Mode, puzzles: [Puzzle], guesses: [Answer]) -> Bool {
  guesses.size >= puzzles.size
    or (mode == :climb and lives_after(true_marks(puzzles, guesses)) == 0)
}

pub fn Game.new(id: GameId) -> Game {
  claim result.id == id
  claim result.index == 0 and result.phase == :ready and not result.is_replay

  Game { id, puzzles: if id.mode == :climb { deal_climb(id.seed) } else { deal(id.seed) } }
}

pub spec fn suits(game: Game, move: Move) -> Bool {
  match move {
    :look => game.phase == :ready
    :cover => game.phase == :looking
    :guess(answer) =>
      game.phase is :looking | :covered and game.puzzles[game.index].choices().has(answer)
    :judge => game.phase == :dyeing
    :next => game.phase == :judged
  }
}

// A move that suits the game is always made, and any other does nothing.
pub spec fn leads_to(before: Game, move: Move, after: Game) -> Bool {
  if not suits(before, move) { return identical(after, before) }
  if move is :guess(answer) {
    return after.phase == :dyeing and after.guesses == before.guesses + [answer]
  }

  after.guesses == before.guesses and match move {
    :look => after.phase == :looking
    :cover => after.phase == :covered
    :judge => after.phase == :judged
    _ if is_finished(before.id.mode, before.puzzles, before.guesses) => after.phase == :over
    else => after.phase == :ready
  }
}

pub fn Game.play(edit self, move: Move) {
  claim leads_to(old self, move, self) and @is_replay == old @is_replay
  claim every i, guess in old @guesses { @guesses.get(i) == guess }

  // There's no second look at a knot.
  claim if @phase == :looking { old @phase is :ready | :looking }
  claim if @phase == :ready { old @phase == :ready or @index == old @index + 1 }

  match (@phase, move) {
    (:ready, :look) => @phase = :looking
    (:looking, :cover) => @phase = :covered
    (:looking | :covered, :guess(answer)) if @puzzles[@index].choices().has(answer) => {
      @guesses.push(answer)
      @phase = :dyeing
    }
    (:dyeing, :judge) => @phase = :judged
    (:judged, :next) if @has_finished() => @phase = :over
    (:judged, :next) => {
      @index += 1
      @phase = :ready
    }
    else => {}
  }
}

// Whether the look for the next guess has been started.
pub fn Game.has_looked(self) -> Bool { @phase is :looking | :covered }

// Whether the last guess has been made, though its dye and its verdict may be still to come.
pub fn Game.has_finished(self) -> Bool { would_finish(@id.mode, @puzzles, @guesses) }

fn would_finish(mode: Mode, puzzles: [Puzzle], guesses: [Answer]) -> Bool {
  proved require every puzzle in puzzles { is_fair(puzzle) }
  claim result == is_finished(mode, puzzles, guesses)

  guesses.size >= puzzles.size or (mode == :climb and lives.left(marks_of(puzzles, guesses)) == 0)
}

pub fn Game.mark_as_replay(edit self) { @is_replay = true }

// Puts the game where it was left elsewhere. A timed look that was started counts as used up.
pub fn Game.restore(edit self, guesses: [Answer], has_looked: Bool, is_replay: Bool) {
  var size = 0
  while size < guesses.size and not would_finish(@id.mode, @puzzles, guesses[..size]) {
    invariant every fewer in 0..size { not is_finished(@id.mode, @puzzles, guesses[..fewer]) }

    size += 1
  }

  is_over = would_finish(@id.mode, @puzzles, guesses[..size])
  @is_replay = is_replay
  @guesses = guesses[..size]
  @index = if is_over { size - 1 } else { size }
  @phase = restored_phase(is_over, has_looked, @id.pace)
}

table restored_phase(is_over: Bool, has_looked: Bool, pace: Pace) -> Phase {
  true  | _     | _      => :over
  false | false | _      => :ready
  false | true  | :study => :looking
  false | true  | _      => :covered
}

fn marks_of(puzzles: [Puzzle], guesses: [Answer]) -> List<Bool> {
  proved require guesses.size <= puzzles.size and every puzzle in puzzles { is_fair(puzzle) }
  claim result == true_marks(puzzles, guesses)

  List.filled_by(guesses.size, index => guesses[index] == puzzles[index].truth())
}

spec fn true_marks(puzzles: [Puzzle], guesses: [Answer]) -> [Bool] {
  range_list(0, guesses.size).map(index => is_correct(puzzles[index], guesses[index]))
}

spec fn verdicts(game: Game) -> [Bool] {
  given = if game.phase is :judged | :over { game.index + 1 } else { game.index }
  true_marks(game.puzzles, game.guesses[..given])
}

// Whether each guess was right. One that's still being dyed is left out, so as not to spoil it.
pub fn Game.marks(self) -> List<Bool> {
  claim result == verdicts(self)

  marks_of(@puzzles, @guesses[..if @phase == :dyeing { @index } else { @guesses.size }])
}

pub fn Game.score(self) -> Int {
  claim result == verdicts(self).count(is_right => is_right)

  @marks().count(is_right => is_right)
}

// Like the score, these change with the verdict.
pub fn Game.lives_left(self) -> Int? {
  claim result == (if @id.mode == :climb { some(lives_after(verdicts(self))) } else { none })

  if @id.mode == :climb { lives.left(@marks()) } else { none }
}

// This is known as soon as the last guess is made, even if the player leaves during its dye.
pub fn Game.final_score(self) -> Int? {
  claim (result is not none) == is_finished(@id.mode, @puzzles, @guesses)
  claim if result is some(score) {
    score == true_marks(@puzzles, @guesses).count(is_right => is_right)
  }

  if not @has_finished() { return none }
  marks_of(@puzzles, @guesses).count(is_right => is_right)
}

// How long the knot is shown for, which is longer for a larger one. In a climb, a shape's first
// knot gets a second more and its third a second less.
pub fn Game.look_seconds(self) -> Int? {
  claim (result is none) == (@id.pace == :study)

  knots_before = rounds.of_question(@index % lives.questions_per_shape)
  extra = if @id.mode == :climb { 1 - knots_before } else { 0 }
  seconds = 3 + @puzzles[@index].knot.weave.tiles.size / 10 + extra
  match @id.pace {
    :glance => seconds
    :gaze => 2 * seconds
    :study => none
  }
}

// Only the prover uses this. Every game and climb can be played to its end, and won.
pub fn can_be_won(id: GameId) -> Bool {
  claim result

  var game = Game(id)
  size = if id.mode == :climb { 42 } else { 12 }
  for index in 0..size {
    invariant game.guesses.size == index
    invariant game.phase == (if index == size { Phase.over } else { Phase.ready })
    invariant every i in 0..index { is_correct(game.puzzles[i], game.guesses[i]) }

    truth = game.puzzles[index].truth()
    game.play(:look)
    game.play(:guess(truth))
    game.play(:judge)
    prove true_marks(game.puzzles, game.guesses).count(mark => not mark) == 0
    game.play(:next)
  }

  game.phase == :over and game.score() == size and (game.lives_left() else 3) == 3
}
