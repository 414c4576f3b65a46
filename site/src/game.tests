import ./samples { climb_id, game_id, pick_answer }

fn answer(edit game: Game, guess: Answer) {
  for move in [Move.look, Move.guess(guess), Move.judge, Move.next] { game.play(move) }
}

test "a guess counts once, and only after the dye has run" {
  var game = Game(game_id(1, :gaze))
  truth = game.puzzles[0].truth()
  game.play(:guess(truth))
  expect game.phase == :ready
  game.play(:look)
  game.play(:guess(:split))
  expect game.phase == :looking
  game.play(:guess(truth))
  game.play(:guess(truth))
  expect game.guesses == [truth] and game.score() == 0
  game.play(:judge)
  expect game.score() == 1
}

test "a game ends after twelve questions, with looks as long as its pace says" {
  pace = each(Pace.glance, Pace.gaze)
  var game = Game(game_id(1, pace)), looks = List<Int>()
  for index in 0..12 {
    looks.push(game.look_seconds() else 0)
    answer(edit game, pick_answer(game.puzzles[index], index < 5))
  }

  expect game.phase == :over and game.score() == 5
  expect pace.hint == "{looks.min() else 0} to {looks.max() else 0} s"
}

test "a climb has the same knots at each pace, and its looks shorten on each shape" {
  set_time_limit(120s)
  (pace, factor) = each((Pace.glance, 1), (Pace.gaze, 2), (Pace.study, 0))
  var game = Game(climb_id(77, pace))
  expect game.puzzles == deal_climb(77)
  for middle in [4, 4, 6, 7, 8, 10, 11] {
    for seconds in [middle + 1, middle + 1, middle, middle, middle - 1, middle - 1] {
      expect (game.look_seconds() else 0) == factor * seconds and game.lives_left() == 3
      answer(edit game, pick_answer(game.puzzles[game.index], true))
    }
  }

  expect game.phase == :over and game.score() == 42
}

test "the guess that loses the last life finishes a climb, but still gets its dye and verdict" {
  var game = Game(climb_id(77, :gaze))
  for is_right in [true, false, true, false] {
    answer(edit game, pick_answer(game.puzzles[game.index], is_right))
  }

  game.play(:look)
  game.play(:guess(pick_answer(game.puzzles[4], false)))
  expect game.phase == :dyeing and game.lives_left() == 1 and game.final_score() == 2
  game.play(:judge)
  expect game.phase == :judged and game.lives_left() == 0
  game.play(:next)
  answer(edit game, :split)
  expect game.phase == :over and game.index == 4 and game.guesses.size == 5
}

test "a climb that's restored ignores any guesses after its last life" {
  var game = Game(climb_id(77, :gaze))
  game.restore(
    List.filled(3, Answer.ribbons(0)) + game.puzzles[3..].map(it => it.truth()),
    true,
    false,
  )
  expect game.phase == :over and game.marks() == [false, false, false] and game.lives_left() == 0
}
