fn answer(edit game: Game, guess: Answer) {
  for move in [Move.look, Move.guess(guess), Move.judge, Move.next] { game.play(move) }
}

test "a guess counts once, and only after the dye has run" {
  var game = Game(1, :gaze)
  truth = game.puzzles[0].truth()
  game.play(:guess(truth))
  expect game.phase == :ready
  game.play(:look)
  game.play(:guess(:split))
  expect game.phase == :looking
  game.play(:guess(truth))
  game.play(:guess(truth))
  expect game.guesses == [truth] and game.score() == 0
  game.play(:judge)
  expect game.score() == 1
}

test "a game ends after twelve questions, with looks as long as its pace says" {
  pace = each(Pace.glance, Pace.gaze)
  var game = Game(1, pace), looks = List<Int>()
  for index in 0..12 {
    looks.push(game.look_seconds() else 0)
    (truth, choices) = (game.puzzles[index].truth(), game.puzzles[index].choices())
    answer(edit game, choices.filter(choice => (choice == truth) == (index < 5))[0])
  }

  expect game.phase == :over and game.score() == 5
  expect pace.hint == "{looks.min() else 0} to {looks.max() else 0} s"
}
