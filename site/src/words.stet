// What the game says.
import ./diary { Score }
import ./game { Game, Pace }
import ./puzzle { Answer, Puzzle }
import ./rounds

pub fn question(puzzle: Puzzle) -> Text {
  match puzzle.question {
    :count => "How many ribbons?"
    :pins(_) => "Are the two pins on one ribbon?"
    :change(_, _) => "Did that split a ribbon, or join two?"
  }
}

// What's said before the knot is uncovered.
pub fn briefing(puzzle: Puzzle, seconds: Int?) -> Text {
  task_words = match puzzle.question {
    :count => "Count the separate closed loops."
    :pins(_) => "Follow the ribbon from either pin."
    :change(_, _) => "It’s the same knot, but the ringed junction changes."
  }

  if seconds is some(limit) {
    "{task_words} You get {limit} seconds."
  } else {
    "{task_words} Take your time."
  }
}

pub fn label(answer: Answer) -> Text {
  match answer {
    :ribbons(count) => "{count}"
    :same => "Same ribbon"
    :different => "Different ribbons"
    :split => "Split one"
    :join => "Joined two"
  }
}

pub fn verdict(guess: Answer, truth: Answer) -> Text {
  fact = match truth {
    :ribbons(1) => "it’s all one ribbon"
    :ribbons(count) => "there are {count} ribbons"
    :same => "the pins share a ribbon"
    :different => "the pins are on different ribbons"
    :split => "it split one ribbon in two"
    :join => "it joined two ribbons"
  }

  if guess == truth { "Right: {fact}." } else { "Not quite: {fact}." }
}

pub fn explanation(puzzle: Puzzle) -> Text {
  count = ribbons(puzzle.knot.count())
  if puzzle.question is :change(_, before) {
    return "The knot had {before.count()}, and now has {count}."
  }

  segments = puzzle.knot.ribbons.sum(ribbon => ribbon.steps.size)
  "{segments} segments make {count}. The gold lines are the hidden breaks."
}

pub fn ribbons(count: Int) -> Text { count.with_noun("ribbon", "ribbons") }

// Guessing scores about five.
table rating(score: Int) -> Str {
  12      => "Flawless. The monks of Kells would have kept you."
  10..=11 => "An illuminator’s eye. Hardly a ribbon got past you."
  8..=9   => "A steady scribe. You’re following the thread."
  6..=7   => "A promising apprentice. Try using the knot’s symmetry."
  else    => "The knots won this time. Look for small loops first."
}

pub fn ending(game: Game) -> Text {
  left = game.lives_left() else return rating(game.score())
  if left > 0 { return "You reached the top." }
  "Your climb ended at the {game.puzzles[game.index].shape.title}."
}

pub fn best_climb(pace: Pace, best: Int) -> Text { "Your best climb at {pace.title}: {best}" }

fn replay_mark(is_replay: Bool) -> Str {
  if is_replay { " (replay)" } else { "" }
}

pub fn score(scored: Score) -> Text { "{scored.points}{replay_mark(scored.is_replay)}" }

// A result to send to a friend, which gives no answer away.
pub fn challenge(game: Game) -> Text {
  var marks = ""
  for index, is_right in game.marks() {
    if index > 0 and rounds.is_opening(index) { marks.add(" ") }
    marks.add(if is_right { "◆" } else { "◇" })
  }

  result_words = "{game.score()} of {game.puzzles.size} at {game.id.pace.title}"
  title = if game.id.mode == :climb { "How Many Ribbons climb" } else { "How Many Ribbons" }
  "{title}: {result_words}{replay_mark(game.is_replay)}\n{marks}\n"
}
