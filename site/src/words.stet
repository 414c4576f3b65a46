// What the game says.
import ./puzzle { Answer, Puzzle }

pub fn question(puzzle: Puzzle) -> Text {
  match puzzle.question {
    :count => "How many ribbons?"
    :pins(_) => "Are the two pins on one ribbon?"
    :change(_, _) => "Did that split a ribbon, or join two?"
  }
}

// What's said before the knot is uncovered.
pub fn briefing(puzzle: Puzzle, seconds: Int?) -> Text {
  task_words = match puzzle.question {
    :count => "Count the separate closed loops."
    :pins(_) => "Follow the ribbon from either pin."
    :change(_, _) => "It’s the same knot, but the ringed junction changes."
  }

  if seconds is some(limit) {
    "{task_words} You get {limit} seconds."
  } else {
    "{task_words} Take your time."
  }
}

pub fn label(answer: Answer) -> Text {
  match answer {
    :ribbons(count) => "{count}"
    :same => "Same ribbon"
    :different => "Different ribbons"
    :split => "Split one"
    :join => "Joined two"
  }
}

pub fn verdict(guess: Answer, truth: Answer) -> Text {
  fact = match truth {
    :ribbons(1) => "it’s all one ribbon"
    :ribbons(count) => "there are {count} ribbons"
    :same => "the pins share a ribbon"
    :different => "the pins are on different ribbons"
    :split => "it split one ribbon in two"
    :join => "it joined two ribbons"
  }

  if guess == truth { "Right: {fact}." } else { "Not quite: {fact}." }
}

pub fn explanation(puzzle: Puzzle) -> Text {
  ribbons = puzzle.knot.count().with_noun("ribbon", "ribbons")
  if puzzle.question is :change(_, before) {
    return "The knot had {before.count()}, and now has {ribbons}."
  }

  segments = puzzle.knot.ribbons.sum(ribbon => ribbon.steps.size)
  "{segments} segments make {ribbons}. The gold lines are the hidden breaks."
}
