// What the game says about a question, a result, earlier play or the loom, and its notices. A view
// words only its own controls and pictures, and text that's always there, such as the help.
import ./diary { Entry, Score }
import ./game { Game, Mode, Pace }
import ./puzzle { Answer, Puzzle }
import ./rounds

const most_scores = 5

pub fn ribbons(count: Int) -> Text { count.with_noun("ribbon", "ribbons") }

fn knot_number(question_index: Int) -> Int { rounds.of_question(question_index) + 1 }

fn replay_mark(is_replay: Bool) -> Str {
  if is_replay { " (replay)" } else { "" }
}

// ---- A question

pub const weaving = "Weaving the knots…"

pub fn which_knot(game: Game) -> Text {
  "Knot {knot_number(game.index)} of {rounds.count(game.puzzles.size)}"
}

pub fn lives(left: Int) -> Text { left.with_noun("life", "lives") }

pub fn score_so_far(game: Game) -> Text { "{game.score()} right" }

pub fn question(puzzle: Puzzle) -> Text {
  match puzzle.question {
    :count => "How many ribbons?"
    :pins(_) => "Are the two pins on one ribbon?"
    :change(_, _) => "Did that split a ribbon, or join two?"
  }
}

pub fn your_guess(guess: Answer) -> Text { "You said “{label(guess)}”." }

// What's said below the question or its verdict.
pub fn commentary(game: Game) -> Text {
  puzzle = game.puzzles[game.index]
  match game.phase {
    :ready => briefing(puzzle, game.look_seconds())
    :looking if game.id.pace == :study => "Answer whenever you’re ready."
    :looking => "Answer now, or once it’s covered."
    :covered => "Time’s up. What’s your best guess?"
    :dyeing => "Here comes the dye…"
    :judged | :over => explanation(puzzle)
  }
}

// What's said before the knot is uncovered.
fn briefing(puzzle: Puzzle, seconds: Int?) -> Text {
  task_words = match puzzle.question {
    :count => "Count the separate closed loops."
    :pins(_) => "Follow the ribbon from either pin."
    :change(_, _) => "It’s the same knot, but the ringed junction changes."
  }

  if seconds is some(limit) {
    "{task_words} You get {limit} seconds."
  } else {
    "{task_words} Take your time."
  }
}

pub fn label(answer: Answer) -> Text {
  match answer {
    :ribbons(count) => "{count}"
    :same => "Same ribbon"
    :different => "Different ribbons"
    :split => "Split one"
    :join => "Joined two"
  }
}

pub fn verdict(guess: Answer, truth: Answer) -> Text {
  fact = match truth {
    :ribbons(1) => "it’s all one ribbon"
    :ribbons(count) => "there are {count} ribbons"
    :same => "the pins share a ribbon"
    :different => "the pins are on different ribbons"
    :split => "it split one ribbon in two"
    :join => "it joined two ribbons"
  }

  if guess == truth { "Right: {fact}." } else { "Not quite: {fact}." }
}

fn explanation(puzzle: Puzzle) -> Text {
  count = ribbons(puzzle.knot.count())
  if puzzle.question is :change(_, before) {
    return "The knot had {before.count()}, and now has {count}."
  }

  segments = puzzle.knot.ribbons.sum(ribbon => ribbon.steps.size)
  "{segments} segments make {count}. The gold lines are the hidden breaks."
}

pub fn next_label(game: Game) -> Text {
  if game.has_finished() { return "See your score" }
  if rounds.is_opening(game.index) { "Change one junction" } else { "Next knot" }
}

// ---- The results

pub const replay = "A replay: you had already seen some of these knots at another pace."

pub fn final_score(game: Game) -> Text { "{game.score()} of {game.puzzles.size}" }

// Guessing scores about five.
table rating(score: Int) -> Str {
  12      => "Flawless. The monks of Kells would have kept you."
  10..=11 => "An illuminator’s eye. Hardly a ribbon got past you."
  8..=9   => "A steady scribe. You’re following the thread."
  6..=7   => "A promising apprentice. Try using the knot’s symmetry."
  else    => "The knots won this time. Look for small loops first."
}

pub fn ending(game: Game) -> Text {
  left = game.lives_left() else return rating(game.score())
  if left > 0 { return "You reached the top." }
  "Your climb ended at the {game.puzzles[game.index].shape.title}."
}

pub table fresh_label(mode: Mode) -> Str {
  :game  => "Play fresh knots"
  :climb => "Fresh climb"
}

pub fn knot_title(puzzle: Puzzle) -> Text { "{puzzle.shape.title}, {ribbons(puzzle.knot.count())}" }

pub fn opening_label(puzzle: Puzzle) -> Str {
  if puzzle.question is :count { "Count" } else { "Pins" }
}

// A result to send to a friend, which gives no answer away.
pub fn challenge(game: Game) -> Text {
  var marks = ""
  for index, is_right in game.marks() {
    if index > 0 and rounds.is_opening(index) { marks.add(" ") }
    marks.add(if is_right { "◆" } else { "◇" })
  }

  result_words = "{final_score(game)} at {game.id.pace.title}"
  title = if game.id.mode == :climb { "How Many Ribbons climb" } else { "How Many Ribbons" }
  "{title}: {result_words}{replay_mark(game.is_replay)}\n{marks}\n"
}

// ---- Earlier play

pub fn latest_scores(pace: Pace, scores: [Score]) -> Text {
  latest = scores[..min(scores.size, most_scores)]
  listed = latest.map(score => "{score.points}{replay_mark(score.is_replay)}")
  "Your latest scores at {pace.title}: {listed.join(", ")}"
}

pub fn best_climb(pace: Pace, best: Int) -> Text { "Your best climb at {pace.title}: {best}" }

pub fn offer(entry: Entry) -> Text {
  verb = if entry.mode == :climb { "Carry on climbing" } else { "Carry on" }
  "{verb} from knot {knot_number(entry.guesses.size)}"
}

pub const clear_question =
  "Clear your latest scores and the offer to carry on? Your best climbs stay."

// ---- The loom and links

// `added` is how many ribbons were gained, if a junction has just been changed.
pub table loom_remark(added: Int?, count: Int) -> Str {
  none    | 1 => "Press any junction to change it. Can you split the ribbon?"
  none    | _ => "Press any junction to change it. Can you make it all one ribbon?"
  some(0) | _ => "That rerouted a ribbon, but neither split it nor joined it."
  some(1) | _ => "That split a ribbon in two."
  _       | 1 => "That joined the last two. It’s one endless ribbon."
  _       | _ => "That joined two ribbons."
}

pub const damaged_link = "That link is damaged, so this is another knot."
pub const copied = "Copied. Paste it to a friend."
pub const not_copied = "This browser wouldn’t copy it. Share the page’s address instead."
