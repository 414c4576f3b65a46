// The questions in a game, which all follow from its seed.
import json { Json }
import random { Rng }
import ./change { Effect }
import ./designer { design, toss }
import ./grid { Junction }
import ./knot { Knot }
import ./pins { Pins, place }
import ./shapes { Shape }

pub const most_ribbons = 5
pub const round_shapes: List<Shape> = [:tablet, :band, :cross, :panel, :border, :carpet]

// How many knots are passed over for want of a tidy follow-up, before any follow-up will do.
const most_untidy_knots = 5

pub type Question = count | pins(Pins) | change(junction: Junction, before: Knot)
pub type Answer = ribbons(Int) | same | different | split | join
pub Answer is Json

pub data Puzzle { shape: Shape, knot: Knot, question: Question }

// No answer is stored. It's read from the traced ribbons, which are also what's drawn.
pub fn Puzzle.truth(self) -> Answer {
  match @question {
    :count => :ribbons(@knot.count())
    :pins(pair) => if pair.share_a_ribbon(@knot) { :same } else { :different }
    :change(_, before) => if @knot.count() > before.count() { :split } else { :join }
  }
}

pub fn Puzzle.choices(self) -> List<Answer> {
  match @question {
    :count => List.filled_by(most_ribbons, index => Answer.ribbons(index + 1))
    :pins(_) => [:same, :different]
    :change(_, _) => [:split, :join]
  }
}

// Each round is a knot and then its follow-up. Counting and pins take turns.
pub fn deal(seed: Int) -> List<Puzzle> {
  claim result.size == 2 * round_shapes.size

  // Links rely on a seed giving the same numbers in every release of Stet, which promises that of
  // `below`, `float` and `shuffle`, but not of these.
  claim never uses Rng.chance
  claim never uses Rng.between

  var rng = random.new(seed), puzzles = List<Puzzle>()
  for index, shape in round_shapes { puzzles += deal_round(shape, index % 2 == 1, edit rng) }

  puzzles
}

// A round's answers. `should_share` is none if it has no pins.
data Plan { count: Int, should_share: Bool?, effect: Effect }

// The answers are drawn before the search for a knot, so one that's hard to weave is no rarer.
fn deal_round(shape: Shape, has_pins: Bool, edit rng: Rng) -> List<Puzzle> {
  fewest = if has_pins { 2 } else { 1 }
  count = fewest + rng.below(most_ribbons - fewest + 1)
  should_share = if has_pins { some(toss(edit rng)) } else { none }
  effect = if count == 1 or toss(edit rng) { Effect.split } else { Effect.join }
  (opening, follow_up) = weave_round(shape, Plan { count, should_share, effect }, edit rng)
  [opening, follow_up]
}

fn weave_round(shape: Shape, plan: Plan, edit rng: Rng) -> (Puzzle, Puzzle) {
  var untidy = 0
  loop {
    knot = design(shape, plan.count, edit rng)
    var question = Question.count
    if plan.should_share is some(should_share) {
      pair = place(knot, rng.below(Int.max_value()), should_share) else continue
      question = :pins(pair)
    }

    found = change.find(knot, plan.effect, edit rng) else continue
    if untidy < most_untidy_knots and not change.is_tidy(found.after) {
      untidy += 1
      continue
    }

    follow_up = Puzzle { shape, knot: found.after, question: :change(found.junction, knot) }
    return (Puzzle { shape, knot, question }, follow_up)
  }
}
