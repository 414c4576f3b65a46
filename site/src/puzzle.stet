// The questions in a game or a climb, which all follow from its seed.
import json { Json }
import random { Rng }
import ./change { Change, Effect, has_effect }
import ./designer { design, toss }
import ./grid { Junction }
import ./knot { Knot }
import ./pins { Candidates, Pins, are_joined, are_twins, candidates, is_fair_choice }
import ./shapes { Shape }

pub const most_ribbons = 5
pub const round_shapes: List<Shape> = [:tablet, :band, :cross, :panel, :border, :carpet]

pub const climb_shapes: List<Shape> =
  (round_shapes + [Shape.frontispiece]).flat_map(shape => [shape, shape, shape])

// This is added to a climb's seed, and is beyond every game's.
const climb_offset = 100_000_000

// How many knots are passed over for want of a tidy follow-up, before any follow-up will do.
const most_untidy_knots = 5

pub type Question = count | pins(Pins) | change(junction: Junction, before: Knot)
pub type Answer = ribbons(Int) | same | different | split | join
pub Answer is Json

pub data Puzzle { shape: Shape, knot: Knot, question: Question }

// The question has an answer among its choices, and the pins' distance doesn't tell which.
pub spec fn is_fair(puzzle: Puzzle) -> Bool {
  knot = puzzle.knot
  match puzzle.question {
    :count => 1 <= knot.ribbons.size <= 5
    :pins(pair) => any twin: Pins { are_twins(knot, pair, twin) }
    :change(junction, before) =>
      has_effect(before, junction, knot, :split) or has_effect(before, junction, knot, :join)
  }
}

spec fn is_round(shape: Shape, has_pins: Bool, opening: Puzzle, follow_up: Puzzle) -> Bool {
  is_fair(opening)
    and is_fair(follow_up)
    and opening.shape == shape
    and follow_up.shape == shape
    and opening.knot.weave.tiles == shape.tiles()
    and (if has_pins { opening.question is :pins(_) } else { opening.question is :count })
    and follow_up.question is :change(_, before)
    and identical(before, opening.knot)
}

// Each of six rounds is a knot and then its follow-up. Counting and pins take turns.
pub spec fn is_whole_game(puzzles: [Puzzle]) -> Bool { has_rounds(puzzles, round_shapes, 6) }

pub spec fn is_whole_climb(puzzles: [Puzzle]) -> Bool { has_rounds(puzzles, climb_shapes, 21) }

spec fn has_rounds(puzzles: [Puzzle], shapes: [Shape], rounds: Int) -> Bool {
  puzzles.size == 2 * rounds
    and (every puzzle in puzzles { is_fair(puzzle) })
    and every round in 0..rounds {
      is_round(shapes[round], round % 2 == 1, puzzles[2 * round], puzzles[2 * round + 1])
    }
}

spec fn are_alike(one: Knot, other: Knot) -> Bool {
  one.ribbons.size == other.ribbons.size
    and one.weave.tiles == other.weave.tiles
    and every junction in one.weave.junctions() {
      one.weave.joint(junction) == other.weave.joint(junction)
    }
}

spec fn is_new(knot: Knot, earlier: [Puzzle]) -> Bool {
  every puzzle in earlier { not are_alike(puzzle.knot, knot) }
}

// No knot comes twice, whether to open a round or as a follow-up.
spec fn has_no_repeats(puzzles: [Puzzle]) -> Bool {
  every later in 0..puzzles.size {
    every earlier in 0..later { not are_alike(puzzles[earlier].knot, puzzles[later].knot) }
  }
}

pub spec fn is_correct(puzzle: Puzzle, answer: Answer) -> Bool {
  knot = puzzle.knot
  match (puzzle.question, answer) {
    (:count, :ribbons(count)) => knot.ribbons.size == count
    (:pins(pair), :same) => are_joined(knot, pair.first, pair.second)
    (:pins(pair), :different) => not are_joined(knot, pair.first, pair.second)
    (:change(_, before), :split) => knot.ribbons.size == before.ribbons.size + 1
    (:change(_, before), :join) => knot.ribbons.size == before.ribbons.size - 1
    else => false
  }
}

// No answer is stored. It's read from the traced ribbons, which are also what's drawn.
pub fn Puzzle.truth(self) -> Answer {
  claim if is_fair(self) {
    every answer: Answer { is_correct(self, answer) == (answer == result) }
  }

  match @question {
    :count => :ribbons(@knot.count())
    :pins(pair) => if pair.share_a_ribbon(@knot) { :same } else { :different }
    :change(_, before) => if @knot.count() > before.count() { :split } else { :join }
  }
}

pub fn Puzzle.choices(self) -> List<Answer> {
  claim if is_fair(self) { result.has(@truth()) }

  match @question {
    :count => List.filled_by(most_ribbons, index => Answer.ribbons(index + 1))
    :pins(_) => [:same, :different]
    :change(_, _) => [:split, :join]
  }
}

// Questions of one kind offer the same choices in the same order, whatever their answers are.
pub proof fn choices_give_nothing_away(one: Puzzle, other: Puzzle) {
  require (one.question, other.question) is (:count, :count)
    | (:pins(_), :pins(_))
    | (:change(_, _), :change(_, _))
  claim one.choices() == other.choices()
}

pub fn deal(seed: Int) -> List<Puzzle> {
  claim is_whole_game(result)

  // Links rely on a seed giving the same numbers in every release of Stet, which promises that of
  // `below`, `float` and `shuffle`, but not of these.
  claim never uses Rng.chance
  claim never uses Rng.between

  var rng = random.new(seed), puzzles = List<Puzzle>()
  for index, shape in round_shapes {
    invariant has_rounds(puzzles, round_shapes, index)

    puzzles += deal_round(shape, index % 2 == 1, edit rng)
  }

  puzzles
}

pub fn deal_climb(seed: Int) -> List<Puzzle> {
  claim is_whole_climb(result) and has_no_repeats(result)
  claim never uses Rng.chance
  claim never uses Rng.between

  var rng = random.new(i128(seed) + climb_offset), puzzles = List<Puzzle>()
  for index, shape in climb_shapes {
    invariant has_rounds(puzzles, climb_shapes, index) and has_no_repeats(puzzles)

    puzzles += deal_round(shape, index % 2 == 1, edit rng, earlier: puzzles)
  }

  puzzles
}

// The answers are drawn before the search for a knot, so one that's hard to weave is no rarer.
// Neither is one that has few knots, since a repeat is woven again with the same answers.
fn deal_round(shape: Shape, has_pins: Bool, edit rng: Rng, earlier: [Puzzle] = []) -> List<Puzzle> {
  claim result.size == 2 and is_round(shape, has_pins, result[0], result[1])
  claim is_new(result[0].knot, earlier) and is_new(result[1].knot, earlier)

  fewest = if has_pins { 2 } else { 1 }
  count = fewest + rng.below(most_ribbons - fewest + 1)
  should_share = has_pins and toss(edit rng)
  effect = if count == 1 or toss(edit rng) { Effect.split } else { Effect.join }
  round = weave_round(shape, Plan { count, has_pins, effect }, edit rng, earlier: earlier)
  [round.opening(should_share), round.follow_up()]
}

// What the search is told. The pins' coin isn't here, so it can't sway which knot or places are
// kept.
data Plan { count: Int, has_pins: Bool, effect: Effect }

// A round whose second pin, if it has pins, could still go in either place.
type Round { shape: Shape, knot: Knot, places: Candidates?, change: Change }
  claim if @places is some(places) { is_fair_choice(@knot, places) }

fn Round.opening(self, should_share: Bool) -> Puzzle {
  question = if @places is some(places) {
    Question.pins(places.pick(should_share))
  } else {
    Question.count
  }

  Puzzle { shape: @shape, knot: @knot, question }
}

fn Round.follow_up(self) -> Puzzle {
  Puzzle { shape: @shape, knot: @change.after, question: :change(@change.junction, @knot) }
}

// The coin changes the answer, but not the knot, the first pin or how far apart the pins are drawn.
pub proof fn distance_gives_nothing_away(round: Round) {
  require round.places is not none

  spec heads = round.opening(true)
  spec tails = round.opening(false)
  claim heads.truth() == :same and tails.truth() == :different
  claim identical(heads.knot, tails.knot)
  claim heads.question is :pins(one)
    and tails.question is :pins(other)
    and are_twins(heads.knot, one, other)
}

fn is_among(knot: Knot, puzzles: [Puzzle]) -> Bool {
  claim result == not is_new(knot, puzzles)

  puzzles.any(puzzle => {
    weave = puzzle.knot.weave
    puzzle.knot.count() == knot.count()
      and weave.tiles == knot.weave.tiles
      and weave.junctions().all(junction => weave.joint(junction) == knot.weave.joint(junction))
  })
}

fn weave_round(shape: Shape, plan: Plan, edit rng: Rng, earlier: [Puzzle] = []) -> Round {
  claim result.shape == shape and result.knot.weave.tiles == shape.tiles()
  claim result.knot.count() == plan.count and (result.places is not none) == plan.has_pins
  claim has_effect(result.knot, result.change.junction, result.change.after, plan.effect)
  claim is_new(result.knot, earlier) and is_new(result.change.after, earlier)

  var untidy = 0
  loop {
    knot = design(shape, plan.count, edit rng)
    places = if plan.has_pins { candidates(knot, rng.below(Int.max_value())) } else { none }
    if plan.has_pins and places is none { continue }
    found = change.find(knot, plan.effect, edit rng) else continue
    if is_among(knot, earlier) or is_among(found.after, earlier) { continue }
    if untidy < most_untidy_knots and not change.is_tidy(found.after) {
      untidy += 1
      continue
    }

    return Round { shape, knot, places, change: found }
  }
}
