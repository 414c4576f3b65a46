import ./curves { distance_squared, middle }
import ./draft
import ./samples { cell, labels, ribbon_count }

// Works an answer out without the tracer.
pub fn model_answer(puzzle: Puzzle) -> Answer {
  weave = puzzle.knot.weave
  match puzzle.question {
    :count => :ribbons(ribbon_count(weave))
    :pins(pair) => {
      label_of = labels(weave)
      if label_of[cell(pair.first)] == label_of[cell(pair.second)] { :same } else { :different }
    }
    :change(_, before) => match ribbon_count(weave) - ribbon_count(before.weave) {
      1 => :split
      -1 => :join
      else => panic("the change neither split nor joined")
    }
  }
}

test "every question has the right answer among its choices" {
  set_time_limit(120s)
  puzzles = deal(each(0..12))
  expect puzzles.size == 12
  for index, puzzle in puzzles {
    expect puzzle.truth() == model_answer(puzzle) and puzzle.choices().has(puzzle.truth())
    if index % 2 == 1 {
      expect puzzle.question is :change(_, before) and before == puzzles[index - 1].knot
    }
  }
}

// The search for a round has no limit, so a plan that couldn't be met would hang the page.
test "every plan can be woven in every shape" {
  set_time_limit(120s)
  var rng = random.new(1)
  for shape in round_shapes {
    _ = weave_round(shape, Plan { count: 1, has_pins: false, effect: :split }, edit rng)
    for count in 2..=most_ribbons {
      for effect in Effect.all {
        round = weave_round(shape, Plan { count, has_pins: true, effect }, edit rng)
        (opening, follow_up) = (round.opening(true), round.follow_up())
        expect opening.knot.count() == count and model_answer(opening) == :same
        expect model_answer(follow_up)
          == (if effect == :split { Answer.split } else { Answer.join })
      }
    }
  }
}

test "no cutoff on the pins' distance does much better than a coin" {
  set_time_limit(120s)
  var rng = random.new(1), trials = List<(Int, Bool)>()
  shape = Shape.all[each(0..Shape.all.size)]
  for _ in 0..300 {
    puzzle = deal_round(shape, true, edit rng)[0]
    :pins(pair) = puzzle.question else panic("no pins")
    weave = puzzle.knot.weave
    gap = distance_squared(middle(weave, pair.first), middle(weave, pair.second))
    trials.push((gap, puzzle.truth() == :same))
  }

  // A fair coin's standard deviation in 300 tosses is under 9.
  for (cutoff, _) in trials {
    expect 123 <= trials.count(((gap, is_shared)) => (gap <= cutoff) == is_shared) <= 177
  }
}

test "every count comes up about as often, and so do splits and joins" {
  set_time_limit(120s)
  var rng = random.new(1)
  rounds = List.filled_by(200, _ => deal_round(:tablet, false, edit rng))
  for count in 1..=5 {
    expect 23 <= rounds.count(round => round[0].knot.count() == count) <= 57
  }

  expect 60 <= rounds.count(round => round[1].truth() == :join) <= 100
}

// A fair coin would be no use if every game, or every round of one, got the same toss.
test "over many games, the three pairs of pins get every run of answers about as often" {
  set_time_limit(5m)
  var runs = Map<List<Answer>, Int>()
  for seed in 0..160 {
    run = deal(seed).filter(puzzle => puzzle.question is :pins(_)).map(puzzle => puzzle.truth())
    runs.get_or_insert(run, 0) += 1
  }

  // Each is expected 20 times, with a standard deviation of just over 4.
  expect runs.size == 8 and runs.all((_, times) => 8 <= times <= 32)
}

fn code(puzzle: Puzzle) -> Text { draft.code(puzzle.shape, puzzle.knot.weave) }

test "a climb has three knots of each shape, with the right answers and no knot twice" {
  set_time_limit(5m)
  puzzles = deal_climb(each(0, 77, 99_999_999))
  titles = ["Tablet", "Band", "Cross", "Panel", "Border", "Carpet page", "Frontispiece"]
  expect puzzles.size == 42 and Set.of(puzzles.map(code)).size == 42
  for index, puzzle in puzzles {
    expect puzzle.shape.title == titles[index / 6]
    expect puzzle.truth() == model_answer(puzzle) and puzzle.choices().has(puzzle.truth())
    expect match puzzle.question {
      :count => index % 4 == 0
      :pins(_) => index % 4 == 2
      :change(_, before) => index % 2 == 1 and before == puzzles[index - 1].knot
    }
  }
}

// A round of a climb has to avoid at most four knots of its shape. Those can't rule out all of five
// rounds that share no knot, so its search can always end. A tablet of five ribbons has the fewest.
test "every plan can be woven five times in every shape of a climb, with no knot twice" {
  set_time_limit(5m)
  var rng = random.new(1)
  (shape, count) = (climb_shapes[3 * each(0..7)], each(1..=5))
  for effect in Effect.all {
    if count == 1 and effect == :join { continue }
    var earlier = List<Puzzle>()
    for _ in 0..5 {
      plan = Plan { count, has_pins: count > 1, effect }
      round = weave_round(shape, plan, edit rng, earlier: earlier)
      earlier += [round.opening(true), round.follow_up()]
    }

    expect Set.of(earlier.map(code)).size == 10
  }
}

test "a knot that's been dealt is woven again with the same answers" {
  set_time_limit(120s)
  (seed, repeated) = (each(0..4), each(0, 1))
  var first_rng = random.new(seed), second_rng = random.new(seed)
  first = deal_round(:tablet, true, edit first_rng)
  second = deal_round(:tablet, true, edit second_rng, earlier: [first[repeated]])
  expect not second.map(code).has(code(first[repeated]))
  expect second.map(puzzle => (puzzle.knot.count(), puzzle.truth()))
    == first.map(puzzle => (puzzle.knot.count(), puzzle.truth()))
}

// A climb and a game can share a small knot by chance, as any two games can.
test "over many climbs, the answers are as even as a game's, and the game's don't foretell them" {
  set_time_limit(5m)
  climbs = List.filled_by(60, seed => deal_climb(seed))
  for puzzles in climbs { expect Set.of(puzzles.map(code)).size == 42 }

  // Each of these allows three standard deviations.
  answers = climbs.flat_map(puzzles => puzzles.map(puzzle => puzzle.truth()))
  for count in 1..=5 {
    expect 101 <= answers.count(answer => answer == :ribbons(count)) <= 163
  }

  expect 263 <= answers.count(answer => answer == :same) <= 337
  foretold = List.filled_by(60, seed => climbs[seed][0].truth() == deal(seed)[0].truth())
  expect 3 <= foretold.count(is_same => is_same) <= 21
}
