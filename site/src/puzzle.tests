import ./curves { distance_squared, middle }
import ./samples { cell, labels, ribbon_count }

// Works an answer out without the tracer.
pub fn model_answer(puzzle: Puzzle) -> Answer {
  weave = puzzle.knot.weave
  match puzzle.question {
    :count => :ribbons(ribbon_count(weave))
    :pins(pair) => {
      label_of = labels(weave)
      if label_of[cell(pair.first)] == label_of[cell(pair.second)] { :same } else { :different }
    }
    :change(_, before) => match ribbon_count(weave) - ribbon_count(before.weave) {
      1 => :split
      -1 => :join
      else => panic("the change neither split nor joined")
    }
  }
}

test "every question has the right answer among its choices" {
  set_time_limit(120s)
  puzzles = deal(each(0..12))
  expect puzzles.size == 12
  for index, puzzle in puzzles {
    expect puzzle.truth() == model_answer(puzzle) and puzzle.choices().has(puzzle.truth())
    if index % 2 == 1 {
      expect puzzle.question is :change(_, before) and before == puzzles[index - 1].knot
    }
  }
}

// The search for a round has no limit, so a plan that couldn't be met would hang the page.
test "every plan can be woven in every shape" {
  set_time_limit(120s)
  var rng = random.new(1)
  for shape in round_shapes {
    _ = weave_round(shape, Plan { count: 1, has_pins: false, effect: :split }, edit rng)
    for count in 2..=most_ribbons {
      for effect in Effect.all {
        round = weave_round(shape, Plan { count, has_pins: true, effect }, edit rng)
        (opening, follow_up) = (round.opening(true), round.follow_up())
        expect opening.knot.count() == count and model_answer(opening) == :same
        expect model_answer(follow_up)
          == (if effect == :split { Answer.split } else { Answer.join })
      }
    }
  }
}

test "no cutoff on the pins' distance does much better than a coin" {
  set_time_limit(120s)
  var rng = random.new(1), trials = List<(Int, Bool)>()
  pinned = deal(0).filter(puzzle => puzzle.question is :pins(_))
  shape = pinned[each(0..pinned.size)].shape
  for _ in 0..300 {
    puzzle = deal_round(shape, true, edit rng)[0]
    :pins(pair) = puzzle.question else panic("no pins")
    weave = puzzle.knot.weave
    gap = distance_squared(middle(weave, pair.first), middle(weave, pair.second))
    trials.push((gap, puzzle.truth() == :same))
  }

  // A fair coin's standard deviation in 300 tosses is under 9.
  for (cutoff, _) in trials {
    expect 123 <= trials.count(((gap, is_shared)) => (gap <= cutoff) == is_shared) <= 177
  }
}

test "every count comes up about as often, and so do splits and joins" {
  set_time_limit(120s)
  var rng = random.new(1)
  rounds = List.filled_by(200, _ => deal_round(:tablet, false, edit rng))
  for count in 1..=5 {
    expect 23 <= rounds.count(round => round[0].knot.count() == count) <= 57
  }

  expect 60 <= rounds.count(round => round[1].truth() == :join) <= 100
}

// A fair coin would be no use if every game, or every round of one, got the same toss.
test "over many games, the three pairs of pins get every run of answers about as often" {
  set_time_limit(5m)
  var runs = Map<List<Answer>, Int>()
  for seed in 0..160 {
    run = deal(seed).filter(puzzle => puzzle.question is :pins(_)).map(puzzle => puzzle.truth())
    runs.get_or_insert(run, 0) += 1
  }

  // Each is expected 20 times, with a standard deviation of just over 4.
  expect runs.size == 8 and runs.all((_, times) => 8 <= times <= 32)
}
