// A climb's lives, which follow from whether each of its guesses was right.

const most_lives = 3
pub const questions_per_shape = 6

// A wrong guess costs a life, and six right on one shape give one back, unless none was left.
pub spec fn lives_after(marks: [Bool]) -> Int {
  claim 0 <= result <= 3

  // Nothing but a wrong guess costs a life, and none costs more than one.
  claim result >= 3 - marks.count(mark => not mark)

  is_right = marks.last() else return 3
  before = lives_after(marks[..marks.size - 1])
  if before == 0 { return 0 }
  if not is_right { return before - 1 }
  is_perfect = marks.size % 6 == 0 and every i in marks.size - 6..marks.size { marks[i] }
  if is_perfect and before < 3 { before + 1 } else { before }
}

pub fn left(marks: [Bool]) -> Int {
  claim result == lives_after(marks)

  var lives = most_lives, has_slipped = false
  for index, is_right in marks {
    // The loop keeps step with the rule, and remembers whether this shape has had a wrong guess.
    invariant lives == lives_after(marks[..index])
    invariant if lives > 0 and index % 6 != 0 {
      has_slipped == any i in index / 6 * 6..index { not marks[i] }
    }

    if index % questions_per_shape == 0 { has_slipped = false }
    if lives == 0 { continue }
    if not is_right {
      lives -= 1
      has_slipped = true
    } else if (index + 1) % questions_per_shape == 0 and not has_slipped {
      lives = min(lives + 1, most_lives)
    }
  }

  lives
}
