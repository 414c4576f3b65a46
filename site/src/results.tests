import test_tabs { css }
import ./player {
  expect_results_in_view, finish_with_nine_right, open, play_right, play_through, start_today,
  summary,
}
import ./puzzle { deal }
import ./samples { pick_answer }
import ./words

with test_tabs

test "the end shows the score, and each knot with its marks" {
  tab = start_today()
  finish_with_nine_right(tab)
  expect tab.texts(css("h2")) == ["9 of 12"]
  expect tab.texts(css("h3")) == [
    "Tablet, 4 ribbons",
    "Band, 5 ribbons",
    "Cross, 2 ribbons",
    "Panel, 2 ribbons",
    "Border, 3 ribbons",
    "Carpet page, 3 ribbons",
  ]
  expect tab.texts(css("li:nth-child(1) .mark")) == ["Count wrong", "Junction right"]
  expect tab.texts(css("li:nth-child(4) .mark")) == ["Pins right", "Junction wrong"]
  expect tab.count(css("li:nth-child(2) .dyed")) == 5
  tab.click("Play fresh knots")
  expect tab.is_visible("Knot 1 of 6") and tab.is_visible("0 right")
}

test "the next game is at the same pace" {
  tab = open("/?game=20270301&pace=study")
  finish_with_nine_right(tab)
  tab.click("Play fresh knots")
  expect tab.is_visible("Count the separate closed loops. Take your time.")
}

test "the score and both buttons are in view without scrolling" {
  set_time_limit(5m)
  (width, height) = each((390, 750), (1280, 800))
  tab = open("/?game=77")
  tab.resize(width, height)
  play_right(tab)
  expect tab.is_visible("12 of 12")
  expect_results_in_view(tab, width, height)
}

test "each score has its rating" {
  set_time_limit(120s)
  (scores, rating) = each(
    ((12, 12), "Flawless. The monks of Kells would have kept you."),
    ((11, 10), "An illuminator’s eye. Hardly a ribbon got past you."),
    ((9, 8), "A steady scribe. You’re following the thread."),
    ((7, 6), "A promising apprentice. Try using the knot’s symmetry."),
    ((5, 0), "The knots won this time. Look for small loops first."),
  )

  score = each(scores.0, scores.1)
  (tab, puzzles) = (open("/?game=77"), deal(77))
  play_through(tab, List.filled_by(12, at => words.label(pick_answer(puzzles[at], at < score))))
  expect summary(tab) == ["{score} of 12", rating]
}
