import test_tabs { css }
import ./player { expect_results_in_view, finish_with_nine_right, open, play_right, start_today }

with test_tabs

test "the end shows the score, and each knot with its marks" {
  tab = start_today()
  finish_with_nine_right(tab)
  expect tab.texts(css("h2")) == ["9 of 12"]
  expect tab.texts(css("h3")) == [
    "Tablet, 4 ribbons",
    "Band, 5 ribbons",
    "Cross, 2 ribbons",
    "Panel, 2 ribbons",
    "Border, 3 ribbons",
    "Carpet page, 3 ribbons",
  ]
  expect tab.texts(css("li:nth-child(1) .mark")) == ["Count wrong", "Junction right"]
  expect tab.texts(css("li:nth-child(4) .mark")) == ["Pins right", "Junction wrong"]
  expect tab.count(css("li:nth-child(2) .dyed")) == 5
  tab.click("Play fresh knots")
  expect tab.is_visible("Knot 1 of 6") and tab.is_visible("0 right")
}

test "the next game is at the same pace" {
  tab = open("/?game=20270301&pace=study")
  finish_with_nine_right(tab)
  tab.click("Play fresh knots")
  expect tab.is_visible("Count the separate closed loops. Take your time.")
}

test "the score and both buttons are in view without scrolling" {
  set_time_limit(5m)
  (width, height) = each((390, 750), (1280, 800))
  tab = open("/?game=77")
  tab.resize(width, height)
  play_right(tab)
  expect tab.is_visible("12 of 12")
  expect_results_in_view(tab, width, height)
}
