import test_tabs { css, open_blank_tab, wait }
import ./player {
  answer, finish_with_nine_right, go_on, open, play_through, rush_through, start, start_today,
}
import ./saves { store_games }

with test_tabs

// Today's first knot has four ribbons, of 20, 8, 24 and 8 segments. Its follow-up halves the third.

test "the verdict and the score wait for the dye" {
  tab = start_today()
  tab.click("Look")
  tab.click("4")
  wait(1600ms)
  expect tab.count(css(".dyed")) == 2 and tab.count(css(".tally button")) == 2
  expect tab.is_visible("0 right") and tab.is_visible("How many ribbons?")
  wait(3s)
  expect tab.texts(css(".tally b")) == ["20", "8", "24", "8"]
  expect tab.is_visible("1 right") and tab.is_visible("Right: there are 4 ribbons.")
  expect tab.has_text(css(".prompt"), "60 segments make 4 ribbons.")
  expect tab.attribute(css(".breaks"), "d") == "M80,80h80M200,40v80M240,80h80M160,80v80M240,80v80"
}

test "a wrong guess scores nothing, and a split is dyed in two colors" {
  tab = start_today()
  answer(tab, "3")
  expect tab.is_visible("Not quite: there are 4 ribbons.") and tab.is_visible("0 right")
  go_on(tab)
  answer(tab, "Split one")
  expect tab.is_visible("You said “Split one”. The knot had 4, and now has 5 ribbons.")
  expect tab.texts(css(".tally b")) == ["12", "12"]
  expect tab.texts(css(".tally span")).sorted() == ["Orchil", "Saffron"]
  expect tab.count(css(".wrong:nth-child(1), .right:nth-child(2)")) == 2
}

test "a chip shows its ribbon alone, until it's pressed again or the question changes" {
  tab = start_today()
  answer(tab, "4")
  tab.click("Woad, 8 segments")
  expect tab.count(css(".dyed")) == 1
  tab.click("Woad, 8 segments")
  expect tab.count(css(".dyed")) == 4
  tab.click("Woad, 8 segments")
  go_on(tab)
  answer(tab, "Split one")
  expect tab.count(css(".dyed")) == 2
}

test "only a look with no clock says to answer whenever you're ready" {
  (pace, advice) = each(
    ("glance", "Answer now, or once it’s covered."),
    ("gaze", "Answer now, or once it’s covered."),
    ("study", "Answer whenever you’re ready."),
  )

  tab = open("/?game=77&pace={pace}")
  tab.click("Look")
  expect tab.texts(css("hgroup p")) == [advice]
}

test "a chip that shows its name says that it counts segments" {
  set_time_limit(120s)
  tab = open("/?game=77&pace=gaze")
  rush_through(tab, 9)
  answer(tab, "Split one")
  expect tab.texts(css(".tally button")) == ["Weld 8 segments", "Verdigris 10 segments"]
  tab.resize(390, 800)
  expect tab.texts(css(".tally button")) == ["8", "10"]
}

test "with reduced motion, the dye arrives at once" {
  tab = open_blank_tab()
  tab.set_reduced_motion(true)
  tab.visit("/")
  start(tab, "Play today’s knots")
  for label in ["Look", "4"] { tab.click(label) }

  expect tab.count(css(".dyed")) == 4 and tab.is_visible("1 right")
}

test "each kind of answer has its own verdict" {
  tab = start_today()
  for (guess, verdict) in [
    ("4", "Right: there are 4 ribbons."),
    ("Joined two", "Not quite: it split one ribbon in two."),
    ("Same ribbon", "Not quite: the pins are on different ribbons."),
    ("Split one", "Right: it split one ribbon in two."),
    ("1", "Not quite: there are 2 ribbons."),
    ("Split one", "Right: it split one ribbon in two."),
    ("Same ribbon", "Right: the pins share a ribbon."),
    ("Joined two", "Right: it joined two ribbons."),
  ] {
    answer(tab, guess)
    expect tab.texts(css("h2")) == [verdict]
    go_on(tab)
  }
}

test "a knot of one ribbon has its own verdict, in the color of its mark" {
  (guess, verdict, color) = each(("1", "Right", "success"), ("2", "Not quite", "danger"))
  tab = open("/?game=99999999")
  play_through(tab, ["5", "Joined two", "Different ribbons", "Split one"])
  answer(tab, guess)
  expect tab.texts(css("h2.{color}")) == ["{verdict}: it’s all one ribbon."]
}

// A player gets there by jumping through the browser's history. A test can only go back one step,
// so it has the first game forgotten.
test "going straight from one game to another carries no dye into the look" {
  tab = start_today()
  finish_with_nine_right(tab)
  start(tab, "Play fresh knots")
  for label in ["Look", "1"] { tab.click(label) }

  wait(10s)
  expect tab.count(css(".dyed")) > 0
  store_games(tab, [])
  tab.back()
  tab.click("Look")
  expect tab.count(css(".trail")) == 4 and tab.count(css(".dyed")) == 0
}
