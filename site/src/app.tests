import test_tabs { css, open_blank_tab, open_tab, wait }
import ./player { expect_in_window, press_keys, question_keys, rush_through }

with test_tabs

test "the title's border is dyed one ribbon at a time" {
  tab = open_tab("/")
  tab.set_frame_rate(5)
  wait(600ms)
  expect tab.count(css(".trail")) == 4 and tab.count(css(".dyed")) == 1
  wait(12s)
  expect tab.count(css(".dyed")) == 4 and tab.count(css(".drop")) == 0
}

test "the second half of a double click on Look gives no answer" {
  tab = open_tab("/?game=1&pace=study")
  look = tab.bounding_box("Look")
  tab.double_click("Look")
  expect tab.bounding_box("3").overlaps(look)
  expect tab.is_visible("Answer whenever you’re ready.")
}

test "a phone shows the knot and its answers together, whichever way it's held" {
  tab = open_tab("/?game=1&pace=study")
  tab.click("Look")
  for (width, height) in [(360, 640), (740, 360)] {
    tab.resize(width, height)
    (knot, answers) = (tab.bounding_box(css(".picture")), tab.bounding_box(css(".choices")))
    expect answers.y + answers.height <= F64(height) and not answers.overlaps(knot)
    expect not tab.overflows_horizontally(css("html"))
  }
}

test "a small phone doesn't scroll the top of the knot away, or cut off an answer" {
  tab = open_blank_tab()
  tab.resize(320, 440)
  tab.visit("/?game=1")
  tab.press("enter")
  box = tab.bounding_box(css(each(".ribbons", ".choices > :first-child")))
  expect box.x >= 0.0 and box.y >= 0.0
}

test "in windows of many sizes, every look shows the whole knot and all its answers" {
  set_time_limit(5m)
  tab = open_tab("/?game=1&pace=study")
  tab.set_frame_rate(4)
  (width, height) = (each(320, 560, 700), each(400, 470, 660))
  tab.resize(width, height)
  for _ in 0..12 {
    tab.click("Look")
    expect_in_window(tab, ".picture > .ribbons, .choices button", width, height)
    press_keys(tab, question_keys[1..])
  }
}

test "five chips with their words leave the knot and the next button in the window" {
  set_time_limit(120s)
  tab = open_tab("/?game=77&pace=study")
  tab.set_frame_rate(4)
  rush_through(tab, 8)
  press_keys(tab, question_keys[..3])
  for (width, height) in [(800, 360), (844, 390), (800, 500), (1280, 400)] {
    tab.resize(width, height)
    expect tab.count(css(".tally button")) == 5 and tab.has_text(css(".tally"), "segments")
    expect_in_window(tab, ".picture > .ribbons, .controls button", width, height)
  }
}

test "nothing breaks when the page is used at random" {
  set_time_limit(5m)
  tab = open_tab(each("/", "/?game=3&pace=glance", "/?climb=3&pace=glance", "/?loom="))
  tab.set_frame_rate(4)
  tab.run_random_steps(60)
}

test "the help shows what one break does, and keeps its keys from the game" {
  tab = open_tab("/?game=1&pace=study")
  tab.click("Look")
  tab.click("How it works")
  expect tab.texts(css("dialog b")).sorted() == ["1 ribbon", "1 ribbon", "2 ribbons"]
  tab.press("1")
  tab.click("Got it")
  expect tab.count(css("dialog")) == 0 and tab.is_visible("Answer whenever you’re ready.")
}
