// Clicks and keys that come too soon to have been meant for what's on show.
import test_tabs { BrowserTab, css, wait }
import ./player { answer, go_on, open }

with test_tabs

fn top(tab: BrowserTab) -> List<Text> { tab.texts(css(".play header p")) }

fn click_controls(tab: BrowserTab) { tab.click(css(".controls button:first-child")) }

test "clicking again while a climb opens uses nothing, and a later click starts the look" {
  set_time_limit(120s)
  tab = open("/")
  tab.click(each("Today’s climb", "Fresh climb"))
  for gap in [0ms, 0ms, 200ms] {
    wait(gap)
    click_controls(tab)
  }

  expect top(tab) == ["Knot 1 of 21", "3 lives", "0 right"] and tab.is_visible("Look")
  tab.reload()
  expect top(tab) == ["Knot 1 of 21", "3 lives", "0 right"] and tab.is_visible("Look")
  tab.back()
  expect tab.address() == "/" and tab.count(css(".lately > *")) == 0
  tab.click("Today’s climb")
  wait(1s)
  tab.click("Look")
  expect tab.is_visible("Answer now, or once it’s covered.")
}

test "Enter pressed again after Carry on climbing or Fresh climb uses nothing" {
  set_time_limit(120s)
  tab = open("/?climb=77")
  for label in ["1", "Joined two"] {
    answer(tab, label)
    go_on(tab)
  }

  tab.visit("/")
  tab.press_in("Carry on climbing from knot 2", "enter")
  for key in ["enter", "1"] { tab.press(key) }

  expect top(tab) == ["Knot 2 of 21", "2 lives", "1 right"] and tab.is_visible("Look")
  wait(1s)
  for label in ["Same ribbon", "Split one", "4"] {
    answer(tab, label)
    go_on(tab)
  }

  expect tab.is_visible("2 of 42")
  tab.press_in("Fresh climb", "enter")
  wait(300ms)
  tab.press("enter")
  expect top(tab) == ["Knot 1 of 21", "3 lives", "0 right"] and tab.is_visible("Look")
}
