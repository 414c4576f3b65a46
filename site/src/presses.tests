// Clicks and keys that come too soon to have been meant for what's on show.
import test_tabs { BrowserTab, css, open_blank_tab, wait }
import ./player {
  answer, lately, open, play_right, play_through, press_keys, progress, question_keys,
}

with test_tabs

fn click_controls(tab: BrowserTab) { tab.click(css(".controls button:first-child")) }

test "clicking again while a climb opens uses nothing, and a later click starts the look" {
  set_time_limit(120s)
  tab = open("/")
  tab.click(each("Today’s climb", "Fresh climb"))
  for gap in [0ms, 0ms, 200ms] {
    wait(gap)
    click_controls(tab)
  }

  expect progress(tab) == ["Knot 1 of 21", "3 lives", "0 right"] and tab.is_visible("Look")
  tab.reload()
  expect progress(tab) == ["Knot 1 of 21", "3 lives", "0 right"] and tab.is_visible("Look")
  tab.back()
  expect tab.address() == "/" and lately(tab).is_empty()
  tab.click("Today’s climb")
  wait(1s)
  tab.click("Look")
  expect tab.is_visible("Answer now, or once it’s covered.")
}

test "Enter pressed again after Carry on climbing or Fresh climb uses nothing" {
  set_time_limit(120s)
  tab = open("/?climb=77")
  play_through(tab, ["1", "Joined two"])
  tab.visit("/")
  tab.press_in("Carry on climbing from knot 2", "enter")
  press_keys(tab, ["enter", "1"])
  expect progress(tab) == ["Knot 2 of 21", "2 lives", "1 right"] and tab.is_visible("Look")
  wait(1s)
  play_through(tab, ["Same ribbon", "Split one", "4"])
  expect tab.is_visible("2 of 42")
  tab.press_in("Fresh climb", "enter")
  wait(300ms)
  tab.press("enter")
  expect progress(tab) == ["Knot 1 of 21", "3 lives", "0 right"] and tab.is_visible("Look")
}

fn saved(tab: BrowserTab) -> List<Text?> {
  tab.stored_keys(:local).sorted().map(key => tab.stored(:local, key))
}

// Nothing changes in the next half second, whatever is pressed and whenever it's let go.
fn expect_half_second(tab: BrowserTab) {
  (words, diary) = (tab.texts(css(".prompt p, .controls")), saved(tab))
  for gap in [0ms, 100ms, 250ms, 149ms] {
    wait(gap)
    press_keys(tab, ["enter", "space", "1"])
    click_controls(tab)
    tab.press("enter")

    // This leaves no button with the focus.
    tab.click(css(".picture"))
    tab.press("enter")
    expect tab.texts(css(".prompt p, .controls")) == words and saved(tab) == diary
  }

  wait(1ms)
  click_controls(tab)
  expect tab.texts(css(".prompt p, .controls")) != words
}

test "whichever button opens a game or a climb, presses count after just half a second" {
  set_time_limit(120s)
  tab = open("/")
  tab.click(each("Play today’s knots", "Play fresh knots", "Today’s climb", "Fresh climb"))
  expect_half_second(tab)
}

test "the results' button opens a game that waits half a second too" {
  set_time_limit(120s)
  tab = open("/?game=77")
  play_right(tab)
  tab.click("Play fresh knots")
  expect_half_second(tab)
}

// With no reload, the tab still has the game, at just the point where it was left.
test "wherever a game or a climb was left, carrying on waits half a second" {
  set_time_limit(5m)
  (mode, steps, is_reloaded) = (each("game", "climb"), each(1..=4), each(false, true))
  tab = open("/?{mode}=77")
  press_keys(tab, question_keys[..steps])
  tab.click("Play")
  if is_reloaded { tab.reload() }
  tab.click(css(".lately a"))
  expect_half_second(tab)
}

test "a press that's held through the half second doesn't count when it's let go, or repeats" {
  tab = open("/?game=77")
  for label in ["Look", "Play", "Carry on from knot 1"] { tab.click(label) }

  key = each(none, some("enter"), some("space"), some("1"))
  tab.focus("1")
  tab.hover("1")
  if key is some(held) { tab.key_down(held) } else { tab.pointer_down() }
  wait(1s)
  if key is some(held) {
    tab.key_repeat(held)
    tab.key_up(held)
  } else {
    tab.pointer_up()
  }

  expect tab.is_visible("Answer now, or once it’s covered.")
  tab.click("1")
  expect tab.is_visible("Skip the dye")
}

test "a game that's opened by its address or by Back takes a press at once" {
  tab = open("/?game=77")
  for label in ["Look", "Loom"] { tab.click(label) }

  tab.back()
  tab.press("3")
  expect tab.is_visible("Skip the dye")
}

fn let_the_dye_end(tab: BrowserTab) {
  expect tab.is_visible("Skip the dye")
  for _ in 0..200 {
    if tab.count(css(".breaks")) == 0 { wait(100ms) }
  }
}

test "a late press on Skip the dye doesn't skip the verdict" {
  set_time_limit(120s)
  tab = open("/?game=77")
  for label in ["Look", "3"] { tab.click(label) }

  let_the_dye_end(tab)
  wait(100ms)
  click_controls(tab)
  wait(200ms)
  tab.press("enter")
  expect tab.is_visible("Right: there are 3 ribbons.") and tab.count(css(".dyed")) == 3
  wait(700ms)
  tab.click("Change one junction")
  answer(tab, "Split one")
  tab.click("Next knot")
  expect tab.is_visible("Knot 2 of 6")
}

test "whichever verdict the dye ends at, presses count after just half a second" {
  set_time_limit(120s)
  tab = open("/?game=77")

  // These are a count, a follow-up, pins and the last question.
  play_right(tab, until: each(0, 1, 2, 11))
  press_keys(tab, ["enter", "1"])
  let_the_dye_end(tab)
  expect_half_second(tab)
}

test "with reduced motion, a verdict can be left at once" {
  tab = open_blank_tab()
  tab.set_reduced_motion(true)
  tab.visit("/?game=77")
  press_keys(tab, ["enter", "3", "enter"])
  expect tab.is_visible("Did that split a ribbon, or join two?")
}
