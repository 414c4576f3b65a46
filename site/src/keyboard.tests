import random
import test_tabs { css, open_tab }
import ./player { answer, press_keys, start_today }

with test_tabs

test "a round can be played with Enter and the digits" {
  tab = start_today()
  press_keys(tab, ["3", "enter", "enter", "4", "2", "enter"])
  expect tab.is_visible("Right: there are 4 ribbons.")
  press_keys(tab, ["enter", "enter", "5", "1", "enter"])
  expect tab.is_visible("Right: it split one ribbon in two.")
}

test "a held Enter stops at the verdict" {
  tab = start_today()
  tab.press("enter")
  tab.press("4")
  tab.key_down("enter")
  tab.key_repeat("enter")
  expect tab.is_visible("Right: there are 4 ribbons.")
}

test "a digit on another screen gives no answer" {
  tab = start_today()
  tab.click("Look")
  tab.click("Loom")
  tab.press("4")
  tab.back()
  expect tab.is_visible("Answer now, or once it’s covered.")
}

test "Enter still moves on after a click on the knot" {
  tab = start_today()
  answer(tab, "4")
  tab.click(css(".picture"))
  tab.press("enter")
  expect tab.is_visible("Did that split a ribbon, or join two?")
}

test "through a whole game, clicks beside the controls make no difference to the keys" {
  set_time_limit(5m)
  var rng = random.new(each(0..2))
  places: List<Text> = [".picture", "h2", ".score"]
  steady = open_tab("/?game=1&pace=study")
  fidgety = open_tab("/?game=1&pace=study", browser: "laptop")
  while steady.count(css(".results")) == 0 {
    if rng.chance(0.5) { fidgety.click(css(places[rng.below(places.size)])) }
    key = if rng.chance(0.7) { "enter" } else { "1" }
    for tab in [steady, fidgety] { tab.press(key) }

    expect fidgety.texts(css(".round, hgroup")) == steady.texts(css(".round, hgroup"))
  }
}

test "Enter on another control works just that control" {
  tab = start_today()
  answer(tab, "4")
  tab.press_in(each("Woad, 8 segments", "How it works"), "enter")
  expect tab.count(css(`dialog, [aria-pressed="true"]`)) == 1 and tab.count(css("h2.success")) == 1
}
