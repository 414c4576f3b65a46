import test_tabs { css }
import ./player { start_today }

with test_tabs

test "a round can be played with Enter and the digits" {
  tab = start_today()
  for key in ["3", "enter", "enter", "4", "2", "enter"] { tab.press(key) }

  expect tab.is_visible("Right: there are 4 ribbons.")
  for key in ["enter", "enter", "5", "1", "enter"] { tab.press(key) }

  expect tab.is_visible("Right: it split one ribbon in two.")
}

test "a held Enter stops at the verdict" {
  tab = start_today()
  tab.press("enter")
  tab.press("4")
  tab.key_down("enter")
  tab.key_repeat("enter")
  expect tab.is_visible("Right: there are 4 ribbons.")
}

test "a digit on another screen gives no answer" {
  tab = start_today()
  tab.click("Look")
  tab.click("Loom")
  tab.press("4")
  tab.back()
  expect tab.is_visible("Answer whenever you’re ready.")
}

test "Enter still moves on after a click on the knot" {
  tab = start_today()
  player.answer(tab, "4")
  tab.click(css(".picture"))
  tab.press("enter")
  expect tab.is_visible("Did that split a ribbon, or join two?")
}
