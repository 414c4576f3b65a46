import test_tabs { css, wait }
import ./player { answer, finish_with_nine_right, go_on, start_today }

with test_tabs

test "a reload keeps the guesses, and gives no second look" {
  tab = start_today()
  expect tab.address() == "/?game=20270301&pace=gaze"
  tab.click("Look")
  tab.click("4")
  tab.reload()
  expect tab.is_visible("1 right") and tab.is_visible("Did that split a ribbon, or join two?")
  tab.click("Look")
  tab.reload()
  expect tab.is_visible("Time’s up. What’s your best guess?")
}

test "leaving a look and coming back neither wins time nor loses it" {
  tab = start_today()
  tab.click("Look")
  wait(3500ms)
  tab.back()
  wait(20s)
  tab.click("Carry on from knot 1")
  wait(1s)
  expect tab.texts(css(".fuse")) == ["4 s"]
}

test "a finished game's score is kept under its pace" {
  tab = start_today()
  finish_with_nine_right(tab)
  tab.visit("/")
  expect tab.texts(css(".lately > *")) == ["Your latest scores at Gaze: 9"]
  tab.click("Glance, 4 to 10 s")
  expect tab.count(css(".lately > *")) == 0
  tab.visit("/?game=20270301")
  expect tab.is_visible("9 of 12")
}

test "a tab that's behind doesn't undo another's progress" {
  (ahead, behind, other) = (start_today(), start_today(), player.open("/?game=7&pace=study"))
  answer(ahead, "4")
  other.click("Look")
  behind.click("Look")
  ahead.reload()
  other.reload()
  expect ahead.is_visible("1 right") and other.is_visible("Answer whenever you’re ready.")
}

test "a game can be played when nothing can be saved" {
  tab = start_today()
  tab.set_storage_full(true)
  answer(tab, "4")
  expect tab.is_visible("1 right")
}

test "a broken link leads to the first screen" {
  tab = player.open(each("/?game=-1", "/?game=100000000", "/?game=knot"))
  expect tab.is_visible("Play today’s knots")
}
