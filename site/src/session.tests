import test_tabs { css, wait }
import ./player { answer, finish_with_nine_right, go_on, lately, start_today, times_up }

with test_tabs

test "a reload keeps the guesses, and gives no second look" {
  tab = start_today()
  expect tab.address() == "/?game=20270301&pace=gaze"
  tab.click("Look")
  tab.click("4")
  tab.reload()
  expect tab.is_visible("1 right") and tab.is_visible("Did that split a ribbon, or join two?")
  tab.click("Look")
  tab.reload()
  expect tab.is_visible(times_up)
}

test "a finished game's score is kept under its pace" {
  tab = start_today()
  finish_with_nine_right(tab)
  tab.visit("/")
  expect lately(tab) == ["Your latest scores at Gaze: 9", "Clear history"]
  tab.click("Glance, 4 to 10 s")
  expect lately(tab).is_empty()
  tab.visit("/?game=20270301")
  expect tab.is_visible("9 of 12")
}

test "a tab that's behind doesn't undo another's progress" {
  (ahead, behind, other) = (start_today(), start_today(), player.open("/?game=7&pace=study"))
  answer(ahead, "4")
  other.click("Look")
  behind.click("Look")
  ahead.reload()
  other.reload()
  expect ahead.is_visible("1 right") and other.is_visible("Answer whenever you’re ready.")
}

const shared_game = "/?game=5&pace=glance"

test "a second tab can't guess again at a question that the first has answered" {
  (first, second) = (player.open(shared_game), player.open(shared_game))
  first.click("Look")
  second.press("enter")
  first.click("1")
  first.click("Skip the dye")
  expect first.is_visible("Not quite: there are 2 ribbons.")
  second.press("2")
  for tab in [first, second] {
    tab.reload()
    expect tab.texts(css(".score")) == ["0 right"]
    expect tab.texts(css("h2")) == ["Did that split a ribbon, or join two?"]
    expect tab.is_visible("Look")
  }
}

test "moving on in one tab doesn't give back a look that another has used" {
  first = player.open(shared_game)
  answer(first, "1")
  second = player.open(shared_game)
  second.click("Look")
  wait(5s)
  expect first.is_visible("Not quite: there are 2 ribbons.")
  first.click("Change one junction")
  second.reload()
  for tab in [first, second] {
    expect tab.is_visible(times_up) and not tab.is_visible("Look")
  }
}

test "a look goes to just one of the tabs that offered it, for its whole length" {
  (first, second) = (player.open(shared_game), player.open(shared_game))
  first.click("Look")
  wait(3500ms)
  expect first.count(css(".trail")) == 2
  expect second.count(css(".trail")) == 0 and not second.is_visible("Look")
}

test "a key that does nothing doesn't make its game the latest" {
  (idle, latest) = (player.open(shared_game), start_today())
  latest.click("Look")
  idle.press("1")
  latest.visit("/")
  latest.click("Carry on from knot 1")
  expect latest.address() == "/?game=20270301&pace=gaze"
}

test "a game can be played when nothing can be saved" {
  tab = start_today()
  tab.set_storage_full(true)
  answer(tab, "4")
  expect tab.is_visible("1 right")
}

test "a whole game can be played with no room to save it" {
  tab = start_today()
  tab.set_storage_full(true)
  finish_with_nine_right(tab)
  expect tab.texts(css("h2")) == ["9 of 12"]
}

test "guesses that couldn't be saved aren't undone, and are saved once there's room" {
  tab = start_today()
  answer(tab, "4")
  tab.set_storage_full(true)
  go_on(tab)
  answer(tab, "Split one")
  go_on(tab)
  tab.set_storage_full(false)
  tab.click("Look")
  tab.reload()
  expect tab.is_visible("2 right") and tab.is_visible(times_up)
}

test "a broken link leads to the first screen" {
  tab = player.open(each("/?game=-1", "/?game=100000000", "/?game=knot"))
  expect tab.is_visible("Play today’s knots")
}
