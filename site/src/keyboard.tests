import test_tabs { css, open_tab }
import ./player { start_today }

with test_tabs

test "a round can be played with Enter and the digits" {
  tab = start_today()
  for key in ["3", "enter", "enter", "4", "2", "enter"] { tab.press(key) }

  expect tab.is_visible("Right: there are 4 ribbons.")
  for key in ["enter", "enter", "5", "1", "enter"] { tab.press(key) }

  expect tab.is_visible("Right: it split one ribbon in two.")
}

test "a held Enter stops at the verdict" {
  tab = start_today()
  tab.press("enter")
  tab.press("4")
  tab.key_down("enter")
  tab.key_repeat("enter")
  expect tab.is_visible("Right: there are 4 ribbons.")
}

test "a digit on another screen gives no answer" {
  tab = start_today()
  tab.click("Look")
  tab.click("Loom")
  tab.press("4")
  tab.back()
  expect tab.is_visible("Answer whenever you’re ready.")
}

test "Enter still moves on after a click on the knot" {
  tab = start_today()
  player.answer(tab, "4")
  tab.click(css(".picture"))
  tab.press("enter")
  expect tab.is_visible("Did that split a ribbon, or join two?")
}

type Press = enter | digit | click(place: u8)
type Presses = List<Press> where it.size <= 30

test "clicks beside the controls make no difference to what the keys do" (presses: Presses) {
  set_time_limit(5m)
  places: List<Text> = [".picture", "h2", ".score"]
  steady = open_tab("/?game=1&pace=study")
  fidgety = open_tab("/?game=1&pace=study", browser: "laptop")
  for each_press in presses {
    match each_press {
      :enter => for tab in [steady, fidgety] { tab.press("enter") }
      :digit => for tab in [steady, fidgety] { tab.press("1") }
      :click(place) => fidgety.click(css(places[Int(place) % places.size]))
    }

    expect fidgety.texts(css(".round, hgroup")) == steady.texts(css(".round, hgroup"))
  }
}

test "Enter on another control works just that control" {
  tab = start_today()
  player.answer(tab, "4")
  tab.press_in(each("Woad, 8 segments", "How it works"), "enter")
  expect tab.count(css(`dialog, [aria-pressed="true"]`)) == 1 and tab.count(css("h2.success")) == 1
}
