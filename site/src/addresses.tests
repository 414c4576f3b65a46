import test_tabs { css, open_blank_tab }
import ./player { hide_for, open }

with test_tabs

// Two weeks on it's 09:00 UTC on March 15, which is still the day before in Honolulu.
test "today's game goes by the player's date" {
  (zone, seed) =
    each(("Asia/Tokyo", 20270315), ("Europe/Dublin", 20270315), ("Pacific/Honolulu", 20270314))
  tab = open_blank_tab()
  tab.set_time_zone(zone)
  tab.visit("/")
  hide_for(tab, 14 * 24h)
  tab.click("Play today’s knots")
  expect tab.address() == "/?game={seed}&pace=gaze"
}

test "fresh knots are another game each time" {
  tab = open("/")
  var seen = Set<Text>()
  for _ in 0..3 {
    tab.click("Play fresh knots")
    seen.add(tab.address())
    tab.back()
  }

  expect seen.size == 3
}

test "a pace that isn't known is Gaze" {
  tab = open("/?game=77&pace=fast")
  expect tab.is_visible("Count the separate closed loops. You get 8 seconds.")
  for label in ["Look", "2"] { tab.click(label) }

  expect tab.is_visible("You said “2”. Here comes the dye…")
  tab.visit("/?game=77&pace=gaze")
  expect tab.is_visible("Did that split a ribbon, or join two?")
}

test "a damaged game's number doesn't give way to a climb's" {
  expect open("/?game=abc&climb=77").is_visible("Play today’s knots")
}

test "an address with both a game and a knot opens the loom" {
  tab = open("/?game=77&loom=tablet-xxxxxxxxxxxxxxxxxxxxxx")
  expect tab.texts(css(".loom hgroup > *"))
    == ["1 ribbon", "Press any junction to change it. Can you split the ribbon?"]
}
