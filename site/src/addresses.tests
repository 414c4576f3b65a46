import test_tabs { open_blank_tab }
import ./player { hide_for, open }

with test_tabs

// Two weeks on it's 09:00 UTC on March 15, which is still the day before in Honolulu.
test "today's game goes by the player's date" {
  (zone, seed) =
    each(("Asia/Tokyo", 20270315), ("Europe/Dublin", 20270315), ("Pacific/Honolulu", 20270314))
  tab = open_blank_tab()
  tab.set_time_zone(zone)
  tab.visit("/")
  hide_for(tab, 14 * 24h)
  tab.click("Play today’s knots")
  expect tab.address() == "/?game={seed}&pace=gaze"
}

test "fresh knots are another game each time" {
  tab = open("/")
  var seen = Set<Text>()
  for _ in 0..3 {
    tab.click("Play fresh knots")
    seen.add(tab.address())
    tab.back()
  }

  expect seen.size == 3
}
