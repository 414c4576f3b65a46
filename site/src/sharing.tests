import test_tabs { open_tab }
import ./player { answer, finish_with_nine_right, open, start_today }

with test_tabs

test "a challenge has the score, and gives a friend the same knots" {
  tab = start_today()
  finish_with_nine_right(tab)
  tab.click("Challenge a friend")
  expect tab.is_visible("Copied. Paste it to a friend.")
  [score, marks, link] = (tab.copied() else "").lines() else panic("not three lines")
  expect score == "How Many Ribbons: 9 of 12 at Gaze" and marks == "◇◆ ◆◆ ◆◆ ◆◇ ◆◆ ◆◇"
  friend = open_tab("/?{link.cut('?').1 else ""}", browser: "phone")
  answer(friend, "4")
  expect friend.is_visible("Right: there are 4 ribbons.")
}

test "the loom's link has the latest change" {
  tab = open("/?loom=tablet-xxxxxxxxxxxxxxxxxxxxxx")
  tab.click("Junction 1, crossing")
  tab.click("Copy link")
  link = tab.copied() else ""
  expect link.starts_with("http") and link.ends_with("/?loom=tablet-wxxxxxxxxxxxxxxxxxxxxx")
}
