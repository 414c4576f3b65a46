import test_tabs { css, open_tab, wait }

with test_tabs

test "the title's border is dyed one ribbon at a time" {
  tab = open_tab("/")
  tab.set_frame_rate(5)
  wait(600ms)
  expect tab.count(css(".trail")) == 4 and tab.count(css(".dyed")) == 1
  wait(12s)
  expect tab.count(css(".dyed")) == 4 and tab.count(css(".drop")) == 0
}

test "the help shows what one break does, and keeps its keys from the game" {
  tab = open_tab("/?game=1&pace=study")
  tab.click("Look")
  tab.click("How it works")
  expect tab.texts(css("dialog b")).sorted() == ["1 ribbon", "1 ribbon", "2 ribbons"]
  tab.press("1")
  tab.click("Got it")
  expect tab.count(css("dialog")) == 0 and tab.is_visible("Answer whenever you’re ready.")
}
