import test_tabs { css, open_tab, wait }

with test_tabs

test "the title's border is dyed one ribbon at a time" {
  tab = open_tab("/")
  tab.set_frame_rate(5)
  wait(600ms)
  expect tab.count(css(".trail")) == 4 and tab.count(css(".dyed")) == 1
  wait(12s)
  expect tab.count(css(".dyed")) == 4 and tab.count(css(".drop")) == 0
}
