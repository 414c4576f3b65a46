// Playing knots that have been seen at another pace is allowed, but it's marked.
import test_tabs { css }
import ./player { challenge, expect_perfect, lately, open, play_right, rush_through }

with test_tabs

const glance = "/?game=77&pace=glance"
const study = "/?game=77&pace=study"

test "a game that was learned at Study is marked at Glance, and the Study game isn't" {
  set_time_limit(120s)
  tab = open(study)
  play_right(tab)
  tab.visit(glance)
  play_right(tab)
  expect_perfect(tab, "Glance", true)
  tab.reload()
  expect_perfect(tab, "Glance", true)
  [_, marks, link] = challenge(tab) else panic("not three lines")
  expect marks == "◆◆ ◆◆ ◆◆ ◆◆ ◆◆ ◆◆" and link.ends_with(glance)
  tab.visit("/")
  expect lately(tab) == ["Your latest scores at Glance: 12 (replay)", "Clear history"]
  tab.click("Study, no clock")
  expect lately(tab) == ["Your latest scores at Study: 12", "Clear history"]
  tab.visit(study)
  expect_perfect(tab, "Study", false)
}

test "neither opening a game nor playing another seed makes a replay" {
  set_time_limit(120s)
  tab = open(study)
  tab.visit("/?game=78&pace=gaze")
  rush_through(tab, 12)
  expect tab.count(css(".results")) == 1
  tab.visit(glance)
  play_right(tab)
  expect_perfect(tab, "Glance", false)
}

test "a look at a knot that's already been answered doesn't make a replay" {
  set_time_limit(120s)
  tab = open(glance)
  play_right(tab, until: 2)
  tab.visit(study)
  tab.click("Look")
  tab.visit(glance)
  play_right(tab, from: 2)
  expect_perfect(tab, "Glance", false)
  tab.visit(study)
  for label in ["3", "Skip the dye", "Change one junction"] { tab.click(label) }

  play_right(tab, from: 1)
  expect_perfect(tab, "Study", true)
}

test "a look in another tab between a question and its follow-up makes a replay" {
  set_time_limit(120s)
  (first, following) = (open(glance), open(glance))
  play_right(first, until: 1)
  open(study).click("Look")
  play_right(first, from: 1)
  for tab in [first, following] { expect_perfect(tab, "Glance", true) }
}

test "a replay is marked even when there's no room to save it" {
  set_time_limit(120s)
  tab = open(study)
  tab.click("Look")
  tab.visit(glance)
  tab.set_storage_full(true)
  play_right(tab)
  expect_perfect(tab, "Glance", true)
}
