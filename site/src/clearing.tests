// Clearing the history from the first screen.
import test_tabs { BrowserTab, css, open_tab }
import ./player {
  clear_history, expect_nothing_at_any_pace, lately, open, play_right, play_through, progress,
  rush_through, start, times_up,
}
import ./saves { open_with, perfect, store_games }

with test_tabs

const game_77 = "/?game=77&pace=gaze"

fn look_and_leave(tab: BrowserTab, seed: Int) {
  tab.visit("/?game={seed}")
  tab.click("Look")
  tab.click("Play")
}

test "the offer goes, and no older one takes its place" {
  set_time_limit(120s)
  tab = open("/")
  expect not tab.is_visible("Clear history")
  for seed in [5, 6] { look_and_leave(tab, seed) }

  expect lately(tab) == ["Carry on from knot 1", "Clear history"]
  clear_history(tab)
  expect lately(tab).is_empty()
  tab.reload()
  expect lately(tab).is_empty()
}

test "Cancel and Escape change nothing, and Clear lasts through a reload" {
  set_time_limit(120s)
  tab = open(game_77)
  play_right(tab)
  tab.click("Play")
  for is_escape in [false, true] {
    tab.click("Clear history")
    expect tab.is_visible(
      "Clear your latest scores and the offer to carry on? Your best climbs stay."
    )
    expect tab.texts(css("dialog button")).sorted() == ["Cancel", "Clear"]
    if is_escape { tab.press("escape") } else { tab.click("Cancel") }
    expect tab.count(css("dialog")) == 0
    expect lately(tab) == ["Your latest scores at Gaze: 12", "Clear history"]
  }

  clear_history(tab)
  expect lately(tab).is_empty() and tab.is_focused(css(".history"))
  tab.reload()
  expect lately(tab).is_empty()
}

test "going back takes the question away, and clears nothing" {
  tab = open("/?game=5")
  for press in ["Look", "Play", "Clear history"] { tab.click(press) }

  tab.back()
  expect tab.count(css("dialog")) == 0 and tab.is_visible("Knot 1 of 6")
  tab.click("Play")
  expect lately(tab) == ["Carry on from knot 1", "Clear history"]
}

test "every score goes, at every pace, and the next game starts a new list" {
  set_time_limit(10m)
  tab = open("/")
  for seed in 1..=8 {
    tab.visit("/?game={seed}&pace={if seed == 8 { "glance" } else { "gaze" }}")
    rush_through(tab, 12)
    expect tab.count(css(".results")) == 1
  }

  for press in ["Play", "Gaze, 8 to 20 s"] { tab.click(press) }

  clear_history(tab)
  expect tab.attribute("Gaze, 8 to 20 s", "aria-pressed") == "true"
  expect_nothing_at_any_pace(tab)
  tab.visit(game_77)
  play_right(tab)
  tab.click("Play")
  expect lately(tab) == ["Your latest scores at Gaze: 12", "Clear history"]
  tab.click("Glance, 4 to 10 s")
  expect lately(tab).is_empty()
}

test "the best climb stays, and the next look brings an offer" {
  set_time_limit(120s)
  best = "Your best climb at Gaze: 2"
  tab = open("/?climb=77")
  play_through(tab, ["1", "Joined two", "Same ribbon", "Split one", "4"])
  tab.click("Play")
  expect lately(tab) == [best]
  tab.visit("/?climb=78")
  play_through(tab, ["1", "Split one"])
  left_at = progress(tab)
  tab.click("Play")
  expect lately(tab) == [best, "Carry on climbing from knot 2", "Clear history"]
  clear_history(tab)
  expect lately(tab) == [best]
  tab.reload()
  expect lately(tab) == [best]
  look_and_leave(tab, 5)
  expect lately(tab) == [best, "Carry on from knot 1", "Clear history"]
  tab.visit("/?climb=78")
  expect progress(tab) == left_at and not left_at.has("3 lives")
}

test "another tab follows, and its next save brings no score back" {
  set_time_limit(120s)
  first = open(game_77)
  play_right(first)
  first.click("Play")
  second = open("/")
  expect lately(second) == ["Your latest scores at Gaze: 12", "Clear history"]
  clear_history(first)
  expect lately(second).is_empty()
  look_and_leave(second, 5)
  for tab in [first, second] {
    expect lately(tab) == ["Carry on from knot 1", "Clear history"]
  }
}

test "a cleared game still shows its results and makes a replay, and isn't listed again" {
  set_time_limit(120s)
  tab = open_with([perfect("study")])
  clear_history(tab)
  tab.visit("/?game=77&pace=study")
  expect tab.is_visible("12 of 12")
  tab.visit(game_77)
  play_right(tab)
  tab.click("Play")
  expect lately(tab) == ["Your latest scores at Gaze: 12 (replay)", "Clear history"]
  tab.click("Study, no clock")
  expect lately(tab).is_empty()
}

test "a game in another tab gets no look back, and is offered and listed as it goes on" {
  set_time_limit(120s)
  (playing, home) = (open(game_77), open("/"))
  playing.click("Look")
  clear_history(home)
  playing.reload()
  expect playing.is_visible(times_up) and lately(home).is_empty()
  for press in ["3", "Skip the dye", "Change one junction"] { playing.click(press) }

  expect lately(home) == ["Carry on from knot 1", "Clear history"]
  play_right(playing, from: 1, until: 11)
  for press in ["Look", "Joined two"] { playing.click(press) }

  // The score is saved with the last guess, so going on to the results mustn't list it again.
  expect lately(home) == ["Your latest scores at Gaze: 12", "Clear history"]
  clear_history(home)
  for press in ["Skip the dye", "See your score"] { playing.click(press) }

  expect playing.is_visible("12 of 12") and lately(home).is_empty()
}

test "a tab that hasn't heard of the clearing brings no score back" {
  elsewhere = open_tab("/", browser: "laptop")
  store_games(elsewhere, [perfect("gaze")])
  clear_history(elsewhere)
  tab = open_with([perfect("gaze")])
  tab.visit("/?game=5")
  tab.store(:local, "ribbons-cleared", elsewhere.stored(:local, "ribbons-cleared"), is_heard: false)
  tab.click("Look")
  tab.visit("/")
  expect lately(tab) == ["Carry on from knot 1", "Clear history"]
}

test "a tab that hasn't heard of a score or a best clears the score and keeps the best" {
  tab = open_with([perfect("study")])
  tab.click("Clear history")
  store_games(tab, [perfect("gaze", is_replay: true), perfect("study")], is_heard: false)
  tab.store(:local, "ribbons-climbs", `{"entries":[],"bests":[["gaze",7]]}`, is_heard: false)
  tab.click("Clear")
  tab.reload()
  expect lately(tab) == ["Your best climb at Gaze: 7"]
}

test "a clearing that couldn't be saved holds in its tab, and is saved once there's room" {
  tab = open_with([perfect("gaze")])
  tab.set_storage_full(true)
  clear_history(tab)
  expect lately(tab).is_empty()
  tab.set_storage_full(false)
  start(tab, "Play fresh knots")
  tab.click("Look")
  tab.visit("/")
  expect lately(tab) == ["Carry on from knot 1", "Clear history"]
}

test "a full diary is cleared, and stays so as its oldest games are pushed out" {
  set_time_limit(120s)
  tab = open_with(List.filled_by(100, seed => perfect("gaze").replace(":77,", ":{100 + seed},")))
  expect lately(tab) == ["Your latest scores at Gaze: 12, 12, 12, 12, 12", "Clear history"]
  clear_history(tab)

  // Game 5 pushes out game 199, which can then be begun again.
  for seed in [5, 199] {
    look_and_leave(tab, seed)
    expect lately(tab) == ["Carry on from knot 1", "Clear history"]
  }
}
