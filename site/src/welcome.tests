import json
import test_tabs { css }
import ./diary { Entry }
import ./player {
  answer, expect_in_window, go_on, lately, open, play_through, start_today, times_up,
}

with test_tabs

test "carrying on returns to the same knot at the same pace" {
  tab = start_today()
  play_through(tab, ["4", "Split one", "Same ribbon"])
  tab.click("Play")
  tab.click("Study, no clock")
  tab.click("Carry on from knot 2")
  expect tab.address() == "/?game=20270301&pace=gaze" and tab.is_visible("2 right")
}

test "the same knots at another pace are another game, and opening it ends the first's look" {
  tab = start_today()
  answer(tab, "4")
  go_on(tab)
  for label in ["Look", "Play", "Study, no clock", "Play today’s knots"] { tab.click(label) }

  expect tab.is_visible("0 right") and tab.is_visible("Look")
  tab.click("Play")
  tab.click("Carry on from knot 1")
  expect tab.is_visible("1 right") and tab.is_visible(times_up)
}

test "the five latest scores are listed, with the newest first and each replay marked" {
  entries = List.filled_by(7, seed => Entry {
    seed,
    pace: :gaze,
    guesses: [],
    has_looked: false,
    final_score: if seed == 1 { none } else { some(seed + 3) },
    is_replay: seed == 3,
  })

  tab = open("/")
  tab.store(:local, "ribbons-diary", `{"entries":` + json.encode(entries) + `}`)
  tab.reload()
  expect lately(tab) == ["Your latest scores at Gaze: 3, 5, 6 (replay), 7, 8", "Clear history"]
}

// A phone puts the first screen's parts in another order.
test "what a climb is comes just above its buttons, and leaves them and the paces in view" {
  set_time_limit(120s)
  tab = open("/")
  expect tab.texts(css(".climbing")) == ["Or climb through 21 knots on three lives."]
  for (width, height) in [(390, 750), (740, 360), (1280, 800)] {
    tab.resize(width, height)
    (game, sentence) = (tab.bounding_box("Play fresh knots"), tab.bounding_box(css(".climbing")))
    expect game.y + game.height <= sentence.y
    for label in ["Today’s climb", "Fresh climb"] {
      expect 0.0 <= tab.bounding_box(label).y - (sentence.y + sentence.height) <= 16.0
    }

    expect_in_window(tab, ".start button", width, height)
  }
}
