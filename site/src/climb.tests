// Climbs, played on the page. R is a right guess, and W is a wrong one.
import test_tabs { css, open_tab, wait }
import ./player {
  answer, challenge, climb, expect_in_window, expect_results_in_view, go_on, lately, open, progress,
  replay_sentence, rush_through, start, summary,
}
import ./puzzle { deal_climb }
import ./words

with test_tabs

const gaze = "/?climb=77&pace=gaze"
const glance = "/?climb=77&pace=glance"

test "a climb opens with three lives, and a shape's looks get shorter" {
  set_time_limit(120s)
  tab = open(gaze)
  expect progress(tab) == ["Knot 1 of 21", "3 lives", "0 right"]
  for index, briefing in [
    "Count the separate closed loops. You get 10 seconds.",
    "It’s the same knot, but the ringed junction changes. You get 10 seconds.",
    "Follow the ribbon from either pin. You get 8 seconds.",
    "It’s the same knot, but the ringed junction changes. You get 8 seconds.",
    "Count the separate closed loops. You get 6 seconds.",
    "It’s the same knot, but the ringed junction changes. You get 6 seconds.",
    "Follow the ribbon from either pin. You get 10 seconds.",
  ] {
    expect tab.is_visible(briefing)
    climb(tab, "R", from: index)
  }

  expect progress(tab) == ["Knot 4 of 21", "3 lives", "7 right"]
  expect tab.count(css(".pips i")) == 6 and tab.count(css(".right:first-child + .current")) == 1
}

test "the third wrong guess ends a climb, even before a follow-up" {
  set_time_limit(120s)
  tab = open(gaze)
  expect climb(tab, "RWRW") == ["3 lives", "2 lives", "2 lives", "1 life"]
  answer(tab, "1")
  expect progress(tab) == ["Knot 3 of 21", "0 lives", "2 right"]
  tab.click("See your score")
  expect summary(tab)
    == ["2 of 42", "Your climb ended at the Tablet.", "Your best climb at Gaze: 2"]
  expect tab.texts(css("h3")) == ["Tablet, 1 ribbon", "Tablet, 2 ribbons", "Tablet, 5 ribbons"]
  expect tab.texts(css("li:nth-child(2) .mark")) == ["Pins right", "Junction wrong"]
  expect tab.texts(css("li:nth-child(3) .mark")) == ["Count wrong"]
  [score, marks, link] = challenge(tab) else panic("not three lines")
  expect score == "How Many Ribbons climb: 2 of 42 at Gaze" and marks == "◆◇ ◆◇ ◇"
  expect link.ends_with("?climb=77&pace=gaze")
  tab.click("Fresh climb")
  expect progress(tab) == ["Knot 1 of 21", "3 lives", "0 right"]
  expect tab.address() != gaze and tab.address().ends_with("&pace=gaze")
}

test "a climb reaches the top just if a life is left after its last question" {
  set_time_limit(5m)
  (last, score, ending) = each(
    ("RRR", 42, "You reached the top."),
    ("RWW", 40, "You reached the top."),
    ("WWW", 39, "Your climb ended at the Frontispiece."),
  )

  tab = open(gaze)
  expect climb(tab, "R".repeat(39)) == List.filled(39, "3 lives")
  lives = climb(tab, last, from: 39)
  if score == 42 { expect lives == List.filled(3, "3 lives") }
  expect summary(tab) == ["{score} of 42", ending, "Your best climb at Gaze: {score}"]
  expect tab.count(css(".sampler li")) == 21 and tab.count(css(".mark")) == 42
}

test "neither a reload during the last dye nor another tab saves the last life" {
  set_time_limit(120s)
  (first, second) = (open(gaze), open(gaze))
  climb(first, "WW")
  for press in ["Look", "Different ribbons"] { first.click(press) }

  wait(500ms)
  expect first.is_visible("Skip the dye") and first.is_visible("1 life")
  first.reload()
  for tab in [first, second] {
    tab.press("enter")
    expect summary(tab)
      == ["0 of 42", "Your climb ended at the Tablet.", "Your best climb at Gaze: 0"]
    expect not tab.is_visible("Look")
  }
}

test "a climb at another pace is a replay and sets no best, and the game of its number isn't one" {
  set_time_limit(120s)
  tab = open(gaze)
  climb(tab, "RWRWW")
  tab.visit(glance)
  climb(tab, "RRRRWWW")
  expect summary(tab) == ["4 of 42", "Your climb ended at the Band.", replay_sentence]
  expect challenge(tab)[0] == "How Many Ribbons climb: 4 of 42 at Glance (replay)"
  tab.visit(gaze)
  expect summary(tab)
    == ["2 of 42", "Your climb ended at the Tablet.", "Your best climb at Gaze: 2"]
  tab.visit("/?game=77&pace=study")
  rush_through(tab, 12)
  expect summary(tab).size == 2 and challenge(tab)[0].ends_with(" of 12 at Study")
}

test "a climb's address is read as a game's is" {
  set_time_limit(120s)
  tab = open("/?climb=77")
  expect tab.is_visible("Count the separate closed loops. You get 10 seconds.")
  for address in ["/?climb=abc", "/?climb=100000000", "/?climb=-1"] {
    tab.visit(address)
    expect tab.is_visible("Play today’s knots")
  }

  tab.visit("/?climb=77&game=5")
  expect tab.is_visible("Knot 1 of 6")
}

test "a climb can be finished with no room to save it" {
  set_time_limit(120s)
  tab = open(gaze)
  tab.set_storage_full(true)
  climb(tab, "RWWW")
  expect summary(tab)
    == ["1 of 42", "Your climb ended at the Tablet.", "Your best climb at Gaze: 1"]
}

test "the first screen starts today's climb or a fresh one, at the chosen pace" {
  set_time_limit(120s)
  tab = open("/")
  for press in ["Study, no clock", "Today’s climb"] { tab.click(press) }

  expect tab.address() == "/?climb=20270301&pace=study" and tab.is_visible("Knot 1 of 21")
  for press in ["Play", "Study, no clock", "Play today’s knots"] { tab.click(press) }

  expect tab.address() == "/?game=20270301&pace=study" and tab.is_visible("Knot 1 of 6")
  var seen = Set<Text>()
  for _ in 0..2 {
    for press in ["Play", "Glance, 4 to 10 s", "Fresh climb"] { tab.click(press) }

    expect tab.address().starts_with("/?climb=") and tab.address().ends_with("&pace=glance")
    seen.add(tab.address())
  }

  expect seen.size == 2
}

test "a whole shape wins a life back at its verdict, and six in a row across shapes don't" {
  set_time_limit(120s)
  tab = open(gaze)
  expect climb(tab, "WWRRRR").last() == "1 life"
  tab.click("Play")
  expect lately(tab) == ["Carry on climbing from knot 4", "Clear history"]
  start(tab, "Carry on climbing from knot 4")
  climb(tab, "RRRRR", from: 6)
  for press in ["Look", "Split one"] { tab.click(press) }

  wait(500ms)
  expect progress(tab) == ["Knot 6 of 21", "1 life", "9 right"]
  tab.click("Skip the dye")
  expect progress(tab) == ["Knot 6 of 21", "2 lives", "10 right"]
  go_on(tab)
  expect climb(tab, "WRRRRR R", from: 12) == List.filled(7, "1 life")
  climb(tab, "W", from: 19)
  expect summary(tab)
    == ["16 of 42", "Your climb ended at the Panel.", "Your best climb at Gaze: 16"]
  expect tab.count(css(".sampler li")) == 10
}

test "the best outlasts a worse climb, an unfinished one, and being forgotten" {
  set_time_limit(10m)
  tab = open(gaze)
  climb(tab, "WWRRRR RRRRRR WRRRRR RW")
  tab.visit("/?climb=78&pace=gaze")
  climb(tab, "WWW", seed: 78)
  tab.visit("/?climb=79&pace=gaze")
  climb(tab, "R".repeat(20), seed: 79)
  tab.click("Play")
  expect lately(tab)
    == ["Your best climb at Gaze: 16", "Carry on climbing from knot 11", "Clear history"]
  tab.click("Glance, 4 to 10 s")
  expect lately(tab) == ["Carry on climbing from knot 11", "Clear history"]
  for seed in 1..=100 {
    // With the three climbs, 97 games fill the diary.
    if seed is 98 | 99 {
      tab.visit(gaze)
      expect tab.is_visible("16 of 42") == (seed == 98)
    }

    tab.visit("/?game={seed}&pace=gaze")
    tab.click("Look")
  }

  tab.click("Play")
  expect lately(tab) == ["Your best climb at Gaze: 16", "Carry on from knot 1", "Clear history"]
  tab.visit(gaze)
  expect progress(tab) == ["Knot 1 of 21", "3 lives", "0 right"] and tab.is_visible("Look")
}

test "a tab that hasn't heard that its climb is over takes no look, and keeps the best" {
  set_time_limit(120s)
  elsewhere = open_tab(gaze, browser: "laptop")
  climb(elsewhere, "RWRWW")
  tab = open(gaze)
  tab.store(:local, "ribbons-climbs", elsewhere.stored(:local, "ribbons-climbs"), is_heard: false)
  tab.click("Look")
  expect summary(tab)
    == ["2 of 42", "Your climb ended at the Tablet.", "Your best climb at Gaze: 2"]
}

test "the help explains the climb" {
  tab = open("/")
  tab.click("How it works")
  for phrase in ["A climb is up to 21", "three lives", "win one back", "Your best climb"] {
    expect tab.has_text(css("dialog"), phrase)
  }
}

test "in a small window, every look shows the whole knot and all its answers" {
  set_time_limit(5m)
  (width, height) = each((320, 400), (560, 470), (700, 400))
  tab = open(glance)
  tab.resize(width, height)
  for puzzle in deal_climb(77) {
    tab.click("Look")
    expect_in_window(tab, ".picture > .ribbons, .choices button", width, height)

    // These may be scrolled off the top, but mustn't run off the side.
    for box in tab.bounding_boxes(css(".play header p")) {
      expect 0.0 <= box.x <= F64(width) - box.width
    }

    tab.click(words.label(puzzle.truth()))
    for _ in 0..2 { tab.press("enter") }
  }

  expect tab.is_visible("42 of 42") and not tab.overflows_horizontally(css("html"))
}

test "at the top, the score and both buttons are in view without scrolling" {
  set_time_limit(5m)
  (width, height) = each((390, 750), (1280, 800))
  tab = open(gaze)
  tab.resize(width, height)
  climb(tab, "R".repeat(42))
  expect tab.is_visible("You reached the top.")
  expect_results_in_view(tab, width, height)
}
