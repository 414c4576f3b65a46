// Steps that the page tests share.
import test_tabs { BrowserTab, css, open_tab, wait }

pub fn open(address: Str) -> BrowserTab {
  tab = open_tab(address)
  tab.set_frame_rate(10)
  tab
}

// Opens a game by a button or a link, and waits until it takes moves.
pub fn start(tab: BrowserTab, label: Str) {
  tab.click(label)
  wait(500ms)
}

// A test's clock starts on March 1, 2027.
pub fn start_today() -> BrowserTab {
  tab = open("/")
  start(tab, "Play today’s knots")
  tab
}

pub fn answer(tab: BrowserTab, label: Str) {
  tab.click("Look")
  tab.click(label)
  tab.click("Skip the dye")
}

pub fn go_on(tab: BrowserTab) { tab.click(css(".controls .primary")) }

// Of today's questions, this gets the first, the eighth and the last wrong.
pub fn finish_with_nine_right(tab: BrowserTab) {
  for opening in ["1", "Different ribbons", "2", "Same ribbon", "3", "Same ribbon"] {
    answer(tab, opening)
    go_on(tab)
    answer(tab, "Split one")
    go_on(tab)
  }
}

// These are game 77's.
const right_answers: List<Text> = [
  "3",
  "Split one",
  "Different ribbons",
  "Split one",
  "3",
  "Split one",
  "Different ribbons",
  "Split one",
  "5",
  "Split one",
  "Different ribbons",
  "Joined two",
]

pub fn play_right(tab: BrowserTab, from: Int = 0, until: Int = 12) {
  for label in right_answers[from..until] {
    answer(tab, label)
    go_on(tab)
  }
}

// The score and both buttons come before the knots, and are in the window without scrolling.
pub fn expect_results_in_view(tab: BrowserTab, width: Int, height: Int) {
  boxes = tab.bounding_boxes(css(".results h2, .results button"))
  knots = tab.bounding_box(css(".sampler"))
  expect boxes.size == 3 and tab.bounding_box(css(".page")).y == 0.0
  for box in boxes {
    expect 0.0 <= box.x <= F64(width) - box.width and 0.0 <= box.y <= F64(height) - box.height
    expect box.y + box.height <= knots.y
  }
}

pub fn challenge(tab: BrowserTab) -> List<Text> {
  tab.click("Challenge a friend")
  (tab.copied() else "").lines().map(line => "{line}")
}
