// What the page tests share: a player's steps, and what a player can read on the screen.
import test_tabs { BrowserTab, css, open_tab, wait }
import ./puzzle { deal_climb }
import ./samples { pick_answer }
import ./words

pub const pace_buttons: List<Text> = ["Glance, 4 to 10 s", "Gaze, 8 to 20 s", "Study, no clock"]
pub const replay_sentence = "A replay: you had already seen some of these knots at another pace."
pub const times_up = "Time’s up. What’s your best guess?"

pub fn open(address: Str) -> BrowserTab {
  tab = open_tab(address)
  tab.set_frame_rate(10)
  tab
}

// Opens a game by a button or a link, and waits until it takes moves.
pub fn start(tab: BrowserTab, label: Str) {
  tab.click(label)
  wait(500ms)
}

// A test's clock starts on March 1, 2027.
pub fn start_today() -> BrowserTab {
  tab = open("/")
  start(tab, "Play today’s knots")
  tab
}

pub fn hide_for(tab: BrowserTab, time: Duration) {
  tab.hide()
  wait(time)
  tab.show()
}

pub fn clear_history(tab: BrowserTab) {
  tab.click("Clear history")
  tab.click("Clear")
}

pub fn answer(tab: BrowserTab, label: Str) {
  tab.click("Look")
  tab.click(label)
  tab.click("Skip the dye")
}

pub fn go_on(tab: BrowserTab) { tab.click(css(".controls .primary")) }

pub fn play_through(tab: BrowserTab, labels: [Text]) {
  for label in labels {
    answer(tab, label)
    go_on(tab)
  }
}

// These look, give the first answer, skip the dye and move on.
pub const question_keys: List<Text> = ["enter", "1", "enter", "enter"]

pub fn press_keys(tab: BrowserTab, keys: [Text]) {
  for key in keys { tab.press(key) }
}

pub fn rush_through(tab: BrowserTab, questions: Int) {
  for _ in 0..questions { press_keys(tab, question_keys) }
}

// Of today's questions, this gets the first, the eighth and the last wrong.
pub fn finish_with_nine_right(tab: BrowserTab) {
  for opening in ["1", "Different ribbons", "2", "Same ribbon", "3", "Same ribbon"] {
    play_through(tab, [opening, "Split one"])
  }
}

// These are game 77's.
const right_answers: List<Text> = [
  "3",
  "Split one",
  "Different ribbons",
  "Split one",
  "3",
  "Split one",
  "Different ribbons",
  "Split one",
  "5",
  "Split one",
  "Different ribbons",
  "Joined two",
]

pub fn play_right(tab: BrowserTab, from: Int = 0, until: Int = 12) {
  play_through(tab, right_answers[from..until])
}

// Makes a right guess for each R and a wrong one for each W. Returns the lives at each verdict.
pub fn climb(tab: BrowserTab, letters: Str, from: Int = 0, seed: Int = 77) -> ignorable List<Text> {
  puzzles = deal_climb(seed)
  var lives = List<Text>()
  for index, letter in letters.replace(" ", "").bytes {
    answer(tab, words.label(pick_answer(puzzles[from + index], letter == 'R')))
    lives += tab.texts(css(".lives"))
    go_on(tab)
  }

  lives
}

// The words above a question's knot.
pub fn progress(tab: BrowserTab) -> List<Text> { tab.texts(css(".play header p")) }

// What the first screen says of earlier play, and its button for clearing that.
pub fn lately(tab: BrowserTab) -> List<Text> { tab.texts(css(".lately > *, .lately + button")) }

// The words at the head of the results.
pub fn summary(tab: BrowserTab) -> List<Text> { tab.texts(css(".results hgroup > *")) }

pub fn challenge(tab: BrowserTab) -> List<Text> {
  tab.click("Challenge a friend")
  (tab.copied() else "").lines().map(line => "{line}")
}

pub fn expect_perfect(tab: BrowserTab, pace: Str, is_replay: Bool) {
  mark = if is_replay { " (replay)" } else { "" }
  expect tab.texts(css("h2")) == ["12 of 12"]
  expect tab.is_visible(replay_sentence) == is_replay
  expect challenge(tab)[0] == "How Many Ribbons: 12 of 12 at {pace}{mark}"
}

pub fn expect_nothing_at_any_pace(tab: BrowserTab) {
  for pace in pace_buttons {
    tab.click(pace)
    expect lately(tab).is_empty()
  }
}

pub fn expect_in_window(tab: BrowserTab, selector: Str, width: Int, height: Int) {
  boxes = tab.bounding_boxes(css(selector))
  expect not boxes.is_empty()
  for box in boxes {
    expect 0.0 <= box.x <= F64(width) - box.width and 0.0 <= box.y <= F64(height) - box.height
  }
}

// The score and both buttons come before the knots, and are in the window without scrolling.
pub fn expect_results_in_view(tab: BrowserTab, width: Int, height: Int) {
  selector = ".results h2, .results button"
  expect_in_window(tab, selector, width, height)
  (boxes, knots) = (tab.bounding_boxes(css(selector)), tab.bounding_box(css(".sampler")))
  expect boxes.size == 3 and tab.bounding_box(css(".page")).y == 0.0
  for box in boxes { expect box.y + box.height <= knots.y }
}
