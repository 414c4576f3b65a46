// Steps that the page tests share.
import test_tabs { BrowserTab, css, open_tab }
import ./puzzle { Puzzle, deal }

pub fn open(address: Str) -> BrowserTab {
  tab = open_tab(address)
  tab.set_frame_rate(10)
  tab
}

pub fn start_today() -> BrowserTab {
  tab = open("/")
  tab.click("Play today’s knots")
  tab
}

// A test's clock starts on March 1, 2027.
pub fn todays_puzzles() -> List<Puzzle> { deal(20270301) }

pub fn answer(tab: BrowserTab, label: Str) {
  tab.click("Look")
  tab.click(label)
  tab.click("Skip the dye")
}

pub fn go_on(tab: BrowserTab) { tab.click(css(".controls .primary")) }
