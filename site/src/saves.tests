// Saves for the page tests. They're literal text, so that they can't follow a change in the code.
import test_tabs { BrowserTab }
import ./player { open }

// Game 77 with every answer right, in just the fields that the first page saved.
pub fn perfect_before_marks(pace: Str) -> Text {
  `{"seed":77,"pace":"`
    + pace
    + `","guesses":[{"ribbons":3},"split","different","split",`
    + `{"ribbons":3},"split","different","split",{"ribbons":5},"split","different","join"],`
    + `"has_looked":false,"final_score":12}`
}

pub fn perfect_before_climbs(pace: Str, is_replay: Bool) -> Text {
  with_field(perfect_before_marks(pace), `"is_replay":` + "{is_replay}")
}

// This is how it's been saved ever since there were climbs.
pub fn perfect(pace: Str, is_replay: Bool = false) -> Text {
  with_field(perfect_before_climbs(pace, is_replay), `"mode":"game"`)
}

fn with_field(entry: Str, field: Str) -> Text { entry[..entry.size - 1] + "," + field + `}` }

pub fn list_text(entries: [Text]) -> Text { `{"entries":[` + entries.join(",") + `]}` }

pub fn store_games(tab: BrowserTab, entries: [Text], is_heard: Bool = true) {
  tab.store(:local, "ribbons-diary", list_text(entries), is_heard: is_heard)
}

pub fn open_with(entries: [Text]) -> BrowserTab {
  tab = open("/")
  store_games(tab, entries)
  tab.reload()
  tab
}
