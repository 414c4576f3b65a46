// Another tab may still be running an earlier page, which saves by its own rules.
import json
import test_tabs { BrowserTab, css }
import ./diary { Entry }
import ./player { challenge, open, play_right }
import ./saving { Games }

with test_tabs

const glance = "/?game=77&pace=glance"
const replay_sentence = "A replay: you had already seen some of these knots at another pace."

const game_5 = Entry { seed: 5, pace: :gaze, guesses: [], has_looked: true, final_score: none }

fn stored_games(tab: BrowserTab) -> List<Entry> {
  json.decode<Games>(tab.stored(:local, "ribbons-diary") else panic("no games")).entries
}

// A page from before replays were marked writes all the games back without their marks.
fn save_unmarked(tab: BrowserTab, latest: Entry, is_heard: Bool = true) {
  others = stored_games(tab).filter(it => (it.seed, it.pace) != (latest.seed, latest.pace))
  entries = ([latest] + others).map(it => Entry { ..it, is_replay: false })
  text = json.encode(Games { entries }).replace(`,"is_replay":false,"mode":"game"`, "")
  tab.store(:local, "ribbons-diary", text, is_heard: is_heard)
}

fn finish_a_replay() -> BrowserTab {
  tab = open("/?game=77&pace=study")
  tab.click("Look")
  tab.visit(glance)
  play_right(tab)
  tab.click("Play")
  expect scores(tab) == ["Your latest scores at Glance: 12 (replay)"]
  tab
}

fn scores(tab: BrowserTab) -> List<Text> {
  ["Glance, 4 to 10 s", "Gaze, 8 to 20 s", "Study, no clock"].flat_map(pace => {
    tab.click(pace)
    tab.texts(css(".lately span"))
  })
}

fn expect_perfect_replay(tab: BrowserTab) {
  tab.visit(glance)
  expect tab.is_visible("12 of 12") and tab.is_visible(replay_sentence)
  expect challenge(tab)[0] == "How Many Ribbons: 12 of 12 at Glance (replay)"
}

test "a look in a tab from before replays were marked leaves a replay marked" {
  set_time_limit(120s)
  tab = finish_a_replay()
  save_unmarked(tab, game_5)
  for _ in 0..2 {
    expect scores(tab) == ["Your latest scores at Glance: 12 (replay)"]
    tab.reload()
  }

  expect_perfect_replay(tab)
}

test "a look in a tab from before replays were marked brings no cleared score back" {
  set_time_limit(120s)
  tab = finish_a_replay()
  for label in ["Glance, 4 to 10 s", "Clear history", "Clear"] { tab.click(label) }

  save_unmarked(tab, game_5)
  for _ in 0..2 {
    expect scores(tab).is_empty()
    expect tab.attribute("Carry on from knot 1", "href") == "?game=5&pace=gaze"
    tab.reload()
  }

  expect_perfect_replay(tab)
}
