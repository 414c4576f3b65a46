// Earlier versions of the page: the saves that they left, and tabs that are still running them.
import json
import random
import test_tabs { BrowserTab, css, open_blank_tab }
import ./diary { Entry }
import ./player {
  answer, clear_history, climb, expect_nothing_at_any_pace, expect_perfect, lately, open,
  pace_buttons, play_right, progress, replay_sentence, times_up,
}
import ./puzzle { Answer }
import ./saves {
  list_text, open_with, perfect, perfect_before_climbs, perfect_before_marks, store_games,
}
import ./saving { Games }

with test_tabs

const glance = "/?game=77&pace=glance"
const gaze = "/?game=77&pace=gaze"
const study = "/?game=77&pace=study"

fn scores(tab: BrowserTab) -> List<Text> {
  pace_buttons.flat_map(pace => {
    tab.click(pace)
    tab.texts(css(".lately span"))
  })
}

fn expect_perfect_replay(tab: BrowserTab) {
  tab.visit(glance)
  expect_perfect(tab, "Glance", true)
}

// ---- Saves that an earlier page left

test "a diary that's already in a browser is still read" {
  begun = `{"seed":5,"pace":"glance","guesses":[{"ribbons":2}],"has_looked":true}`
  finished = `{"seed":20270301,"pace":"gaze","guesses":[{"ribbons":1},"split","different","split",`
    + `{"ribbons":2},"split","same","split",{"ribbons":3},"split","same","split"],`
    + `"has_looked":false,"final_score":9}`
  tab = open("/")
  store_games(tab, [begun, finished])
  tab.visit("/?game=5&pace=glance")
  expect tab.is_visible("1 right") and tab.is_visible(times_up)
  tab.visit("/?game=20270301")
  expect tab.texts(css("h2")) == ["9 of 12"]
}

test "games that were saved before replays were marked stay unmarked, and count as shown" {
  set_time_limit(120s)
  tab = open("/")
  store_games(tab, [perfect_before_marks("glance"), perfect_before_marks("study")])
  for has_replayed in [false, true] {
    if has_replayed {
      tab.visit(gaze)
      play_right(tab)
      expect_perfect(tab, "Gaze", true)
    }

    for (address, pace) in [(glance, "Glance"), (study, "Study")] {
      tab.visit(address)
      expect_perfect(tab, pace, false)
    }
  }
}

test "games that were saved before there were climbs keep their scores and marks, and set no best" {
  set_time_limit(120s)
  tab = open_with([perfect_before_climbs("glance", true), perfect_before_climbs("study", false)])
  expect lately(tab) == ["Your latest scores at Glance: 12 (replay)", "Clear history"]
  for has_climbed in [false, true] {
    if has_climbed {
      tab.visit("/?climb=77&pace=study")
      answer(tab, "1")
    }

    tab.visit(study)
    expect_perfect(tab, "Study", false)
    tab.visit(glance)
    expect_perfect(tab, "Glance", true)
  }
}

test "a diary from before there was clearing is cleared, and opens at the same pace" {
  tab = open_with([perfect("glance", is_replay: true), perfect("study")])
  expect lately(tab) == ["Your latest scores at Glance: 12 (replay)", "Clear history"]
  tab.click("Study, no clock")
  expect lately(tab) == ["Your latest scores at Study: 12", "Clear history"]
  clear_history(tab)
  expect_nothing_at_any_pace(tab)
  tab.reload()
  expect tab.attribute("Glance, 4 to 10 s", "aria-pressed") == "true"
  expect_nothing_at_any_pace(tab)
}

test "a cleared replay that lost its mark before there was a spare copy is cleared and marked" {
  tab = open_blank_tab()
  for (key, is_replay) in [("ribbons-diary", false), ("ribbons-cleared", true)] {
    tab.store(:local, key, list_text([perfect("glance", is_replay: is_replay)]))
  }

  tab.visit("/")
  expect scores(tab).is_empty()
  expect_perfect_replay(tab)
}

// ---- Tabs that still run an earlier page, and save by its rules

// That page rewrites the games, with only the fields that it knows.
test "a tab from before there were climbs sees no climb, and its save costs no life or best" {
  set_time_limit(120s)
  tab = open("/?climb=77&pace=gaze")
  climb(tab, "RWRWW")
  tab.visit("/?climb=78&pace=gaze")
  climb(tab, "W", seed: 78)
  expect tab.stored(:local, "ribbons-diary") == `{"entries":[]}`
  looked_at = `{"seed":78,"pace":"gaze","guesses":[],"has_looked":true}`
  store_games(tab, [looked_at])
  tab.reload()
  expect progress(tab) == ["Knot 1 of 21", "2 lives", "0 right"]
  tab.click("Play")
  expect lately(tab).first() == "Your best climb at Gaze: 2"
}

// That page rewrites the games with only the fields that it knows.
test "a save by a tab from before there was clearing brings no score back" {
  tab = open_with([perfect("gaze")])
  clear_history(tab)
  looked_at = `{"seed":5,"pace":"gaze","guesses":[],"has_looked":true}`
  store_games(tab, [looked_at, perfect("gaze")])
  tab.reload()
  expect lately(tab) == ["Carry on from knot 1", "Clear history"]
}

const game_5 = Entry { seed: 5, pace: :gaze, guesses: [], has_looked: true, final_score: none }

fn stored_games(tab: BrowserTab) -> List<Entry> {
  json.decode<Games>(tab.stored(:local, "ribbons-diary") else panic("no games")).entries
}

// A page from before replays were marked writes all the games back without their marks.
fn save_unmarked(tab: BrowserTab, latest: Entry, is_heard: Bool = true) {
  others = stored_games(tab).filter(it => it.id() != latest.id())
  entries = ([latest] + others).map(it => Entry { ..it, is_replay: false })
  text = json.encode(Games { entries }).replace(`,"is_replay":false,"mode":"game"`, "")
  tab.store(:local, "ribbons-diary", text, is_heard: is_heard)
}

fn finish_a_replay() -> BrowserTab {
  tab = open(study)
  tab.click("Look")
  tab.visit(glance)
  play_right(tab)
  tab.click("Play")
  expect scores(tab) == ["Your latest scores at Glance: 12 (replay)"]
  tab
}

test "a look in a tab from before replays were marked leaves a replay marked" {
  set_time_limit(120s)
  tab = finish_a_replay()
  save_unmarked(tab, game_5)
  for _ in 0..2 {
    expect scores(tab) == ["Your latest scores at Glance: 12 (replay)"]
    tab.reload()
  }

  expect_perfect_replay(tab)
}

test "a look in a tab from before replays were marked brings no cleared score back" {
  set_time_limit(120s)
  tab = finish_a_replay()
  tab.click("Glance, 4 to 10 s")
  clear_history(tab)
  save_unmarked(tab, game_5)
  for _ in 0..2 {
    expect scores(tab).is_empty()
    expect tab.attribute("Carry on from knot 1", "href") == "?game=5&pace=gaze"
    tab.reload()
  }

  expect_perfect_replay(tab)
}

// Each of these is done in an old tab, apart from `clear`. The first page of all let a tab that was
// behind guess again, and the one from before the spare copy clears the games as they're saved.
type Step = look_elsewhere | finish_gaze | guess_again(is_glance: Bool) | old_clear | clear

const steps: List<Step> = [
  :look_elsewhere, :finish_gaze, :guess_again(true), :guess_again(false), :old_clear, :clear,
]

// An earlier page saved a first try at Study, a replay at Glance, and most of a replay at Gaze.
// This version has been opened since, though it may miss what the old tabs do.
test "whatever old tabs do, no cleared score returns and no replay loses its mark" {
  set_time_limit(5m)
  (first, is_heard) = (each(0..steps.size), each(false, true))
  var rng = random.new(if is_heard { first } else { 100 + first })
  first_try = json.decode<Entry>(perfect("study"))
  replay = json.decode<Entry>(perfect("glance", is_replay: true))
  finished = json.decode<Entry>(perfect("gaze", is_replay: true))
  begun = Entry { ..finished, guesses: finished.guesses[..11], final_score: none }
  tab = open_blank_tab()
  tab.set_frame_rate(4)
  tab.store(:local, "ribbons-diary", json.encode(Games { entries: [begun, replay, first_try] }))
  tab.visit("/")
  var listed: List<Text> = ["Glance: 12 (replay)", "Study: 12"]
  var has_finished_gaze = false
  for step in [steps[first]] + List.filled_by(3, _ => steps[rng.below(steps.size)]) {
    match step {
      :look_elsewhere => save_unmarked(tab, game_5, is_heard: is_heard)
      :finish_gaze => if not has_finished_gaze {
        save_unmarked(tab, finished, is_heard: is_heard)
        listed.push("Gaze: 12 (replay)")
        has_finished_gaze = true
      }
      :guess_again(is_glance) => {
        game = if is_glance { replay } else { first_try }
        guesses = game.guesses[..11] + [Answer.split]
        save_unmarked(tab, Entry { ..game, guesses, final_score: 11 }, is_heard: is_heard)
      }
      :old_clear => {
        tab.store(
          :local,
          "ribbons-cleared",
          tab.stored(:local, "ribbons-diary"),
          is_heard: is_heard,
        )
        listed.clear()
      }
      :clear => {
        tab.reload()
        tab.click("Glance, 4 to 10 s")
        if tab.is_visible("Clear history") {
          clear_history(tab)
          listed.clear()
        }
      }
    }
  }

  if not is_heard { tab.reload() }
  expect scores(tab).sorted() == listed.map(score => "Your latest scores at {score}").sorted()
  tab.visit(gaze)
  if not has_finished_gaze { play_right(tab, from: 11) }
  expect tab.is_visible(replay_sentence)
  expect_perfect_replay(tab)
}

test "a cleared replay that an old tab has forgotten is a first try when it's played again" {
  set_time_limit(120s)
  tab = finish_a_replay()
  tab.click("Glance, 4 to 10 s")
  clear_history(tab)
  tab.store(:local, "ribbons-diary", json.encode(Games { entries: [game_5] }), is_heard: false)
  tab.visit(glance)
  play_right(tab)
  tab.visit("/")
  expect scores(tab) == ["Your latest scores at Glance: 12"]
}
