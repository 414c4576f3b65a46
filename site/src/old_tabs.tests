// Another tab may still be running an earlier page, which saves by its own rules.
import json
import random
import test_tabs { BrowserTab, css, open_blank_tab }
import ./diary { Entry }
import ./game { Pace }
import ./player { clear_history, expect_perfect, open, pace_buttons, play_right, replay_sentence }
import ./puzzle { Answer, deal }
import ./saving { Games }

with test_tabs

const glance = "/?game=77&pace=glance"

const game_5 = Entry { seed: 5, pace: :gaze, guesses: [], has_looked: true, final_score: none }

fn stored_games(tab: BrowserTab) -> List<Entry> {
  json.decode<Games>(tab.stored(:local, "ribbons-diary") else panic("no games")).entries
}

// A page from before replays were marked writes all the games back without their marks.
fn save_unmarked(tab: BrowserTab, latest: Entry, is_heard: Bool = true) {
  others = stored_games(tab).filter(it => (it.seed, it.pace) != (latest.seed, latest.pace))
  entries = ([latest] + others).map(it => Entry { ..it, is_replay: false })
  text = json.encode(Games { entries }).replace(`,"is_replay":false,"mode":"game"`, "")
  tab.store(:local, "ribbons-diary", text, is_heard: is_heard)
}

fn finish_a_replay() -> BrowserTab {
  tab = open("/?game=77&pace=study")
  tab.click("Look")
  tab.visit(glance)
  play_right(tab)
  tab.click("Play")
  expect scores(tab) == ["Your latest scores at Glance: 12 (replay)"]
  tab
}

fn scores(tab: BrowserTab) -> List<Text> {
  pace_buttons.flat_map(pace => {
    tab.click(pace)
    tab.texts(css(".lately span"))
  })
}

fn expect_perfect_replay(tab: BrowserTab) {
  tab.visit(glance)
  expect_perfect(tab, "Glance", true)
}

test "a look in a tab from before replays were marked leaves a replay marked" {
  set_time_limit(120s)
  tab = finish_a_replay()
  save_unmarked(tab, game_5)
  for _ in 0..2 {
    expect scores(tab) == ["Your latest scores at Glance: 12 (replay)"]
    tab.reload()
  }

  expect_perfect_replay(tab)
}

test "a look in a tab from before replays were marked brings no cleared score back" {
  set_time_limit(120s)
  tab = finish_a_replay()
  tab.click("Glance, 4 to 10 s")
  clear_history(tab)
  save_unmarked(tab, game_5)
  for _ in 0..2 {
    expect scores(tab).is_empty()
    expect tab.attribute("Carry on from knot 1", "href") == "?game=5&pace=gaze"
    tab.reload()
  }

  expect_perfect_replay(tab)
}

fn perfect(pace: Pace, is_replay: Bool) -> Entry {
  guesses = deal(77).map(puzzle => puzzle.truth())
  Entry { seed: 77, pace, guesses, has_looked: false, final_score: 12, is_replay }
}

// Each of these is done in an old tab, apart from `clear`. The first page of all let a tab that was
// behind guess again, and the one just before today's clears the games as they're saved.
type Step = look_elsewhere | finish_gaze | guess_again(is_glance: Bool) | old_clear | clear

const steps: List<Step> = [
  :look_elsewhere, :finish_gaze, :guess_again(true), :guess_again(false), :old_clear, :clear,
]

// An earlier page saved a first try at Study, a replay at Glance, and most of a replay at Gaze.
// Today's page has been opened since, though it may miss what the old tabs do.
test "whatever old tabs do, no cleared score returns and no replay loses its mark" {
  set_time_limit(5m)
  (first, is_heard) = (each(0..steps.size), each(false, true))
  var rng = random.new(if is_heard { first } else { 100 + first })
  (study, replay, gaze) = (perfect(:study, false), perfect(:glance, true), perfect(:gaze, true))
  begun = Entry { ..gaze, guesses: gaze.guesses[..11], final_score: none }
  tab = open_blank_tab()
  tab.set_frame_rate(4)
  tab.store(:local, "ribbons-diary", json.encode(Games { entries: [begun, replay, study] }))
  tab.visit("/")
  var listed: List<Text> = ["Glance: 12 (replay)", "Study: 12"]
  var has_finished_gaze = false
  for step in [steps[first]] + List.filled_by(3, _ => steps[rng.below(steps.size)]) {
    match step {
      :look_elsewhere => save_unmarked(tab, game_5, is_heard: is_heard)
      :finish_gaze => if not has_finished_gaze {
        save_unmarked(tab, gaze, is_heard: is_heard)
        listed.push("Gaze: 12 (replay)")
        has_finished_gaze = true
      }
      :guess_again(is_glance) => {
        game = if is_glance { replay } else { study }
        guesses = game.guesses[..11] + [Answer.split]
        save_unmarked(tab, Entry { ..game, guesses, final_score: 11 }, is_heard: is_heard)
      }
      :old_clear => {
        tab.store(
          :local,
          "ribbons-cleared",
          tab.stored(:local, "ribbons-diary"),
          is_heard: is_heard,
        )
        listed.clear()
      }
      :clear => {
        tab.reload()
        tab.click("Glance, 4 to 10 s")
        if tab.is_visible("Clear history") {
          clear_history(tab)
          listed.clear()
        }
      }
    }
  }

  if not is_heard { tab.reload() }
  expect scores(tab).sorted() == listed.map(score => "Your latest scores at {score}").sorted()
  tab.visit("/?game=77&pace=gaze")
  if not has_finished_gaze { play_right(tab, from: 11) }
  expect tab.is_visible(replay_sentence)
  expect_perfect_replay(tab)
}

test "a cleared replay that had lost its mark before today's page came is cleared and marked" {
  tab = open_blank_tab()
  for (key, is_replay) in [("ribbons-diary", false), ("ribbons-cleared", true)] {
    tab.store(:local, key, json.encode(Games { entries: [perfect(:glance, is_replay)] }))
  }

  tab.visit("/")
  expect scores(tab).is_empty()
  expect_perfect_replay(tab)
}

test "a cleared replay that an old tab has forgotten is a first try when it's played again" {
  set_time_limit(120s)
  tab = finish_a_replay()
  tab.click("Glance, 4 to 10 s")
  clear_history(tab)
  tab.store(:local, "ribbons-diary", json.encode(Games { entries: [game_5] }), is_heard: false)
  tab.visit(glance)
  play_right(tab)
  tab.visit("/")
  expect scores(tab) == ["Your latest scores at Glance: 12"]
}
