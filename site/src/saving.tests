import test_tabs { open_blank_tab }
import ./game { Mode }
import ./player { clear_history, lately, open, play_right, play_through, times_up }
import ./saves { list_text, perfect }

fn entry(seed: u8, mode: Mode) -> Entry {
  Entry { seed: Int(seed), pace: :gaze, mode, guesses: [], has_looked: true, final_score: none }
}

test "a diary comes back from its three parts as it was, and no climb is among the games" (
  played: List<(u8, Mode)>,
  bests: Map<Pace, Int>,
  gone: List<(u8, Mode)>,
) {
  whole = Diary(played.map(it => entry(it.0, it.1)), bests, gone.map(it => entry(it.0, it.1)))
  Parts { games, climbs, cleared } = split(whole)
  expect games.entries.all(it => it.mode == :game)
  expect join(
    json.decode<Games>(json.encode(games)),
    json.decode<Climbs>(json.encode(climbs)),
    json.decode<Cleared>(json.encode(cleared)),
  ) == whole
}

test "climbs and bests outlast the loss of the games" {
  parts = split(
    Diary(
      [entry(1, :game), entry(2, :climb), entry(3, :climb)],
      Map.of([Pace.gaze], pace => (pace, 16)),
      [],
    )
  )
  joined = join(Games {}, parts.climbs, parts.cleared)
  expect joined.entries == [entry(2, :climb), entry(3, :climb)] and joined.bests.get(:gaze) == 16
}

// What the play in the next test saves under each key. Browsers already hold such texts, so if a
// change alters these, mend the change.
fn recorded_saves() -> List<(Text, Text)> {
  games = list_text([perfect("glance", is_replay: true), perfect("study")])
  climbs = `{"entries":[{"place":0,"entry":{"seed":78,"pace":"glance","guesses":[],`
    + `"has_looked":true,"is_replay":false,"mode":"climb"}},`
    + `{"place":1,"entry":{"seed":77,"pace":"glance",`
    + `"guesses":[{"ribbons":1},"split","different","split",{"ribbons":1}],`
    + `"has_looked":false,"final_score":2,"is_replay":false,"mode":"climb"}}],`
    + `"bests":[["glance",2]]}`
  [
    ("ribbons-diary", games),
    ("ribbons-climbs", climbs),
    ("ribbons-cleared", list_text([perfect("study")])),
    ("ribbons-spare", games),
  ]
}

test "games, climbs and a clearing are saved as just the texts on record" with test_tabs {
  set_time_limit(120s)
  tab = open("/?game=77&pace=study")
  play_right(tab)
  tab.click("Play")
  clear_history(tab)
  tab.visit("/?game=77&pace=glance")
  play_right(tab)
  tab.visit("/?climb=77&pace=glance")
  play_through(tab, ["1", "Split one", "Different ribbons", "Split one", "1"])
  expect tab.is_visible("2 of 42")
  tab.visit("/?climb=78&pace=glance")
  tab.click("Look")
  expect tab.stored_keys(:local).size == 4
  for (key, text) in recorded_saves() { expect tab.stored(:local, key) == text }
}

test "the texts on record are read as the play that saved them" with test_tabs {
  set_time_limit(120s)
  tab = open_blank_tab()
  for (key, text) in recorded_saves() { tab.store(:local, key, text) }

  tab.visit("/")
  expect lately(tab) == [
    "Your latest scores at Glance: 12 (replay)",
    "Your best climb at Glance: 2",
    "Carry on climbing from knot 1",
    "Clear history",
  ]
  tab.click("Study, no clock")
  expect lately(tab) == ["Carry on climbing from knot 1", "Clear history"]
  tab.click("Carry on climbing from knot 1")
  expect tab.is_visible("3 lives") and tab.is_visible(times_up)
}
