// Links and saved games hold only a seed, so each seed has to deal what it always has. If one of
// these fails, old links now show other knots, and saved guesses are marked against them. So mend
// the change, and don't record the new deal here.
import codec
import sha256
import test_tabs { css }
import ./draft
import ./grid { Junction, Segment }
import ./player { answer, go_on, open }
import ./puzzle { Puzzle, deal, deal_climb }
import ./words

const recorded: [u8] = embed "seeds.txt"
const recorded_seeds: List<Int> = [0, 20270301, 99_999_999]

fn name_segment(segment: Segment) -> Text {
  "{segment.tile.column},{segment.tile.row} {segment.corner.name}"
}

fn name_junction(junction: Junction) -> Text {
  "{junction.side().name} of {junction.tile.column},{junction.tile.row}"
}

fn describe(puzzle: Puzzle) -> Text {
  question = match puzzle.question {
    :count => "count"
    :pins(pair) => "pins at {name_segment(pair.first)} and {name_segment(pair.second)}"
    :change(junction, _) => "change {name_junction(junction)}"
  }

  "{draft.code(puzzle.shape, puzzle.knot.weave)} {question}: {words.label(puzzle.truth())}"
}

fn transcript(seeds: [Int]) -> Text {
  seeds.map(seed => "game {seed}\n{deal(seed).map(describe).join("\n")}\n").join("")
}

test "the first seed, a day's and the last deal the knots and questions on record" {
  set_time_limit(120s)
  expect transcript(recorded_seeds).lines() == recorded.utf8_lossy().lines()
}

// A change to a rare turn of the search alters only a few games.
test "a hundred more seeds deal what they always have" {
  set_time_limit(5m)
  seeds = List.filled_by(100, index => 1 + index * 204_751)
  expect codec.hex(sha256.sha256(transcript(seeds)))
    == "1d2bd5150f70a2dd2fb464eef99d471c303cd0a0b500c54dc4b88ae0fb80c412"
}

test "thirty climbs deal what they always have" {
  set_time_limit(5m)
  climbs = List.filled_by(30, index => deal_climb(index * 3_448_275).map(describe).join("\n"))
  expect codec.hex(sha256.sha256(climbs.join("\n")))
    == "72396c0ddcee62562bf2d603b637bcd34c16bffab4d52bd9363a125edb1b4bc8"
}

// The tests above run as native code, and the page runs as JavaScript.
test "a game's link shows the knots on record, and takes their answers" with test_tabs {
  set_time_limit(120s)
  game = each(0..3)
  lines = recorded.utf8_lossy().lines()
  tab = open("/?game={recorded_seeds[game]}&pace=study")
  for line in lines[13 * game + 1..13 * game + 13] {
    answer(tab, line.cut_text(": ").1 else panic("no answer"))
    go_on(tab)
  }

  expect tab.texts(css("h2")) == ["12 of 12"]
  for round in 0..6 {
    (code, _) = lines[13 * game + 1 + 2 * round].cut(' ')
    expect tab.attribute(css("li:nth-child({round + 1}) a"), "href") == "?loom={code}"
  }
}

test "a link to the loom opens the knot that it was made from, in every shape of a game" {
  for puzzle in deal(0) {
    weave = puzzle.knot.weave
    opened = draft.from_code(draft.code(puzzle.shape, weave)) else panic("the code was refused")
    expect opened.shape == puzzle.shape and opened.knot.ribbons == puzzle.knot.ribbons
  }
}
