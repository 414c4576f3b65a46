// These read the drawing back as a player sees it, and check the rules against that alone.
import random
import test_tabs { BrowserTab, css }
import ./draft
import ./player { answer, go_on, open, start_today }
import ./samples { ribbon_count }
import ./shapes { Shape }
import ./weave { Joint, Weave }

with test_tabs

const layer = ".easel > svg > .ribbons"

type Place = (F64, F64)

// One command of a path. A line's control point is its middle.
type Stroke { start: Place, control: Place, end: Place, is_line: Bool = false }

fn place(text: Str) -> Place {
  (x, y) = text.cut(',')
  (x.to_float() else panic("no x"), y?.to_float() else panic("no y"))
}

fn halfway(a: Place, b: Place) -> Place { ((a.0 + b.0) / 2.0, (a.1 + b.1) / 2.0) }

fn strokes(path: Str) -> List<Stroke> {
  if path == "" { return [] }
  var found = List<Stroke>(), start = (0.0, 0.0)
  commands = path.replace("Z", "").replace("M", ";M").replace("L", ";L").replace("Q", ";Q")
  for command in commands[1..].split(';') {
    places = command[1..].split(' ').list().map(text => place(text))
    end = places[places.size - 1]
    if command.starts_with("L") {
      found.push(Stroke { start, control: halfway(start, end), end, is_line: true })
    }

    if command.starts_with("Q") { found.push(Stroke { start, control: places[0], end }) }
    start = end
  }

  found
}

fn path_of(tab: BrowserTab, selector: Str) -> Text {
  tab.attribute(css(selector), "d") else panic("no path")
}

fn drawn(tab: BrowserTab, selector: Str) -> List<Stroke> {
  strokes(path_of(tab, "{layer} > {selector}"))
}

fn ribbons(tab: BrowserTab) -> List<List<Stroke>> {
  List.filled_by(tab.count(css("{layer} > .trail")), i => drawn(tab, ":nth-child({i + 1}) .face"))
}

// A crossing, and which of its two diagonals a stroke arrives along.
fn diagonal(stroke: Stroke) -> (Place, Bool) {
  (stroke.end, (stroke.end.0 > stroke.control.0) == (stroke.end.1 > stroke.control.1))
}

fn ends(loops: [List<Stroke>]) -> List<Place> {
  loops.flat_map(ribbon => ribbon.map(stroke => stroke.end))
}

fn crossing_count(loops: [List<Stroke>]) -> Int {
  places = ends(loops)
  places.count(end => places.count(other => other == end) == 2) / 2
}

fn expect_closed_and_alternating(tab: BrowserTab, loops: [List<Stroke>]) {
  places = ends(loops)
  var on_top = List<(Place, Bool)>()
  for i in 1..=loops.size {
    on_top += drawn(tab, ".bridges:nth-last-child({i}) .face").map(diagonal)
  }

  for ribbon in loops {
    for i, stroke in ribbon { expect stroke.end == ribbon[(i + 1) % ribbon.size].start }

    crossings = ribbon.filter(stroke => places.count(end => end == stroke.end) == 2).map(diagonal)
    for i, (at, way) in crossings {
      expect on_top.has((at, way)) != on_top.has(crossings[(i + 1) % crossings.size])
      expect on_top.has((at, way)) != on_top.has((at, not way))
    }
  }
}

// The middle of each of a ribbon's segments. One that's pointed is two lines.
fn middles(ribbon: [Stroke]) -> List<Place> {
  var found = List<Place>(), at = 0
  while ribbon.get(at) is some(stroke) {
    chord = halfway(stroke.start, stroke.end)
    found.push(if stroke.is_line { stroke.end } else { halfway(stroke.control, chord) })
    at += if stroke.is_line { 2 } else { 1 }
  }

  found
}

fn quarter(at: Place) -> (Int, Int) {
  ((at.0 / 40.0).floor().to_int_clamped(-1, 99), (at.1 / 40.0).floor().to_int_clamped(-1, 99))
}

// Each quarter of each tile of the ground has one segment in it.
fn expect_every_segment_once(tab: BrowserTab, loops: [List<Stroke>]) {
  var quarters = List<(Int, Int)>()
  for square in path_of(tab, ".easel .ground > :first-child")[1..].split('M') {
    (x, y) = quarter(place(square.cut('h').0))
    quarters += [(x, y), (x + 1, y), (x, y + 1), (x + 1, y + 1)]
  }

  expect loops.flat_map(ribbon => middles(ribbon)).map(quarter).sorted() == quarters.sorted()
}

fn pin(tab: BrowserTab, from_last: Int) -> Place {
  transform =
    tab.attribute(css(".pin:nth-last-child({from_last})"), "transform") else panic("no pin")
  place(transform.replace("translate(", "").replace(")", "").replace(" ", ","))
}

fn gap_squared(a: Place, b: Place) -> F64 { (a.0 - b.0) * (a.0 - b.0) + (a.1 - b.1) * (a.1 - b.1) }

// The second pin has to have another place, just as far from the first, with the other answer.
fn judge_pins(tab: BrowserTab, loops: [List<Stroke>]) -> Text {
  (first, second) = (pin(tab, 2), pin(tab, 1))
  places = loops.flat_map(ribbon => middles(ribbon))
  expect places.has(first) and places.has(second)
  own = loops.map(ribbon => middles(ribbon)).first_where(ribbon => ribbon.has(first))
    else panic("no ribbon")
  as_far = places.filter(other => gap_squared(first, other) == gap_squared(first, second))
  expect as_far.any(other => own.has(other) != own.has(second))
  if own.has(second) { "Same ribbon" } else { "Different ribbons" }
}

// A follow-up has to differ from its knot, and only inside the ring.
fn judge_change(tab: BrowserTab, was: [List<Stroke>], now: [List<Stroke>]) -> Text {
  (before, after, ring) = (ends(was), ends(now), css(".easel .ring"))
  (x, y) = place("{tab.attribute(ring, "cx") else ""},{tab.attribute(ring, "cy") else ""}")
  moved = before.filter(end => not after.has(end)) + after.filter(end => not before.has(end))
  expect not moved.is_empty()
  for end in moved {
    expect (end.0 - x).abs() <= 20.0 and (end.1 - y).abs() <= 20.0
  }

  expect (now.size - was.size).abs() == 1
  if now.size > was.size { "Split one" } else { "Joined two" }
}

fn answer_from_the_drawing(tab: BrowserTab, knots: Int) {
  var last = List<List<Stroke>>()
  for index in 0..2 * knots {
    expect ribbons(tab).is_empty()
    tab.click("Look")
    expect tab.count(css(".dyed, .breaks, .tally")) == 0
    loops = ribbons(tab)
    expect crossing_count(loops) > 0
    expect_closed_and_alternating(tab, loops)
    expect_every_segment_once(tab, loops)
    if tab.is_visible("Split one") {
      tab.click(judge_change(tab, last, loops))
    } else if tab.is_visible("Same ribbon") {
      tab.click(judge_pins(tab, loops))
    } else {
      tab.click("{loops.size}")
    }

    tab.click("Skip the dye")
    expect tab.texts(css(".score")) == ["{index + 1} right"]
    expect tab.texts(css(".round")) == ["Knot {index / 2 + 1} of {knots}"]
    last = loops
    go_on(tab)
  }
}

test "someone who follows the drawn ribbons gets every question right" {
  set_time_limit(5m)
  answer_from_the_drawing(open("/?game={each(20270301, 0, 1, 2, 3, 4, 5, 99_999_999)}"), 6)
}

test "someone who follows the drawn ribbons reaches the top of a climb" {
  set_time_limit(5m)
  tab = open("/?climb={each(20270301, 99_999_999)}")
  answer_from_the_drawing(tab, 21)
  expect tab.is_visible("You reached the top.")
}

// These have what the designer never weaves, such as bare rings and long runs of bends.
test "any breaks in any shape are drawn as closed ribbons that alternate" {
  set_time_limit(5m)
  (shape, broken_percent) = (Shape.all[each(0..Shape.all.size)], each(0, 30, 60, 100))
  var rng = random.new(broken_percent), weave = Weave { tiles: shape.tiles() }
  for junction in weave.junctions() {
    if rng.below(100) < broken_percent {
      weave.joints[junction] = if rng.chance(0.5) { :wall } else { :rail }
    }
  }

  tab = open("/?loom={draft.code(shape, weave)}")
  tab.click("Dye")
  loops = ribbons(tab)
  expect loops.size == ribbon_count(weave)
  expect crossing_count(loops) == weave.junctions().size - weave.joints.size
  expect_closed_and_alternating(tab, loops)
  expect_every_segment_once(tab, loops)
}

// A bridge's coats differ in length, but each is two strokes that meet at its crossing.
fn spanned(bridges: [Stroke]) -> List<Place> {
  bridges.map(stroke => stroke.end).filter(end => bridges.any(other => other.start == end))
}

test "the dye ends up covering each ribbon and its bridges" {
  tab = start_today()
  answer(tab, "4")
  for i in 1..=4 {
    expect drawn(tab, ".dyed:nth-child({2 * i}) .face")
      == drawn(tab, ".trail:nth-child({2 * i - 1}) .face")
    bridges = ".bridges:nth-last-child({i})"
    expect spanned(drawn(tab, "{bridges} > g > .face")) == spanned(drawn(tab, "{bridges} > .face"))
  }
}

test "the peephole and the close-ups show the right side of a change" {
  tab = start_today()
  answer(tab, "4")
  go_on(tab)
  expect tab.texts(css("figcaption")) == ["Before", "After"]
  expect tab.count(css(".as-it-was .trail")) == 4
  expect tab.count(css("figure:first-child .trail")) == 4
  expect tab.count(css("figure:last-child .trail")) == 5
}

// A peephole draws the whole knot, so without its stencil it would be a look with no clock.
test "before a follow-up's look, no more of the knot shows than is in the ring" {
  tab = start_today()
  answer(tab, "4")
  go_on(tab)
  expect tab.count(css(".trail")) == 13
  expect tab.count(css(`[clip-path="url(#peephole)"] .trail`)) == 13
  expect tab.attribute(css("#peephole > circle"), "r") == "50"
}

test "the old junction shows until the look, fades during it, and is gone for the verdict" {
  tab = start_today()
  answer(tab, "4")
  go_on(tab)
  expect tab.count(css(".as-it-was")) == 1 and tab.count(css(".changing")) == 0
  tab.click("Look")
  expect tab.count(css(".as-it-was.changing")) == 1
  for label in ["Split one", "Skip the dye"] {
    tab.click(label)
    expect tab.count(css(".as-it-was")) == 0
  }
}
