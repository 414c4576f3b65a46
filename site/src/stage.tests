// These read the drawing back as a player sees it, and check the rules against that alone.
import test_tabs { BrowserTab, css }
import ./player { answer, go_on, start_today }

with test_tabs

const layer = ".easel > svg > .ribbons"

type Place = (F64, F64)

// One command of a path. A straight line's control point is its middle.
type Stroke { start: Place, control: Place, end: Place }

fn place(text: Str) -> Place {
  (x, y) = text.cut(',')
  (x.to_float() else panic("no x"), y?.to_float() else panic("no y"))
}

fn halfway(a: Place, b: Place) -> Place { ((a.0 + b.0) / 2.0, (a.1 + b.1) / 2.0) }

fn strokes(path: Str) -> List<Stroke> {
  var found = List<Stroke>(), start = (0.0, 0.0)
  commands = path.replace("Z", "").replace("M", ";M").replace("L", ";L").replace("Q", ";Q")
  for command in commands[1..].split(';') {
    places = command[1..].split(' ').list().map(text => place(text))
    end = places[places.size - 1]
    if command.starts_with("L") {
      found.push(Stroke { start, control: halfway(start, end), end })
    }

    if command.starts_with("Q") { found.push(Stroke { start, control: places[0], end }) }
    start = end
  }

  found
}

fn drawn(tab: BrowserTab, selector: Str) -> List<Stroke> {
  strokes(tab.attribute(css("{layer} > {selector}"), "d") else panic("no path"))
}

fn ribbons(tab: BrowserTab) -> List<List<Stroke>> {
  List.filled_by(tab.count(css("{layer} > .trail")), i => drawn(tab, ":nth-child({i + 1}) .face"))
}

// A crossing, and which of its two diagonals a stroke arrives along.
fn diagonal(stroke: Stroke) -> (Place, Bool) {
  (stroke.end, (stroke.end.0 > stroke.control.0) == (stroke.end.1 > stroke.control.1))
}

fn expect_closed_and_alternating(tab: BrowserTab) {
  loops = ribbons(tab)
  ends = loops.flat_map(ribbon => ribbon.map(stroke => stroke.end))
  var on_top = List<(Place, Bool)>()
  for i in 1..=loops.size {
    on_top += drawn(tab, ".bridges:nth-last-child({i}) .face").map(diagonal)
  }

  for ribbon in loops {
    expect ribbon[0].start == ribbon[ribbon.size - 1].end
    crossings = ribbon.filter(stroke => ends.count(end => end == stroke.end) == 2)
    levels = crossings.map(stroke => on_top.has(diagonal(stroke)))
    for i, level in levels { expect level != levels[(i + 1) % levels.size] }
  }

  expect ends.any(end => ends.count(other => other == end) == 2)
}

fn pinned_ribbon(tab: BrowserTab, pin: Str) -> Int {
  transform = tab.attribute(css(pin), "transform") else panic("no pin")
  at = place(transform.replace("translate(", "").replace(")", "").replace(" ", ","))
  ribbons(tab).find_where(ribbon => ribbon.any(stroke => {
    stroke.end == at or halfway(stroke.control, halfway(stroke.start, stroke.end)) == at
  })) else panic("the pin isn't on a ribbon")
}

test "someone who follows the drawn ribbons gets every question right" {
  set_time_limit(120s)
  tab = start_today()
  var last_count = 0
  for index in 0..12 {
    tab.click("Look")
    expect_closed_and_alternating(tab)
    count = ribbons(tab).size
    if tab.is_visible("Split one") {
      expect (count - last_count).abs() == 1
      tab.click(if count > last_count { "Split one" } else { "Joined two" })
    } else if tab.is_visible("Same ribbon") {
      is_shared =
        pinned_ribbon(tab, ".pin:last-child") == pinned_ribbon(tab, ".pin:nth-last-child(2)")
      tab.click(if is_shared { "Same ribbon" } else { "Different ribbons" })
    } else {
      tab.click("{count}")
    }

    tab.click("Skip the dye")
    expect tab.texts(css(".score")) == ["{index + 1} right"]
    expect tab.texts(css(".round")) == ["Knot {index / 2 + 1} of 6"]
    last_count = count
    go_on(tab)
  }
}

test "a follow-up differs from its knot only inside the ring" {
  tab = start_today()
  tab.click("Look")
  before = ribbons(tab).flat_map(ribbon => ribbon.map(stroke => stroke.end))
  tab.click("1")
  tab.click("Skip the dye")
  go_on(tab)
  tab.click("Look")
  after = ribbons(tab).flat_map(ribbon => ribbon.map(stroke => stroke.end))
  ring = css(".easel .ring")
  (x, y) = place("{tab.attribute(ring, "cx") else ""},{tab.attribute(ring, "cy") else ""}")
  moved = before.filter(end => not after.has(end)) + after.filter(end => not before.has(end))
  expect not moved.is_empty()
  for end in moved {
    expect (end.0 - x).abs() <= 20.0 and (end.1 - y).abs() <= 20.0
  }
}

// A bridge's coats differ in length, but each is two strokes that meet at its crossing.
fn spanned(bridges: [Stroke]) -> List<Place> {
  bridges.map(stroke => stroke.end).filter(end => bridges.any(other => other.start == end))
}

test "the dye ends up covering each ribbon and its bridges" {
  tab = start_today()
  answer(tab, "4")
  for i in 1..=4 {
    expect drawn(tab, ".dyed:nth-child({2 * i}) .face")
      == drawn(tab, ".trail:nth-child({2 * i - 1}) .face")
    bridges = ".bridges:nth-last-child({i})"
    expect spanned(drawn(tab, "{bridges} > g > .face")) == spanned(drawn(tab, "{bridges} > .face"))
  }
}

test "the peephole and the close-ups show the right side of a change" {
  tab = start_today()
  answer(tab, "4")
  go_on(tab)
  expect tab.texts(css("figcaption")) == ["Before", "After"]
  expect tab.count(css(".as-it-was .trail")) == 4
  expect tab.count(css("figure:first-child .trail")) == 4
  expect tab.count(css("figure:last-child .trail")) == 5
}
