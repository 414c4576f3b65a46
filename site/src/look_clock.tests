// How long a look lasts, and what stops its clock.
import random
import test_tabs { BrowserTab, css, wait }
import ./player {
  answer, go_on, hide_for, open, press_keys, progress, start, start_today, times_up,
}

with test_tabs

// The help's own pictures are outside `main`.
fn ribbons_drawn(tab: BrowserTab) -> Int { tab.count(css("main .trail")) }

type Exit = button | escape | backdrop

fn close_help(tab: BrowserTab, exit: Exit) {
  match exit {
    :button => tab.click("Got it")
    :escape => tab.press("escape")
    :backdrop => {
      tab.point_at(css("dialog"), -5.0, -5.0)
      tab.pointer_down()
      tab.pointer_up()
    }
  }

  expect tab.count(css("dialog")) == 0
}

test "the knot shows only for the length of the look" {
  tab = start_today()
  expect tab.is_visible("Count the separate closed loops. You get 8 seconds.")
  wait(1m)
  expect tab.count(css(".trail")) == 0
  tab.click("Look")
  wait(7500ms)
  expect tab.count(css(".trail")) == 4 and tab.count(css(".dyed, .breaks, .tally")) == 0
  expect tab.texts(css(".fuse")) == ["1 s"]
  wait(1s)
  expect tab.count(css(".trail")) == 0 and tab.is_visible(times_up)
}

test "an early answer's clock doesn't cut the next look short" {
  tab = start_today()
  tab.click("Look")
  wait(6s)
  tab.click("4")
  tab.click("Skip the dye")
  go_on(tab)
  tab.click("Look")
  wait(4500ms)
  expect tab.texts(css(".fuse")) == ["4 s"]
}

test "Study has no clock" {
  tab = open("/")
  tab.click("Study, no clock")
  start(tab, "Play today’s knots")
  tab.click("Look")
  wait(10m)
  expect tab.count(css(".trail")) == 4 and tab.count(css(".fuse")) == 0
}

test "a climb's look lasts as long as it says, and the help stops its clock" {
  set_time_limit(120s)
  tab = open("/?climb=77&pace=glance")
  tab.press("enter")

  wait(2s)
  tab.click("How it works")
  wait(10s)
  expect ribbons_drawn(tab) == 0
  tab.click("Got it")
  wait(2900ms)
  expect ribbons_drawn(tab) == 1
  wait(200ms)
  expect tab.is_visible(times_up)
  press_keys(tab, ["1", "enter"])
  expect progress(tab) == ["Knot 1 of 21", "3 lives", "1 right"]
}

// ---- The help

test "the help stops the clock and hides the knot, however it's closed" {
  set_time_limit(120s)
  tab = open("/?game=77&pace=gaze")
  tab.click("Look")
  wait(3500ms)
  tab.click("How it works")
  expect ribbons_drawn(tab) == 0
  wait(20s)
  expect ribbons_drawn(tab) == 0
  close_help(tab, each(Exit.button, Exit.escape, Exit.backdrop))
  expect ribbons_drawn(tab) == 3 and tab.texts(css(".fuse")) == ["5 s"]
  wait(4s)
  expect ribbons_drawn(tab) == 3
  wait(1s)
  expect ribbons_drawn(tab) == 0 and tab.is_visible(times_up)
}

test "the help hides a follow-up's peephole and close-ups too" {
  tab = open("/?game=77&pace=gaze")
  answer(tab, "3")
  go_on(tab)
  tab.click("Look")
  expect ribbons_drawn(tab) == 14
  tab.click("How it works")
  expect ribbons_drawn(tab) == 0
  tab.click("Got it")
  expect ribbons_drawn(tab) == 14
}

test "a reload with the help open still uses the look up" {
  tab = open("/?game=77&pace=glance")
  tab.click("Look")
  tab.click("How it works")
  tab.reload()
  expect ribbons_drawn(tab) == 0 and tab.is_visible(times_up)
}

test "the help doesn't bring back a look that has run out" {
  tab = open("/?game=77&pace=gaze")
  tab.click("Look")
  wait(9s)
  tab.click("How it works")
  tab.click("Got it")
  expect ribbons_drawn(tab) == 0 and tab.is_visible(times_up)
}

test "the help leaves a look with no clock as it is" {
  tab = open("/?game=77&pace=study")
  tab.click("Look")
  tab.click("How it works")
  expect ribbons_drawn(tab) == 3
}

// ---- Another screen, or a hidden tab

test "leaving a look and coming back neither wins time nor loses it" {
  tab = start_today()
  tab.click("Look")
  wait(3500ms)
  tab.back()
  wait(20s)
  tab.click("Carry on from knot 1")
  wait(1s)
  expect tab.texts(css(".fuse")) == ["4 s"]
}

test "the clock waits while the tab is hidden" {
  tab = start_today()
  tab.click("Look")
  wait(1500ms)
  hide_for(tab, 1m)
  wait(200ms)
  expect tab.texts(css(".fuse")) == ["7 s"]
}

test "hiding the tab uses none of a look, however often or for however long" {
  set_time_limit(120s)
  (count, time, opens_help) = each((8, 1500ms, false), (1, 1m, false), (2, 1500ms, true))
  tab = open("/?game=77&pace=glance")
  tab.click("Look")
  for hiding in 0..count {
    wait(150ms)
    if opens_help and hiding == 1 {
      tab.click("How it works")
      wait(1s)
      tab.click("Got it")
    }

    hide_for(tab, time)
  }

  wait(3900ms - 150ms * count)
  expect tab.count(css(".trail")) == 3
  wait(200ms)
  expect tab.count(css(".trail")) == 0 and tab.is_visible(times_up)
}

// ---- Any mix of interruptions

type Interruption =
  | help(is_escaped: Bool)
  | loom
  | loom_behind_help
  | hidden(Duration)
  | hidden_with_help

const interruptions: List<Interruption> = [
  :help(false),
  :help(true),
  :loom,
  :loom_behind_help,
  :hidden(30ms),
  :hidden(1230ms),
  :hidden_with_help,
]

const frame = 100ms

fn stay_away(tab: BrowserTab) {
  expect tab.count(css(".play .trail")) == 0
  wait(1230ms)
  expect tab.count(css(".play .trail")) == 0
}

fn interrupt(tab: BrowserTab, interruption: Interruption) {
  match interruption {
    :help(is_escaped) => {
      tab.click("How it works")
      stay_away(tab)
      close_help(tab, if is_escaped { :escape } else { :button })
    }
    :loom => {
      tab.click("Loom")
      stay_away(tab)
      tab.back()
    }
    :loom_behind_help => {
      for label in ["Loom", "How it works"] { tab.click(label) }

      tab.back()
      stay_away(tab)
      close_help(tab, :button)
    }
    :hidden(time) => hide_for(tab, time)
    :hidden_with_help => {
      tab.click("How it works")
      hide_for(tab, 1s)
      stay_away(tab)
      close_help(tab, :button)
    }
  }
}

test "however a look is interrupted, the knot shows for its allotted time, to within a frame" {
  set_time_limit(5m)
  (is_gaze, is_follow_up, count) = (each(false, true), each(false, true), each(0, 1, 5, 24))
  var rng = random.new(if is_gaze { count } else { 100 + count })
  tab = open("/?game=77&pace={if is_gaze { "gaze" } else { "glance" }}")
  if is_follow_up {
    answer(tab, "3")
    go_on(tab)
  }

  var left = if is_gaze { 8s } else { 4s }
  tab.click("Look")
  whole = ribbons_drawn(tab)
  for _ in 0..count {
    // Most of these are shorter than a frame, and they all fit in the shortest look.
    glimpse = Duration.from_ms(rng.below(160))
    wait(glimpse)
    left -= glimpse
    interrupt(tab, interruptions[rng.below(interruptions.size)])
    expect ribbons_drawn(tab) == whole
  }

  wait(left - 1ms)
  expect ribbons_drawn(tab) == whole and not tab.is_visible(times_up)
  wait(frame + 1ms)
  expect tab.count(css(".easel .trail")) == 0 and tab.is_visible(times_up)
}

test "opening the help or hiding the tab between one frame and the next wins no time" {
  set_time_limit(120s)
  interruption = each(Interruption.help(true), Interruption.hidden(1s))
  tab = open("/?game=77&pace=glance")
  tab.click("Look")
  var glimpses = 0
  while ribbons_drawn(tab) > 0 and glimpses < 60 {
    wait(80ms)
    glimpses += 1
    interrupt(tab, interruption)
  }

  expect glimpses == 50 and tab.is_visible(times_up)
}
