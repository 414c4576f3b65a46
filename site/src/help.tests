import random
import test_tabs { BrowserTab, css, wait }
import ./grid { opposite }
import ./player { answer, go_on, hide_for, open, times_up }
import ./samples { plait }

with test_tabs

// The help's own pictures are outside `main`.
fn ribbons_drawn(tab: BrowserTab) -> Int { tab.count(css("main .trail")) }

type Exit = button | escape | backdrop

fn close_help(tab: BrowserTab, exit: Exit) {
  match exit {
    :button => tab.click("Got it")
    :escape => tab.press("escape")
    :backdrop => {
      tab.point_at(css("dialog"), -5.0, -5.0)
      tab.pointer_down()
      tab.pointer_up()
    }
  }

  expect tab.count(css("dialog")) == 0
}

test "the help stops the clock and hides the knot, however it's closed" {
  set_time_limit(120s)
  tab = open("/?game=77&pace=gaze")
  tab.click("Look")
  wait(3500ms)
  tab.click("How it works")
  expect ribbons_drawn(tab) == 0
  wait(20s)
  expect ribbons_drawn(tab) == 0
  close_help(tab, each(Exit.button, Exit.escape, Exit.backdrop))
  expect ribbons_drawn(tab) == 3 and tab.texts(css(".fuse")) == ["5 s"]
  wait(4s)
  expect ribbons_drawn(tab) == 3
  wait(1s)
  expect ribbons_drawn(tab) == 0 and tab.is_visible(times_up)
}

test "the help hides a follow-up's peephole and close-ups too" {
  tab = open("/?game=77&pace=gaze")
  answer(tab, "3")
  go_on(tab)
  tab.click("Look")
  expect ribbons_drawn(tab) == 14
  tab.click("How it works")
  expect ribbons_drawn(tab) == 0
  tab.click("Got it")
  expect ribbons_drawn(tab) == 14
}

test "a reload with the help open still uses the look up" {
  tab = open("/?game=77&pace=glance")
  tab.click("Look")
  tab.click("How it works")
  tab.reload()
  expect ribbons_drawn(tab) == 0 and tab.is_visible(times_up)
}

test "the help doesn't bring back a look that has run out" {
  tab = open("/?game=77&pace=gaze")
  tab.click("Look")
  wait(9s)
  tab.click("How it works")
  tab.click("Got it")
  expect ribbons_drawn(tab) == 0 and tab.is_visible(times_up)
}

test "the help leaves a look with no clock as it is" {
  tab = open("/?game=77&pace=study")
  tab.click("Look")
  tab.click("How it works")
  expect ribbons_drawn(tab) == 3
}

type Interruption =
  | help(is_escaped: Bool)
  | loom
  | loom_behind_help
  | hidden(Duration)
  | hidden_with_help

const interruptions: List<Interruption> = [
  :help(false),
  :help(true),
  :loom,
  :loom_behind_help,
  :hidden(30ms),
  :hidden(1230ms),
  :hidden_with_help,
]

const frame = 100ms

fn stay_away(tab: BrowserTab) {
  expect tab.count(css(".play .trail")) == 0
  wait(1230ms)
  expect tab.count(css(".play .trail")) == 0
}

fn interrupt(tab: BrowserTab, interruption: Interruption) {
  match interruption {
    :help(is_escaped) => {
      tab.click("How it works")
      stay_away(tab)
      close_help(tab, if is_escaped { :escape } else { :button })
    }
    :loom => {
      tab.click("Loom")
      stay_away(tab)
      tab.back()
    }
    :loom_behind_help => {
      for label in ["Loom", "How it works"] { tab.click(label) }

      tab.back()
      stay_away(tab)
      close_help(tab, :button)
    }
    :hidden(time) => hide_for(tab, time)
    :hidden_with_help => {
      tab.click("How it works")
      hide_for(tab, 1s)
      stay_away(tab)
      close_help(tab, :button)
    }
  }
}

test "however a look is interrupted, the knot shows for its allotted time, to within a frame" {
  set_time_limit(5m)
  (is_gaze, is_follow_up, count) = (each(false, true), each(false, true), each(0, 1, 5, 24))
  var rng = random.new(if is_gaze { count } else { 100 + count })
  tab = open("/?game=77&pace={if is_gaze { "gaze" } else { "glance" }}")
  if is_follow_up {
    answer(tab, "3")
    go_on(tab)
  }

  var left = if is_gaze { 8s } else { 4s }
  tab.click("Look")
  whole = ribbons_drawn(tab)
  for _ in 0..count {
    // Most of these are shorter than a frame, and they all fit in the shortest look.
    glimpse = Duration.from_ms(rng.below(160))
    wait(glimpse)
    left -= glimpse
    interrupt(tab, interruptions[rng.below(interruptions.size)])
    expect ribbons_drawn(tab) == whole
  }

  wait(left - 1ms)
  expect ribbons_drawn(tab) == whole and not tab.is_visible(times_up)
  wait(frame + 1ms)
  expect tab.count(css(".easel .trail")) == 0 and tab.is_visible(times_up)
}

test "opening the help or hiding the tab between one frame and the next wins no time" {
  set_time_limit(120s)
  interruption = each(Interruption.help(true), Interruption.hidden(1s))
  tab = open("/?game=77&pace=glance")
  tab.click("Look")
  var glimpses = 0
  while ribbons_drawn(tab) > 0 and glimpses < 60 {
    wait(80ms)
    glimpses += 1
    interrupt(tab, interruption)
  }

  expect glimpses == 50 and tab.is_visible(times_up)
}

test "the help says that a change can reroute a ribbon, as its third picture does" {
  tab = open("/")
  tab.click("How it works")
  expect tab.texts(css("dialog b")) == ["1 ribbon", "2 ribbons", "1 ribbon"]
  for phrase in [
    "some changes only reroute it without splitting it, as in the third picture",
    "The game never asks about those.",
  ] {
    expect tab.has_text(css("dialog"), phrase)
  }
}

table effect_word(added: Int) -> Str {
  1    => "split"
  0    => "reroute"
  -1   => "join"
  else => "nothing that the help could say"
}

// What each change to a junction does, among the junctions whose strands have this many colors.
fn effects_of_changes(knot: Knot, colors: Int) -> List<Text> {
  var found = List<Text>()
  for junction in knot.weave.junctions() {
    (near, side) = (junction.tile, junction.side())
    far = near.neighbor(side) else panic("no tile beyond the junction")
    steps =
      [true, false].flat_map(way => [near.step_from(side, way), far.step_from(opposite(side), way)])
    if Set.of(steps.map(step => knot.ribbon_at(step.segment))).size != colors { continue }
    for joint in Joint.all {
      if joint == knot.weave.joint(junction) { continue }
      found.push(effect_word(Knot(knot.weave.with_joint(junction, joint)).count() - knot.count()))
    }
  }

  found
}

test "for strands of one color or two, the help names just the things that a change can do" {
  set_time_limit(120s)
  (colors, condition) = each((1, "were one"), (2, "were two"))
  weave = plait(4, 2)
  knots =
    weave.junctions().flat_map(at => Joint.all.map(joint => Knot(weave.with_joint(at, joint))))
  effects = Set.of(knots.flat_map(knot => effects_of_changes(knot, colors)))
  tab = open("/")
  tab.click("How it works")
  text = tab.texts(css("dialog p")).join(" ")
  rule = text.split('.').list().first_where(sentence => sentence.contains(condition))
    else panic("the help has no such rule")
  named = [1, 0, -1].map(added => "{effect_word(added)}").filter(word => rule.contains(word))
  expect named.sorted() == effects.map(word => word).sorted()
}
