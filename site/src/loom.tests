import test_tabs { BrowserTab, css, open_tab }
import ./player { finish_with_nine_right, open, press_keys, start_today }

with test_tabs

const plain_tablet = "/?loom=tablet-xxxxxxxxxxxxxxxxxxxxxx"

// Every junction is a wall, so each of the fifteen tiles holds a ring.
const rings = "/?loom=tablet-wwwwwwwwwwwwwwwwwwwwww"

test "a junction goes round its three states, and the page says what each did" {
  tab = open(rings)
  expect tab.texts(css("h2")) == ["15 ribbons"]
  tab.click("Junction 1, upright break")
  expect tab.texts(css("hgroup > *")) == ["14 ribbons", "That joined two ribbons."]
  expect tab.count(css(".dyed")) == 14
  tab.click("Junction 1, level break")
  expect tab.is_visible("That rerouted a ribbon, but neither split it nor joined it.")
  tab.click("Junction 1, crossing")
  expect tab.texts(css("hgroup > *")) == ["15 ribbons", "That split a ribbon in two."]
}

test "the page says when a change leaves just one ribbon" {
  tab = open(plain_tablet)
  tab.click("Junction 1, crossing")
  expect tab.texts(css("hgroup > *")) == ["2 ribbons", "That split a ribbon in two."]
  tab.click("Junction 1, upright break")
  expect tab.texts(css("hgroup > *"))
    == ["1 ribbon", "That joined the last two. It’s one endless ribbon."]
}

test "Undo goes back just 200 knots" {
  set_time_limit(5m)
  tab = open(plain_tablet)
  for _ in 0..201 { tab.click(css("#junction-0")) }

  for _ in 0..200 { tab.click("Undo") }

  expect tab.is_disabled("Undo") and tab.is_visible("Junction 1, upright break")
}

test "the work outlasts a visit to another screen, and a reload" {
  tab = open(rings)
  tab.click("Junction 1, upright break")
  tab.click("Play")
  tab.click("Loom")
  expect tab.address() == "/?loom=tablet-rwwwwwwwwwwwwwwwwwwwww"
  tab.reload()
  expect tab.is_visible("14 ribbons")
}

test "Undo takes back a clearing and a change of shape" {
  tab = open(rings)
  tab.type("Shape", "Band")
  tab.click("Clear breaks")
  expect tab.is_visible("1 ribbon")
  tab.click("Undo")
  tab.click("Undo")
  expect tab.address() == rings and tab.value("Shape") == "tablet"
}

test "the keys reach a junction and turn it" {
  tab = open(plain_tablet)
  tab.focus("Junction 1, crossing")
  press_keys(tab, ["left", "up", "right", "down", "down", "space"])
  expect tab.is_focused("Junction 11, upright break")
}

test "Right goes right when a narrow window stands the knot on end" {
  tab = open(plain_tablet)
  tab.resize(500, 900)
  tab.focus(css("#junction-10"))
  from = tab.bounding_box(css("circle:focus"))
  tab.press("right")
  to = tab.bounding_box(css("circle:focus"))
  expect to.x > from.x + 1.0 and (to.y - from.y).abs() < 1.0
}

test "the dye and the breaks can be hidden" {
  tab = open(rings)
  expect tab.count(css(".dyed")) == 15 and tab.count(css(".breaks")) == 1
  tab.click("Dye")
  tab.click("Breaks")
  expect tab.count(css(".dyed, .breaks")) == 0
}

test "a knot from a finished game opens on the loom, and Back returns to the score" {
  tab = start_today()
  finish_with_nine_right(tab)
  tab.click("Band, 5 ribbons")
  expect tab.texts(css("h2")) == ["5 ribbons"] and tab.value("Shape") == "band"
  tab.back()
  expect tab.is_visible("9 of 12")
}

test "after a reload, Undo doesn't swap the work for a knot that was never shown" {
  tab = open(rings)
  tab.click("Junction 1, upright break")
  expect tab.is_enabled("Undo")
  tab.reload()
  expect tab.is_disabled("Undo")
}

// A player gets there by jumping through the browser's history. A test can only go back one step,
// so it uses a fragment to put two of the loom's addresses side by side.
test "going straight from one of the loom's addresses to another shows that one's knot" {
  tab = open(rings)
  tab.visit("{rings}#again")
  tab.click("Clear breaks")
  tab.back()
  expect tab.address() == rings and tab.texts(css("h2")) == ["15 ribbons"]
  tab.forward()
  expect tab.address() == plain_tablet and tab.texts(css("h2")) == ["1 ribbon"]
}

test "undoing a join isn't called a join" {
  tab = open(rings)
  for label in ["Junction 1, upright break", "Junction 2, upright break", "Undo"] {
    tab.click(label)
  }

  expect tab.texts(css("hgroup > *"))
    == ["14 ribbons", "Press any junction to change it. Can you make it all one ribbon?"]
}

const damage_notice = "That link is damaged, so this is another knot."

test "a link that was cut short doesn't pass off another knot as its own" {
  tab = open("/?loom=tablet-wwwwwwwwww")
  expect tab.is_visible(damage_notice)
}

type Action = turn(junction: u8) | clear | another | reshape | undo | leave_and_return | reload
type Actions = List<Action> where it.size <= 12

fn take_action(tab: BrowserTab, action: Action) {
  match action {
    :turn(junction) => tab.click(css("#junction-{Int(junction) % tab.count(css("circle[id]"))}"))
    :clear => tab.click("Clear breaks")
    :another => tab.click("New knot")
    :reshape => tab.type("Shape", if tab.value("Shape") == "tablet" { "Band" } else { "Tablet" })
    :undo => if tab.is_enabled("Undo") { tab.click("Undo") }
    :leave_and_return => for label in ["Play", "Loom"] { tab.click(label) }
    :reload => tab.reload()
  }
}

// The ground and the breaks tell any knot from any other.
fn knot_shown(tab: BrowserTab) -> List<Text> {
  [".ground > :first-child", ".breaks"].map(
    part => tab.attribute(css(part), "d") else panic("no path")
  )
}

table expected_remark(action: Action, added: Int) -> Str {
  :turn(_) | 1  => "That split"
  :turn(_) | 0  => "That rerouted"
  :turn(_) | -1 => "That joined"
  _        | _  => "Press any junction"
}

test "Undo goes back through just the knots that were shown, and each remark is true" (
  is_from_link: Bool,
  actions: Actions,
) {
  set_time_limit(5m)
  tab = open(if is_from_link { rings } else { "/?loom=" })
  var earlier = List<List<Text>>()
  for action in actions {
    (before, ribbons_before) = (knot_shown(tab), tab.count(css(".trail")))
    take_action(tab, action)
    match action {
      :undo => expect knot_shown(tab) == (earlier.pop() else before)
      :leave_and_return | :reload => expect knot_shown(tab) == before
      else => earlier.push(before)
    }

    if action == :reload { earlier.clear() }
    expect tab.is_disabled("Undo") == earlier.is_empty()
    if action != :leave_and_return {
      added = tab.count(css(".trail")) - ribbons_before
      expect tab.has_text(css("hgroup p"), expected_remark(action, added))
    }
  }
}

type Travel = use(Action) | add_to_history | back | forward
type Travels = List<Travel> where it.size <= 12

test "wherever the history leads, the loom shows what was left there, and its link does too" (
  travels: Travels,
) {
  set_time_limit(5m)
  tab = open(rings)
  var left: List<List<Text>> = [knot_shown(tab)], at = 0
  for number, travel in travels {
    match travel {
      :use(:leave_and_return) => continue
      :use(action) => {
        take_action(tab, action)
        left[at] = knot_shown(tab)
      }
      :add_to_history => {
        tab.visit("{tab.address().cut('#').0}#{number}")
        left = left[..=at] + [left[at]]
        at += 1
      }
      :back => if at > 0 {
        tab.back()
        at -= 1
      }
      :forward => if at + 1 < left.size {
        tab.forward()
        at += 1
      }
    }

    expect knot_shown(tab) == left[at]
  }

  tab.click("Copy link")
  friend = open_tab("/?{(tab.copied() else "").cut('?').1 else ""}", browser: "phone")
  expect knot_shown(friend) == left[at]
}

test "any link to the loom either opens as it's written or is said to be damaged" (
  place: u8,
  removed: u8,
  added: u8,
) {
  set_time_limit(5m)
  whole = "tablet-xxwrwxxrxxxxrxxxrxxxxx"
  from = 1 + Int(place) % whole.size
  patches: List<Text> = ["", "x", "wr", "W", ".", "-", "%20", "%C3%A9"]
  rest = whole[min(from + removed, whole.size)..]
  link = "/?loom={whole[..from]}{patches[Int(added) % patches.size]}{rest}"
  tab = open(link)
  expect tab.is_visible(damage_notice) == (tab.address() != link)
}

test "the menu's link, which names no knot, isn't damaged" {
  expect not open("/?loom=").is_visible(damage_notice)
}
