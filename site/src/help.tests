import test_tabs { css }
import ./grid { opposite }
import ./player
import ./samples { plait }

with test_tabs

test "the help says that a change can reroute a ribbon, as its third picture does" {
  tab = player.open("/")
  tab.click("How it works")
  expect tab.texts(css("dialog b")) == ["1 ribbon", "2 ribbons", "1 ribbon"]
  for phrase in [
    "some changes only reroute it without splitting it, as in the third picture",
    "The game never asks about those.",
  ] {
    expect tab.has_text(css("dialog"), phrase)
  }
}

table effect_word(added: Int) -> Str {
  1    => "split"
  0    => "reroute"
  -1   => "join"
  else => "nothing that the help could say"
}

// What each change to a junction does, among the junctions whose strands have this many colors.
fn effects_of_changes(knot: Knot, colors: Int) -> List<Text> {
  var found = List<Text>()
  for junction in knot.weave.junctions() {
    (near, side) = (junction.tile, junction.side())
    far = near.neighbor(side) else panic("no tile beyond the junction")
    steps =
      [true, false].flat_map(way => [near.step_from(side, way), far.step_from(opposite(side), way)])
    if Set.of(steps.map(step => knot.ribbon_at(step.segment))).size != colors { continue }
    for joint in Joint.all {
      if joint == knot.weave.joint(junction) { continue }
      found.push(effect_word(Knot(knot.weave.with_joint(junction, joint)).count() - knot.count()))
    }
  }

  found
}

test "for strands of one color or two, the help names just the things that a change can do" {
  set_time_limit(120s)
  (colors, condition) = each((1, "were one"), (2, "were two"))
  weave = plait(4, 2)
  knots =
    weave.junctions().flat_map(at => Joint.all.map(joint => Knot(weave.with_joint(at, joint))))
  effects = Set.of(knots.flat_map(knot => effects_of_changes(knot, colors)))
  tab = player.open("/")
  tab.click("How it works")
  text = tab.texts(css("dialog p")).join(" ")
  rule = text.split('.').list().first_where(sentence => sentence.contains(condition))
    else panic("the help has no such rule")
  named = [1, 0, -1].map(added => "{effect_word(added)}").filter(word => rule.contains(word))
  expect named.sorted() == effects.map(word => word).sorted()
}
