// A knot on the loom, where any junction can be changed, and the code that names it in a link.
import ./dye { Dye, inherit }
import ./grid { Junction }
import ./knot { Knot }
import ./shapes { Shape }
import ./weave { Joint, Weave }

pub data Draft { shape: Shape, knot: Knot, dyes: List<Dye> }

pub fn Draft.new(shape: Shape, take knot: Knot) -> Draft {
  Draft { shape, dyes: List.filled_by(knot.count(), dye => dye), knot }
}

pub fn Draft.plain(shape: Shape) -> Draft { Draft(shape, Knot(Weave { tiles: shape.tiles() })) }

table following(joint: Joint) -> Joint {
  :crossing => :wall
  :wall     => :rail
  :rail     => :crossing
}

pub fn Draft.turned(self, junction: Junction) -> Draft {
  knot = Knot(@knot.weave.with_joint(junction, following(@knot.weave.joint(junction))))
  Draft { shape: @shape, dyes: inherit(@knot, @dyes, knot), knot }
}

table letter(joint: Joint) -> Str {
  :crossing => "x"
  :wall     => "w"
  :rail     => "r"
}

// The shape's name, and then a letter for each junction.
pub fn code(shape: Shape, weave: Weave) -> Text {
  letters = weave.junctions().map(junction => letter(weave.joint(junction)))
  "{shape.name}-{letters.join("")}"
}

pub fn from_code(text: Str) -> Draft? {
  (name, some(letters)) = text.cut('-') else return none
  shape = try Shape.from_name(name)
  var weave = Weave { tiles: shape.tiles() }
  junctions = weave.junctions()
  if letters.size != junctions.size { return none }
  for index, junction in junctions {
    weave.joints[junction] = try Joint.all.first_where(joint => letter(joint)[0] == letters[index])
  }

  Draft(shape, Knot(weave))
}
