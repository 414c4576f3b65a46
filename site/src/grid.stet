// The hidden grid. Each square tile holds four segments of ribbon, one across each corner, which
// make a diamond. They meet those of the next tile at a junction, in the middle of the shared side.

pub type Line = Int where 0 <= it < 32
pub data Tile { column: Line, row: Line }

pub table Side | dx: Int | dy: Int {
  north        | 0       | -1
  east         | 1       | 0
  south        | 0       | 1
  west         | -1      | 0
}

// Going clockwise round its tile, a corner's segment runs from one side to another.
pub table Corner | from: Side | to: Side {
  north_east     | :north     | :east
  south_east     | :east      | :south
  south_west     | :south     | :west
  north_west     | :west      | :north
}

pub data Segment { tile: Tile, corner: Corner }

// A junction is named after the tile to the west or north of it, so that it has only one name.
pub data Junction { tile: Tile, is_east: Bool }

pub table opposite(side: Side) -> Side {
  :north => :south
  :east  => :west
  :south => :north
  :west  => :east
}

pub fn Tile.neighbor(self, side: Side) -> Tile? {
  Tile { column: try Line.of(@column + side.dx), row: try Line.of(@row + side.dy) }
}

pub fn Tile.junction(self, side: Side) -> Junction? {
  neighbor = try @neighbor(side)
  Junction { tile: if side is :east | :south { self } else { neighbor }, is_east: side.dx != 0 }
}

pub fn Junction.side(self) -> Side {
  if @is_east { :east } else { :south }
}

// A segment, and the way that it's being followed round its tile.
pub data Step { segment: Segment, is_clockwise: Bool }

// The side that the step ends on.
pub fn Step.exit(self) -> Side {
  if @is_clockwise { @segment.corner.to } else { @segment.corner.from }
}

pub fn Step.reversed(self) -> Step { Step { segment: @segment, is_clockwise: not @is_clockwise } }

// Whether the ribbon is on top, if this step ends at a crossing.
pub fn Step.is_over(self) -> Bool { @is_clockwise }

pub fn Tile.step_from(self, side: Side, is_clockwise: Bool) -> Step {
  Step { segment: Segment { tile: self, corner: corner_from(side, is_clockwise) }, is_clockwise }
}

table corner_from(side: Side, is_clockwise: Bool) -> Corner {
  :north | true  => :north_east
  :north | false => :north_west
  :east  | true  => :south_east
  :east  | false => :north_east
  :south | true  => :south_west
  :south | false => :south_east
  :west  | true  => :north_west
  :west  | false => :south_west
}
