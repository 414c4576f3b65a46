// The outlines that knots are woven in. Each is the same when it's mirrored or turned upside down.
// A shape with a window needs an even number of columns, or no symmetrical pattern is one ribbon.
import ./grid { Line, Tile }

pub table Shape | title: Str     | columns: Line | rows: Line {
  tablet        | "Tablet"       | 5             | 3
  band          | "Band"         | 9             | 2
  cross         | "Cross"        | 9             | 6
  panel         | "Panel"        | 8             | 5
  border        | "Border"       | 10            | 7
  carpet        | "Carpet page"  | 11            | 7
  frontispiece  | "Frontispiece" | 16            | 8
}

fn Shape.covers(self, tile: Tile) -> Bool {
  // Measuring from the nearer edge makes the shape symmetrical.
  across = min(tile.column, @columns - 1 - tile.column)
  down = min(tile.row, @rows - 1 - tile.row)
  match self {
    :tablet | :band | :panel => true
    :cross => across >= 3 or down >= 2 or (across >= 2 and down >= 1)
    :border | :frontispiece => across < 2 or down < 2
    :carpet => across > 0 or down > 0
  }
}

pub fn Shape.tiles(self) -> Set<Tile> {
  var tiles = Set<Tile>()
  for row in 0..@rows {
    for column in 0..@columns {
      if @covers(Tile { column, row }) { tiles.add(Tile { column, row }) }
    }
  }

  tiles
}
