// Games, answers and weaves for tests, and a second way to find ribbons that shares no code with
// the tracer.
import ./game { GameId, Pace, Seed }
import ./grid { Junction, Line, Segment, Tile }
import ./puzzle { Answer, Puzzle }
import ./weave { Joint, Weave }

pub fn game_id(seed: Seed, pace: Pace) -> GameId { GameId { seed, pace, mode: :game } }

pub fn climb_id(seed: Seed, pace: Pace) -> GameId { GameId { seed, pace, mode: :climb } }

// The right answer, or the first of the wrong ones.
pub fn pick_answer(puzzle: Puzzle, is_right: Bool) -> Answer {
  puzzle.choices().filter(choice => (choice == puzzle.truth()) == is_right)[0]
}

pub fn tile(column: Line, row: Line) -> Tile { Tile { column, row } }

pub fn east_of(column: Line, row: Line) -> Junction {
  Junction { tile: tile(column, row), is_east: true }
}

pub fn south_of(column: Line, row: Line) -> Junction {
  Junction { tile: tile(column, row), is_east: false }
}

// A rectangle with no breaks.
pub fn plait(columns: Line, rows: Line) -> Weave {
  var tiles = Set<Tile>()
  for row in 0..rows {
    for column in 0..columns { tiles.add(tile(column, row)) }
  }

  Weave { tiles }
}

pub type Near = Int where 0 <= it < 4
pub type Alteration = hole(Near, Near) | east(Near, Near, Joint) | south(Near, Near, Joint)

pub fn altered(alterations: [Alteration]) -> Weave {
  var weave = plait(4, 4)
  for alteration in alterations {
    match alteration {
      :hole(column, row) => _ = weave.tiles.swap_remove(tile(column, row))
      :east(column, row, joint) => weave.joints[east_of(column, row)] = joint
      :south(column, row, joint) => weave.joints[south_of(column, row)] = joint
    }
  }

  weave
}

// A quarter of a tile, which holds one segment.
pub type Cell = (Int, Int)

pub fn cell(segment: Segment) -> Cell {
  (
    2 * segment.tile.column + (if segment.corner is :north_east | :south_east { 1 } else { 0 }),
    2 * segment.tile.row + (if segment.corner is :south_west | :south_east { 1 } else { 0 }),
  )
}

// The pairs of cells whose segments are tied together.
fn ties(weave: Weave) -> List<(Cell, Cell)> {
  places = Set.of(weave.tiles.map(each => (Int(each.column), Int(each.row))))
  var found = List<(Cell, Cell)>()
  for (column, row) in places {
    (x, y) = (2 * column, 2 * row)
    if not places.has((column - 1, row)) { found.push(((x, y), (x, y + 1))) }
    if not places.has((column, row - 1)) { found.push(((x, y), (x + 1, y))) }
    east = if places.has((column + 1, row)) {
      weave.joint(east_of(column, row))
    } else {
      Joint.wall
    }

    south = if places.has((column, row + 1)) {
      weave.joint(south_of(column, row))
    } else {
      Joint.wall
    }

    found += tie(east, (x + 1, y), (x + 1, y + 1), (x + 2, y), (x + 2, y + 1))
    found += tie(south, (x, y + 1), (x + 1, y + 1), (x, y + 2), (x + 1, y + 2))
  }

  found
}

// Cells a and b are in one tile, and face c and d in the other.
fn tie(joint: Joint, a: Cell, b: Cell, c: Cell, d: Cell) -> List<(Cell, Cell)> {
  match joint {
    :crossing => [(a, d), (b, c)]
    :rail => [(a, c), (b, d)]
    :wall => [(a, b), (c, d)]
  }
}

// Gives two cells the same label just if they're in the same ribbon, by spreading the least label.
pub fn labels(weave: Weave) -> Map<Cell, Cell> {
  all_ties = ties(weave)
  var found = Map<Cell, Cell>(), is_settled = false
  while not is_settled {
    is_settled = true
    for (a, b) in all_ties {
      (first, second) = (found.get(a) else a, found.get(b) else b)
      if first == second { continue }
      least = if first < second { first } else { second }
      found[a] = least
      found[b] = least
      is_settled = false
    }
  }

  found
}

pub fn ribbon_count(weave: Weave) -> Int {
  woven = labels(weave).filter(((x, y), _) => weave.tiles.has(tile(x / 2, y / 2)))
  Set.of(woven.values()).size
}
