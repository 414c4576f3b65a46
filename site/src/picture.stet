// Draws a knot. Every ribbon is laid down whole, and then the bridges where one passes over another
// are drawn again on top.
import ./curves { tile_width }
import ./dye { Dye, Strand, vat }
import ./paths { Course }
import ./shapes { Shape }

const margin = 26

// Each coat of a bridge reaches a little further than the one below, to cover that one's edge.
table Coat   | reach: F64 {
  outline    | 0.34
  linen_hem  | 0.37
  linen_face | 0.4
  dye_hem    | 0.43
  dye_face   | 0.46
  drop       | 0.55
}

// `dyed` says how far along each strand its dye has run.
pub view Picture(shape: Shape, strands: [Strand], dyed: [F64], children: view(), ...svg) {
  width = shape.columns * tile_width + 2 * margin
  height = shape.rows * tile_width + 2 * margin
  <svg class="picture" viewBox="{-margin} {-margin} {width} {height}" ...>
    <Ground shape={shape}/>
    <Ribbons strands={strands} dyed={dyed}/>
    children()
  </svg>
}

pub fn tiles_path(shape: Shape) -> Text {
  square = "h{tile_width}v{tile_width}h{-tile_width}z"
  shape.tiles().map(tile => "M{tile.column * tile_width},{tile.row * tile_width}{square}").join("")
}

// Ever narrower strokes round the tiles leave a double rule round the shape's outline.
view Ground(shape: Shape) {
  live path = tiles_path(shape)

  <g class="ground">
    <path class="rule" stroke-width="48" d={@path}/>
    <path class="ink" stroke-width="40" d={@path}/>
    <path class="rule" stroke-width="24" d={@path}/>
    <path class="ink" stroke-width="21" d={@path}/>
  </g>
}

pub view Ribbons(strands: [Strand], dyed: [F64]) {
  <g class="ribbons">
    for index, strand in strands key index {
      <Trail course={strand.course} dye={strand.dye} dyed={dyed[index]}/>
    }
    for index, strand in strands key index { <Shadows course={strand.course}/> }
    for index, strand in strands key index {
      <Bridges course={strand.course} dye={strand.dye} dyed={dyed[index]}/>
    }
  </g>
}

view Trail(course: Course, dye: Dye?, dyed: F64) {
  live whole = course.trail(course.length())
  live stained = course.trail(dyed)

  <g class="trail">
    <path class="hem" d={@whole}/>
    <path class="face" d={@whole}/>
  </g>
  if dye is some(used) and dyed > 0.0 {
    <Colored class="dyed" dye={used}>
      <path class="hem" d={@stained}/>
      <path class="face" d={@stained}/>
      <Drop course={course} distance={dyed}/>
    </Colored>
  }
}

view Shadows(course: Course) {
  live path = course.bridges(course.length(), Coat.outline.reach)

  for width in 35..=51 by 4 { <path class="shadow" stroke-width={width} d={@path}/> }
  <path class="outline" d={@path}/>
}

view Bridges(course: Course, dye: Dye?, dyed: F64) {
  live hem = course.bridges(course.length(), Coat.linen_hem.reach)
  live face = course.bridges(course.length(), Coat.linen_face.reach)

  <g class="bridges">
    <path class="hem" d={@hem}/>
    <path class="face" d={@face}/>
    if dye is some(used) and dyed > 0.0 {
      <Colored dye={used}>
        <path class="hem" d={course.bridges(dyed, Coat.dye_hem.reach)}/>
        <path class="face" d={course.bridges(dyed, Coat.dye_face.reach)}/>
        if course.is_near_overpass(dyed, Coat.drop.reach) {
          <Drop course={course} distance={dyed}/>
        }
      </Colored>
    }
  </g>
}

// The wet front of the dye.
view Drop(course: Course, distance: F64) {
  if distance < course.length() {
    spot = course.spot_at(distance)
    <circle class="drop" cx={spot.x} cy={spot.y} r="12.5"/>
  }
}

pub view Colored(dye: Dye, children: view(), ...g) {
  color = vat(dye)
  <g style.color="oklch({color.lightness} {color.chroma} {color.hue})" ...>children()</g>
}
