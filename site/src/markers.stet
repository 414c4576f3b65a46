// What's drawn on top of a knot: its cover, its breaks, the pins, and the ring round a junction.
import ./curves { Point, junction_point, tile_width }
import ./dye { Strand }
import ./grid { Junction }
import ./knot { Knot }
import ./paths { Course }
import ./picture { Ribbons, tiles_path }
import ./shapes { Shape }
import ./weave { Weave }

const ring_radius = 50

pub view Cloth(shape: Shape) {
  <pattern id="damask" width="80" height="80" patternUnits="userSpaceOnUse">
    <rect class="felt" width="80" height="80"/>
    <path class="stitches" d="M40,0Q44,36 80,40Q44,44 40,80Q36,44 0,40Q36,36 40,0"/>
    <path class="bead" d="M40,34l6,6l-6,6l-6,-6z"/>
  </pattern>
  <path class="cloth" fill="url(#damask)" d={tiles_path(shape)}/>
}

pub view Breaks(weave: Weave) {
  <path class="breaks" d={weave.junctions().map(junction => break_line(weave, junction)).join("")}/>
}

fn break_line(weave: Weave, junction: Junction) -> Text {
  (at, reach) = (junction_point(junction), tile_width / 2)
  match (weave.joint(junction), junction.is_east) {
    (:crossing, _) => ""
    (:wall, true) | (:rail, false) => "M{at.x},{at.y - reach}v{tile_width}"
    (:wall, false) | (:rail, true) => "M{at.x - reach},{at.y}h{tile_width}"
  }
}

pub view Pin(at: Point) {
  <g class="pin" transform="translate({at.x} {at.y})">
    <circle class="halo" r="30"/>
    <circle class="head" r="10.5"/>
    <circle class="glint" r="4.5"/>
  </g>
}

pub view Ring(junction: Junction) {
  at = junction_point(junction)

  <circle class="ring-shadow" cx={at.x} cy={at.y} r={ring_radius}/>
  <circle class="ring" cx={at.x} cy={at.y} r={ring_radius}/>
}

// Just the part of an undyed knot that's inside a junction's ring.
pub view Peephole(knot: Knot, junction: Junction, ...g) {
  live strands =
    knot.ribbons.map(ribbon => Strand { course: Course(knot.weave, ribbon), dye: none })

  at = junction_point(junction)
  <g transform="translate({at.x} {at.y})" clip-path="url(#peephole)" ...>
    <circle class="backing" r={ring_radius}/>
    <g transform="translate({-at.x} {-at.y})">
      <Ribbons strands={@strands} dyed={List.filled(@strands.size, 0.0)}/>
    </g>
  </g>
}

// Every Peephole on the page is cut to this, which has to be drawn once.
pub view PeepholeStencil() {
  <clipPath id="peephole"><circle r={ring_radius}/></clipPath>
}

pub view CloseUp(knot: Knot, junction: Junction, caption: Str) {
  (at, reach) = (junction_point(junction), ring_radius + 6)

  <figure>
    <svg viewBox="{at.x - reach} {at.y - reach} {2 * reach} {2 * reach}" aria-hidden="true">
      <Peephole knot={knot} junction={junction}/>
      <Ring junction={junction}/>
    </svg>
    <figcaption>{caption}</figcaption>
  </figure>
}
