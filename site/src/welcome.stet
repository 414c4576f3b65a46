// The first screen, whose title is framed by a border that dyes itself.
import random
import ./designer { design }
import ./dye { Strand }
import ./frames
import ./paths { Course }
import ./picture { Picture }

const border_seed = 12

fn weave_border() -> List<Strand> {
  var rng = random.new(border_seed)
  knot = design(:frontispiece, 4, edit rng)
  List.filled_by(knot.count(), dye => Strand { course: Course(knot.weave, knot.ribbons[dye]), dye })
}

pub view Welcome() {
  <section class="welcome">
    <Frontispiece/>
  </section>
}

view Frontispiece() {
  var elapsed_ms = 0.0
  live strands = weave_border()

  task run_dye {
    total_ms = dye.total_ms(@strands)
    if not frames.prefers_stillness() { await frames.animate(total_ms, ms => @elapsed_ms = ms) }
    @elapsed_ms = total_ms
  }

  <div class="easel">
    <Picture
      shape={:frontispiece}
      strands={@strands}
      dyed={dye.progress(@strands, @elapsed_ms)}
      role="img"
      aria-label="A border of four ribbons"
    />
    <hgroup>
      <h1>"How Many Ribbons"</h1>
      <p>"A knot can look like a dozen ribbons and turn out to be one."</p>
    </hgroup>
  </div>
}
