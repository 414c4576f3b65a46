// How the knots are made, and how to play.
import widgets/dialog { Dialog }
import ./dye
import ./grid { Junction, Tile }
import ./knot { Knot }
import ./markers { Breaks }
import ./picture { Ribbons }
import ./showing
import ./weave { Joint, Weave }
import ./words

pub var is_open = false

pub fn open() { @is_open = true }

fn close() { @is_open = false }

pub view Help() {
  <Dialog class="help" aria-label="How it works" on.close={close()}>
    <h2 tabindex="-1" autofocus>"How it works"</h2>
    <p>
      "Ribbons run diagonally across a hidden grid, over and under by turns, and bounce off the "
      "breaks in it. One break can change everything."
    </p>
    <div class="examples">
      <Example joint={:crossing} caption="No break"/>
      <Example joint={:wall} caption="Upright break"/>
      <Example joint={:rail} caption="Level break"/>
    </div>
    <p>
      "You get one look at each knot, to count its ribbons or to judge whether two pins share one. "
      "How far apart the pins are won’t help you."
    </p>
    <p>
      "Then one junction changes. If its strands were two colors, the change joins them. "
      "If they were one, it splits that ribbon, though some changes only reroute it without "
      "splitting it, as in the third picture. The game never asks about those. "
      "So remember where the dye went."
    </p>
    <p>
      "A game is six knots. A "
      <strong>"climb"</strong>
      " is up to 21, three of each shape from the Tablet to the Frontispiece, and on each shape the "
      "looks get shorter. You have three lives, and each wrong guess costs one. Get all six "
      "questions on a shape right to win one back, up to three. Your best climb at each pace is "
      "kept, unless it was a replay of knots that you’d seen at another."
    </p>
    <p class="muted">
      <kbd>"Enter"</kbd>
      " moves on, and "
      <kbd>"1"</kbd>
      " to "
      <kbd>"5"</kbd>
      " choose an answer, counting from the left."
    </p>
    <footer><button class="primary" on.click={close()}>"Got it"</button></footer>
  </Dialog>
}

fn example(joint: Joint) -> Knot {
  tiles = List.filled_by(6, index => Tile { column: index % 3, row: index / 3 })
  Knot(Weave { tiles: Set.of(tiles) }.with_joint(Junction { tile: tiles[0], is_east: true }, joint))
}

view Example(joint: Joint, caption: Str) {
  live knot = example(joint)
  live strands = showing.all_dyed(@knot, [0, 1])

  <figure>
    <svg viewBox="-8 -8 256 176" aria-hidden="true">
      <Ribbons strands={@strands} dyed={dye.finished(@strands)}/>
      <Breaks weave={@knot.weave}/>
    </svg>
    <figcaption>{caption}<b>{words.ribbons(@knot.count())}</b></figcaption>
  </figure>
}
