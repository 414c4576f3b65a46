// The loom, where there's no clock and any junction can be changed.
import icons { Icon }
import random
import router
import extra/undo
import widgets/toasts
import ./addresses
import ./designer { design }
import ./draft { Draft, from_code }
import ./dye
import ./grid { Junction }
import ./handles { Handles }
import ./markers { Breaks }
import ./picture { Picture }
import ./puzzle { most_ribbons }
import ./shapes { Shape }
import ./sharing { ShareButton }
import ./showing
import ./words

// These are outside the view, so that the work is still there after a game.
var work = woven(:panel, 3)
var history = undo.History<Draft>.new(max_steps: 200)
var has_been_opened = false

// How many ribbons were added, if the last thing that was done was to change a junction.
var gained: Int? = none

fn woven(shape: Shape, seed: Int) -> Draft {
  var rng = random.new(seed)
  count = rng.between(3, most_ribbons)
  Draft(shape, design(shape, count, edit rng))
}

fn put_up(take next: Draft) {
  @history.record(@work)
  @work = next
  @gained = none
}

fn put_up_linked(code: Str) {
  if from_code(code) is some(linked) {
    put_up(linked)
  } else {
    toasts.show(words.damaged_link, kind: :warning)
  }
}

fn turn(junction: Junction) {
  before = @work.knot.count()
  put_up(@work.turned(junction))
  @gained = @work.knot.count() - before
}

fn take_back() {
  @history.undo(edit @work)
  @gained = none
}

fn weave_another(shape: Shape) { put_up(woven(shape, Random.below(1_000_000))) }

// `code` is the knot in the address. The work follows the address, and the address the work.
pub view Loom(code: Str) {
  var shows_dye = true
  var shows_breaks = true
  live address = addresses.of_loom(@work.shape, @work.knot.weave)
  live strands = showing.all_dyed(@work.knot, @work.dyes)
  live dyed = if @shows_dye { dye.finished(@strands) } else { dye.progress(@strands, 0.0) }

  task open_link {
    restart on code

    if code != "" and code != draft.code(@work.shape, @work.knot.weave) { put_up_linked(code) }

    // A link may have replaced the first knot before anyone saw it, so Undo mustn't go there.
    if not @has_been_opened { @history.clear() }
    @has_been_opened = true
  }

  task follow_work {
    restart on @address

    router.replace(@address)
  }

  <section class="loom">
    <hgroup role="status">
      <h2>{words.ribbons(@work.knot.count())}</h2>
      <p>{words.loom_remark(@gained, @work.knot.count())}</p>
    </hgroup>
    <div class="easel">
      <Picture
        shape={@work.shape}
        strands={@strands}
        dyed={@dyed}
        role="group"
        aria-label="The knot"
      >
        if @shows_breaks { <Breaks weave={@work.knot.weave}/> }
        <Handles key={@work.shape} weave={@work.knot.weave} on.turn={turn(value)}/>
      </Picture>
    </div>
    <div class="switches">
      <label><input type="checkbox" role="switch" checked={edit @shows_dye}/>"Dye"</label>
      <label><input type="checkbox" role="switch" checked={edit @shows_breaks}/>"Breaks"</label>
    </div>
    <Tools/>
  </section>
}

view Tools() {
  <div class="actions">
    <select aria-label="Shape" value={@work.shape} on.change={weave_another(value)}>
      for shape in Shape.all { <option value={shape.name}>{shape.title}</option> }
    </select>
    <button on.click={weave_another(@work.shape)}><Icon name={icons.shuffle}/>"New knot"</button>
    <button on.click={put_up(Draft.plain(@work.shape))}>
      <Icon name={icons.eraser}/>"Clear breaks"
    </button>
    <button disabled={not @history.can_undo()} on.click={take_back()}>
      <Icon name={icons.undo_2}/>"Undo"
    </button>
    <ShareButton label="Copy link"/>
  </div>
}
