// The knot that's being asked about, with the clock for the look and the running of the dye.
import tab
import ./curves { middle }
import ./dye
import ./frames
import ./game { Game, Phase }
import ./look_clock
import ./markers { Breaks, Cloth, Peephole, PeepholeStencil, Pin, Ring }
import ./picture { Picture }
import ./presses
import ./puzzle { Puzzle }
import ./session
import ./showing
import ./tally { Tally }

pub view Stage(game: Game) {
  var dyed_ms = 0.0
  var singled_out: Int? = none
  live puzzle = game.puzzles[game.index]
  live drawn_phase = if look_clock.is_paused(game) { Phase.covered } else { game.phase }
  live is_covered = @drawn_phase is :ready | :covered
  live strands = if @is_covered { [] } else { showing.strands(game.puzzles, game.index) }
  live dyed = if game.phase == :judged {
    dye.finished(@strands)
  } else {
    dye.progress(@strands, @dyed_ms)
  }

  task run_dye {
    run while game.phase == :dyeing

    if not frames.prefers_stillness() {
      await frames.animate(dye.total_ms(@strands), ms => @dyed_ms = ms)

      // The next button is about to take the place of Skip.
      presses.count_after_pause()
    }

    session.end_dye()
  }

  <div class="easel">
    <Picture
      shape={@puzzle.shape}
      strands={@strands}
      dyed={only(@dyed, @singled_out)}
      role="img"
      aria-label={if @is_covered { "A covered knot" } else { "An interlaced knot" }}
    >
      if @is_covered { <Cloth shape={@puzzle.shape}/> }
      if game.phase == :judged { <Breaks weave={@puzzle.knot.weave}/> }
      <Pointers puzzle={@puzzle} phase={@drawn_phase}/>
    </Picture>
  </div>
  <div class="gauge">
    if game.phase == :looking and game.look_seconds() is some(seconds) {
      <Fuse game={game} seconds={seconds}/>
    }
    if game.phase is :dyeing | :judged {
      <Tally strands={@strands} dyed={@dyed} singled_out={edit @singled_out}/>
    }
  </div>
}

fn only(dyed: [F64], singled_out: Int?) -> List<F64> {
  List.filled_by(dyed.size, index => if (singled_out else index) == index {
    dyed[index]
  } else {
    0.0
  })
}

// These show through the cover, so that none of the look is spent in finding them.
view Pointers(puzzle: Puzzle, phase: Phase) {
  if puzzle.question is :pins(pins) {
    <Pin at={middle(puzzle.knot.weave, pins.first)}/>
    <Pin at={middle(puzzle.knot.weave, pins.second)}/>
  }
  if puzzle.question is :change(junction, before) {
    <PeepholeStencil/>
    if phase is :ready | :looking {
      <Peephole
        class="as-it-was"
        class.changing={phase == :looking}
        knot={before}
        junction={junction}
      />
    }
    <Ring junction={junction}/>
  }
}

view Fuse(game: Game, seconds: Int) {
  var counted_until = Clock.monotonic()
  live left = max(seconds * 1s - look_clock.used, 0s)
  live seconds_left = @left.float_seconds()

  fn count_time() {
    now = Clock.monotonic()
    look_clock.add(min(now - @counted_until, frames.longest_frame))
    @counted_until = now
  }

  // The clock runs from when the knot is drawn until it goes, even if that's between two frames.
  task burn {
    run while tab.visible and not look_clock.is_paused(game)

    await next_draw()
    @counted_until = Clock.monotonic()
    on_exit(() => count_time())
    while @left > 0s {
      _ = await Window.next_frame()
      count_time()
    }

    session.end_look()
  }

  <div class="fuse" role="timer">
    <div class="track">
      <div class="thread" style.scale="{@seconds_left / F64(seconds)} 1"></div>
    </div>
    <span>"{@seconds_left.ceil().to_fixed(0)} s"</span>
  </div>
}
