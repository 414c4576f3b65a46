// The screen for one question.
import icons { Icon }
import ./game { Game, Move }
import ./lives { questions_per_shape }
import ./look_clock
import ./markers { CloseUp }
import ./presses
import ./puzzle { Puzzle }
import ./stage { Stage }
import ./words

pub view Play(game: Game) {
  live puzzle = game.puzzles[game.index]

  <section class="play">
    <Progress game={game}/>
    <Stage game={game} key={(game.id, game.index)}/>
    <div class="prompt">
      if @puzzle.question is :change(junction, before) and not look_clock.is_paused(game) {
        <div class="close-ups">
          <CloseUp knot={before} junction={junction} caption="Before"/>
          <CloseUp knot={@puzzle.knot} junction={junction} caption="After"/>
        </div>
      }
      <Caption game={game} puzzle={@puzzle}/>
    </div>
    <Controls game={game}/>
  </section>
}

view Progress(game: Game) {
  marks = game.marks()

  // A climb has pips for just the shape that it's on, whose questions can win a life back.
  pips = if game.id.mode == :climb { questions_per_shape } else { game.puzzles.size }
  first = game.index / pips * pips

  <header class.climb={game.id.mode == :climb}>
    <p class="round">{words.which_knot(game)}</p>
    <div class="pips" aria-hidden="true">
      for index in first..first + pips {
        <i
          class.right={marks.get(index) == true}
          class.wrong={marks.get(index) == false}
          class.current={index == game.index}
        ></i>
      }
    </div>
    if game.lives_left() is some(left) { <p class="lives">{words.lives(left)}</p> }
    <p class="score">{words.score_so_far(game)}</p>
  </header>
}

view Caption(game: Game, puzzle: Puzzle) {
  guess = game.guesses.get(game.index)

  <hgroup role="status">
    if game.phase == :judged and guess is some(given) {
      <h2 class={if given == puzzle.truth() { "success" } else { "danger" }}>
        {words.verdict(given, puzzle.truth())}
      </h2>
    } else {
      <h2>{words.question(puzzle)}</h2>
    }
    <p>
      if guess is some(given) { "{words.your_guess(given)} " }
      {words.commentary(game)}
    </p>
  </hgroup>
}

view Controls(game: Game) {
  <div class="controls">
    match game.phase {
      :ready => <MoveButton class="primary" autofocus move={:look}>
        <Icon name={icons.eye}/>"Look"
      </MoveButton>
      :looking | :covered => <Choices puzzle={game.puzzles[game.index]}/>
      :dyeing => <MoveButton class="ghost" autofocus move={:judge}>"Skip the dye"</MoveButton>
      :judged | :over => <MoveButton class="primary" autofocus move={:next}>
        {words.next_label(game)}<Icon name={icons.arrow_right}/>
      </MoveButton>
    }
  </div>
}

// The group takes the focus and not a button, so that a stray Enter gives no answer.
view Choices(puzzle: Puzzle) {
  <div
    class="choices"
    class.numbers={puzzle.question is :count}
    role="group"
    aria-label="Your answer"
    tabindex="-1"
    autofocus
  >
    for index, answer in puzzle.choices() key index {
      <MoveButton move={:guess(answer)}>{words.label(answer)}</MoveButton>
    }
  </div>
}

view MoveButton(move: Move, children: view(), ...button) {
  // A click comes when the pointer or Space is let go, but the press was made when that went down.
  var down_ms: F64? = none

  <button
    on.pointerdown={@down_ms = event.time_stamp}
    on.keydown={
      if not event.repeat { @down_ms = event.time_stamp }
      if event.repeat and event.key == " " { event.prevent_default() }
    }
    on.click={presses.make(move, @down_ms.take() else event.time_stamp)}
    ...
  >
    children()
  </button>
}
