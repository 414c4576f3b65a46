// The end of a game, with the knots that it reached laid out in full color.
import icons { Icon }
import ./addresses
import ./dye
import ./game { Game }
import ./picture { Picture }
import ./puzzle { Puzzle }
import ./rounds
import ./sharing { ShareButton }
import ./showing
import ./store
import ./words

pub view Results(game: Game) {
  live marks_by_round = rounds.group(game.marks())

  <section class="results">
    <hgroup tabindex="-1" autofocus>
      <h2>{words.final_score(game)}</h2>
      <p>{words.ending(game)}</p>
      if game.id.mode == :climb and store.diary.bests.get(game.id.pace) is some(best) {
        <p>{words.best_climb(game.id.pace, best)}</p>
      }
      if game.is_replay { <p><strong>{words.replay}</strong></p> }
    </hgroup>
    <div class="actions">
      <button class="primary" on.click={addresses.play_fresh(game.id.pace, game.id.mode)}>
        {words.fresh_label(game.id.mode)}
      </button>
      <ShareButton label="Challenge a friend" message={words.challenge(game)}/>
    </div>
    <ol class="sampler">
      for round, marks in @marks_by_round key round {
        <Swatch puzzle={game.puzzles[rounds.opening(round)]} marks={marks}/>
      }
    </ol>
    <p class="muted">"Press a knot to take it apart on the loom."</p>
  </section>
}

// `marks` has the opening question's mark and then the follow-up's, if that was asked.
view Swatch(puzzle: Puzzle, marks: [Bool]) {
  live strands = showing.all_dyed(puzzle.knot, showing.dyes_in_order(puzzle))

  <li>
    <a href={addresses.of_loom(puzzle.shape, puzzle.knot.weave)}>
      <Picture
        class="thumbnail"
        shape={puzzle.shape}
        strands={@strands}
        dyed={dye.finished(@strands)}
        aria-hidden="true"
      />
      <h3>{words.knot_title(puzzle)}</h3>
    </a>
    <p>
      <Mark label={words.opening_label(puzzle)} is_right={marks[0]}/>
      if marks.get(1) is some(is_right) { <Mark label="Junction" is_right={is_right}/> }
    </p>
  </li>
}

view Mark(label: Str, is_right: Bool) {
  <span class="mark" class.success={is_right} class.danger={not is_right}>
    <Icon name={if is_right { icons.check } else { icons.x }}/>
    {label}
    <span class="sr-only">
      if is_right { " right" } else { " wrong" }
    </span>
  </span>
}
