// The first screen, whose title is framed by a border that dyes itself.
import random
import widgets/dialog
import ./addresses
import ./designer { design }
import ./dye { Strand }
import ./frames
import ./game { Pace }
import ./picture { Picture }
import ./showing
import ./store
import ./words

const border_seed = 12

fn weave_border() -> List<Strand> {
  var rng = random.new(border_seed)
  showing.all_dyed(design(:frontispiece, 4, edit rng), [0, 1, 2, 3])
}

pub view Welcome() {
  var pace = store.diary.entries.first()?.pace else Pace.gaze

  <section class="welcome">
    <Frontispiece/>
    <div class="start">
      <p>"Take a short look at each of six knots, say what you saw, and watch the dye run."</p>
      <div class="segmented" role="group" aria-label="Length of the look">
        for choice in Pace.all {
          <button
            aria-label="{choice.title}, {choice.hint}"
            aria-pressed={@pace == choice}
            on.click={@pace = choice}
          >
            {choice.title}<small>{choice.hint}</small>
          </button>
        }
      </div>
      <div class="actions">
        <button class="primary" on.click={addresses.play_today(@pace, :game)}>
          "Play today’s knots"
        </button>
        <button on.click={addresses.play_fresh(@pace, :game)}>{words.fresh_label(:game)}</button>
      </div>
      <p class="climbing">"Or climb through 21 knots on three lives."</p>
      <div class="actions">
        <button on.click={addresses.play_today(@pace, :climb)}>"Today’s climb"</button>
        <button on.click={addresses.play_fresh(@pace, :climb)}>{words.fresh_label(:climb)}</button>
      </div>
      <Lately pace={@pace}/>
    </div>
  </section>
}

view Lately(pace: Pace) {
  scores = store.diary.scores(pace)
  offer = store.diary.unfinished()

  // This takes the focus when the button goes.
  <div class="history" tabindex="-1">
    <p class="lately">
      if not scores.is_empty() { <span>{words.latest_scores(pace, scores)}</span> }
      if store.diary.bests.get(pace) is some(best) {
        <span>{words.best_climb(pace, best)}</span>
      }
      if offer is some(entry) {
        <a href={addresses.of_game(entry.id())}>{words.offer(entry)}</a>
      }
    </p>
    if not scores.is_empty() or offer is not none {
      <button class="link" on.click={ask_to_clear()}>"Clear history"</button>
    }
  </div>
}

action ask_to_clear() {
  skip if running

  question = words.clear_question
  if await dialog.confirm(question, accept: "Clear", decline: "Cancel", is_destructive: true) {
    store.clear_history()
  }
}

view Frontispiece() {
  var elapsed_ms = 0.0
  live strands = weave_border()

  task run_dye {
    total_ms = dye.total_ms(@strands)
    if not frames.prefers_stillness() { await frames.animate(total_ms, ms => @elapsed_ms = ms) }
    @elapsed_ms = total_ms
  }

  <div class="easel">
    <Picture
      shape={:frontispiece}
      strands={@strands}
      dyed={dye.progress(@strands, @elapsed_ms)}
      role="img"
      aria-label="A border of four ribbons"
    />
    <hgroup>
      <h1>"How Many Ribbons"</h1>
      <p>"A knot can look like a dozen ribbons and turn out to be one."</p>
    </hgroup>
  </div>
}
