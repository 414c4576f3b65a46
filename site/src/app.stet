import router
import site
import widgets/dialog
import widgets/toasts
import ./addresses
import ./diary { Diary }
import ./game { Game, GameId }
import ./help { Help }
import ./keyboard
import ./loom { Loom }
import ./play { Play }
import ./presses
import ./results { Results }
import ./saving
import ./session
import ./store
import ./welcome { Welcome }
import ./words

const config = site.Config { base: "./" }

// No handler can go round the diary's rules, to make a move or to save one.
claim never uses Game.play except [Diary.play]
claim never uses Game.mark_as_replay except [Diary.play]
claim never uses Game.restore except [Diary.catch_up]
claim never uses Game.new except [Diary.resume]
claim never uses Diary.new except [saving.join]
claim never uses Storage.set except [session.play, store.clear_history, store.save_spare]

// Nor can one go round the rule for which presses count. The other moves are a timer's.
claim never uses session.play except [presses.make, session.end_look, session.end_dye]

// The history is cleared only once the player has agreed.
claim never uses Diary.clear except [store.clear_history]
claim before store.clear_history() { dialog.confirm returned true }

view Page() {
  <div class="page" on.keydown={keyboard.press(event)}>
    <Masthead/>
    <main>
      match addresses.screen {
        :welcome => <Welcome/>
        :loom(code) => <Loom code={code}/>
        :game(id) => <GameScreen id={id}/>
      }
    </main>
    <dialog.ConfirmDialog/>
    <toasts.ToastList/>
  </div>
}

view Masthead() {
  <header>
    <a class="home" href="./" aria-label="How Many Ribbons">
      <img src="icon.svg" alt=""/><span class="wide-only">"How Many Ribbons"</span>
    </a>
    <nav>
      <a href="./">"Play"</a>
      if addresses.screen is :loom(_) {
        <span aria-current="page">"Loom"</span>
      } else {
        <a href="?loom=">"Loom"</a>
      }
      <button class="plain" on.click={help.open()}>"How it works"</button>
    </nav>
  </header>
  if help.is_open { <Help/> }
}

view GameScreen(id: GameId) {
  task open_game {
    restart on id

    presses.ignore_all()

    // It's opened as a frame begins, so it's on show as soon as it's drawn. Weaving a climb holds
    // the page up, so that first lets a frame go by to say so. A hidden tab has no frames.
    if Window.is_visible() {
      if id.mode == :climb { _ = await Window.next_frame() }
      _ = await Window.next_frame()
    }

    session.open(id)
    await next_draw()
    if router.arrival == :pushed {
      _ = await Window.next_frame()
      presses.count_after_pause()
    } else {
      presses.count_from_now()
    }
  }

  if session.current is some(game) and game.id == id {
    if game.phase == :over { <Results game={game}/> } else { <Play game={game}/> }
  } else if id.mode == :climb {
    <p class="weaving" role="status">{words.weaving}</p>
  }
}
