import site
import widgets/dialog
import widgets/toasts
import ./addresses
import ./diary { Diary }
import ./game { Game, Mode, Pace, Seed }
import ./help { Help }
import ./keyboard
import ./loom { Loom }
import ./play { Play }
import ./results { Results }
import ./saving
import ./session
import ./welcome { Welcome }

const config = site.Config { base: "./" }

// No handler can go round the diary's rules, to make a move or to save one.
claim never uses Game.play except [Diary.play]
claim never uses Game.mark_as_replay except [Diary.play]
claim never uses Game.restore except [Diary.catch_up]
claim never uses Game.new except [Diary.resume]
claim never uses Diary.new except [saving.join]
claim never uses Storage.set except [session.play, session.clear_history]

// The history is cleared only once the player has agreed.
claim never uses Diary.clear except [session.clear_history]
claim before session.clear_history() { dialog.confirm returned true }

view Page() {
  <div class="page" on.keydown={keyboard.press(event)}>
    <Masthead/>
    <main>
      match addresses.screen {
        :welcome => <Welcome/>
        :loom(code) => <Loom code={code}/>
        :game(seed, pace, mode) => <GameScreen seed={seed} pace={pace} mode={mode}/>
      }
    </main>
    <dialog.ConfirmDialog/>
    <toasts.ToastList/>
  </div>
}

view Masthead() {
  <header>
    <a class="home" href="./" aria-label="How Many Ribbons">
      <img src="icon.svg" alt=""/><span class="wide-only">"How Many Ribbons"</span>
    </a>
    <nav>
      <a href="./">"Play"</a>
      if addresses.screen is :loom(_) {
        <span aria-current="page">"Loom"</span>
      } else {
        <a href="?loom=">"Loom"</a>
      }
      <button class="plain" on.click={session.set_shows_help(true)}>"How it works"</button>
    </nav>
  </header>
  if session.shows_help { <Help on.close={session.set_shows_help(false)}/> }
}

view GameScreen(seed: Seed, pace: Pace, mode: Mode) {
  task open_game {
    restart on seed, pace, mode

    session.open(seed, pace, mode)
  }

  game = session.current else return

  if game.seed != seed or game.pace != pace or game.mode != mode { return }
  if game.phase == :over { <Results game={game}/> } else { <Play game={game}/> }
}
