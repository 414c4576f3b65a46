import site
import ./play { Play }
import ./results { Results }
import ./session
import ./welcome { Welcome }

const config = site.Config { base: "./" }

view Page() {
  <div class="page">
    <main>
      if session.current is some(game) {
        if game.phase == :over { <Results game={game}/> } else { <Play game={game}/> }
      } else {
        <Welcome/>
      }
    </main>
  </div>
}
