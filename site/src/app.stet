import site
import ./play { Play }
import ./session
import ./welcome { Welcome }

const config = site.Config { base: "./" }

view Page() {
  <div class="page">
    <main>
      if session.current is some(game) { <Play game={game}/> } else { <Welcome/> }
    </main>
  </div>
}
