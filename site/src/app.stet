import site
import ./welcome { Welcome }

const config = site.Config { base: "./" }

view Page() {
  <div class="page">
    <main><Welcome/></main>
  </div>
}
