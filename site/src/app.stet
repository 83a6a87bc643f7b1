// A drill that goes between planes in a cell and their Miller indices.
import site
import ./practice { Practice }
import ./words { Say, say }

const config = site.Config { base: "./" }

view Page() {
  <div class="page">
    <header><h1>{say(:title)}</h1></header>
    <main><Practice/></main>
  </div>
}
