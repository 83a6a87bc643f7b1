// A drill that goes between planes in a cell and their Miller indices.
import site
import ./axes { triple }
import ./camera { Angles }
import ./fraction { ratio, whole }
import ./geometry { Point }
import ./scene { Scene }
import ./stage { Stage }
import ./words { Say, say }

const config = site.Config { base: "./" }

view Page() {
  crossings = triple(whole(1), ratio(-1, 2), ratio(2, 3))

  <div class="page">
    <header><h1>{say(:title)}</h1></header>
    <main>
      <Stage scene={Scene { crossings, home: Angles.showing(Point.zero()), has_labels: true }}/>
    </main>
  </div>
}
