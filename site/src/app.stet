import site
import ./state/ruler { CanvasRuler, Ruler }
import ./views/wall { Wall }

const config = site.Config { base: "./" }

with Ruler = CanvasRuler {}

view Page() {
  <div class="dark">
    <main><Wall/></main>
  </div>
}
