import site
import ./state/ruler { CanvasRuler, Ruler }
import ./views/editor { Editor }
import ./views/inspector { Inspector }
import ./views/wall { Wall }

const config = site.Config { base: "./" }

with Ruler = CanvasRuler {}

view Page() {
  <div class="dark">
    <main>
      <Wall/>
      <div class="desk">
        <Editor/>
        <Inspector/>
      </div>
    </main>
  </div>
}
