import browser
import site
import widgets/tabs
import widgets/toasts
import widgets/tooltips
import ./rules/fitting { Version }
import ./state/desk
import ./state/keys
import ./state/ruler { CanvasRuler, Ruler }
import ./views/editor { Editor }
import ./views/inspector { Inspector }
import ./views/ledger { Ledger }
import ./views/top_bar { TopBar }
import ./views/wall { Wall }

const config = site.Config { base: "./" }

with Ruler = CanvasRuler {}

// Copy only ever gives the whole text of a version.
claim before Clipboard.write(copied) {
  any Version.text(_) returned text { text == copied }
}

claim never uses Clipboard except [Clipboard.write]

view Page() {
  <div
    class="dark"
    on.keydown={keys.press(event)}
    on.beforeinput={keys.replace_browsers_undo(event)}
  >
    <TopBar/>
    <main>
      if desk.is_save_unreadable {
        <p class="alert warning" role="alert">
          "Your saved work couldn't be read, so these are the samples."
        </p>
      }
      <tabs.Panel id="programs" class="program">
        <Wall/>
        <div class="desk">
          <Editor/>
          <Inspector/>
          <Ledger/>
        </div>
      </tabs.Panel>
    </main>
    <toasts.ToastList/>
    <tooltips.Tooltips/>
  </div>
}
