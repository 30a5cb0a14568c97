// The make-believe streaming app that surrounds a description's box.
import icons { Icon }
import ../rules/screen { Layout }
import ../state/desk

pub view Scene(layout: Layout, children: view()) {
  <div class="scene scene-{layout.name}">
    <div class="art art-{desk.program.artwork.name}"></div>
    <div class="title" aria-hidden="true">{desk.program.label()}</div>
    children()
    match layout {
      :tile => {}
      :banner => <div class="shelf">
        <div class="art-orbit"></div>
        <div class="art-dunes"></div>
        <div class="art-curtain"></div>
        <div class="art-lighthouse"></div>
      </div>
      :details => <div class="remote" aria-hidden="true">
        <span><Icon name={icons.play}/>"Play"</span>
        <span><Icon name={icons.plus}/>"My list"</span>
      </div>
    }
  </div>
}
