// The buttons that download the work, and open it again.
import icons { Icon }
import uploads
import widgets/menus
import ../state/handover

pub view ExportMenu() {
  <menus.Popover aria-label="Export" popup_label="Files">
    view label() {
      <Icon name={icons.download}/><span class="wide-only">"Export"</span>
    }
    <div class="files">
      <button class="primary" on.click={handover.download_versions()}>
        "Download all versions"
      </button>
      <small class="muted">"A spreadsheet with each program's text for each screen."</small>
      <button on.click={handover.download_workspace()}>"Save the workspace"</button>
      <uploads.FileButton
        accept=".json"
        multiple={false}
        on.files={for file in value { handover.open_workspace(file) }}
      >
        "Open a workspace"
      </uploads.FileButton>
      <small class="muted">
        "Your work is kept in this browser. A workspace file moves all of it to another."
      </small>
    </div>
  </menus.Popover>
}
