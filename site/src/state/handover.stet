// Getting the work out of the page, and back in.
import browser
import json
import widgets/toasts
import ../rules/spreadsheet
import ../rules/workspace { Workspace }
import ./desk
import ./previews

pub action copy_text(text: Text) {
  queue if running

  if await Clipboard.write(text) {
    toasts.show("Copied.", kind: :success)
  } else {
    toasts.show("This browser wouldn't copy it.", kind: :error)
  }
}

pub fn download_versions() {
  programs = desk.workspace.programs.map(it => {
    blurb = it.blurb()
    (it.label(), previews.measure(blurb), it.ties.within(blurb))
  })

  Files.download(File([spreadsheet.versions_csv(programs, desk.screens)], "blurbs.csv"))
}

pub fn download_workspace() {
  Files.download(File([json.encode(desk.workspace)], "blurbs.json"))
}

pub action open_workspace(file: File) {
  queue if running

  text = await Files.read_text(file) else ""
  opened = Workspace.read(text) else {
    toasts.show("That isn't a workspace that this page saved.", kind: :error)
    return
  }

  desk.change(it => it = opened)
  toasts.show("Opened. Undo brings back what was here before.")
}
