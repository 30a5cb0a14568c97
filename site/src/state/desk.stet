// The writer's work. Every change comes through here, to be saved and to be undoable.
import storage
import extra/undo
import ../rules/blurb { Blurb }
import ../rules/samples
import ../rules/screen { Screen }
import ../rules/ties { Ties }
import ../rules/workspace { Workspace }

// Changes of one of these kinds that come close together are undone as one.
pub type Burst = title | description | wording | screen_name

const longest_pause = 1500ms

live saved = storage.slot(
  "workspace",
  samples.first_workspace(),
  from_text: Workspace.read,
  on.outside_change: hear_other_tab(),
)

var history = undo.History<Workspace>.new(max_steps: 200)

// The work as this tab last saved it, which is what its history leads up to.
var latest: Workspace? = none
var last_change: (Burst, Moment)? = none

pub live workspace = @saved.value
pub live program = @workspace.program()
pub live blurb = @program.blurb()
pub live ties = @program.ties.within(@blurb)
pub live screens = @workspace.screens
pub live typeface = @workspace.typeface
pub live is_save_unreadable = @saved.is_unreadable
pub live can_undo = @history.can_undo()
pub live can_redo = @history.can_redo()

pub fn change(make_change: fn(edit Workspace), burst: Burst? = none) {
  var changed = copy @workspace
  make_change(edit changed)
  if changed == @workspace { return }
  now = Clock.now()
  if not continues_burst(burst, now) { @history.record(@workspace) }
  @last_change = burst.map(kind => (kind, now))
  save(changed)
}

fn save(work: Workspace) {
  @latest = work
  @saved.set(work)
}

fn continues_burst(burst: Burst?, now: Moment) -> Bool {
  @last_change is some((kind, time)) and burst == kind and now - time < longest_pause
}

fn end_burst() { @last_change = none }

pub fn change_blurb(make_change: fn(edit Blurb), burst: Burst? = none) {
  var changed = copy @blurb
  make_change(edit changed)
  set_description(changed, @ties, burst)
}

pub fn change_ties(make_change: fn(edit Ties)) {
  var changed = copy @ties
  make_change(edit changed)
  set_description(@blurb, changed)
}

// Any link or pin whose phrase or wording isn't in the new blurb is left out.
pub fn set_description(new_blurb: Blurb, new_ties: Ties, burst: Burst? = none) {
  change(it => it.set_description(new_blurb, new_ties), burst)
}

pub fn set_screen(screen: Screen, burst: Burst? = none) {
  change(it => it.set_screen(screen), burst)
}

// This is remembered, but it isn't a step to undo.
pub fn open_program(index: Size) {
  end_burst()
  @saved.change(it => it.open_program(index))
}

pub type Direction = back | forward

// This changes only the work. The page's controls call `undoing.travel`.
pub fn restore_step(direction: Direction) {
  var restored = copy @workspace
  has_moved = match direction {
    :back => @history.undo(edit restored)
    :forward => @history.redo(edit restored)
  }

  end_burst()
  if has_moved { save(restored) }
}

// Undo would otherwise erase what another tab has done.
fn hear_other_tab() {
  if @latest?.is_same_work(@workspace) != true { @history.clear() }
  end_burst()
}
