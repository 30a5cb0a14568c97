// The writer's work.
import ../rules/blurb { Blurb }
import ../rules/retyping
import ../rules/samples

pub var workspace = samples.first_workspace()
pub live program = @workspace.program()
pub live blurb = @program.blurb()
pub live screens = @workspace.screens
pub live typeface = @workspace.typeface

pub fn retype(text: Str, caret: Int) { @workspace.set_blurb(retyping.retype(@blurb, text, caret)) }

pub fn change_blurb(make_change: fn(edit Blurb)) {
  var changed = copy @blurb
  make_change(edit changed)
  @workspace.set_blurb(changed)
}
