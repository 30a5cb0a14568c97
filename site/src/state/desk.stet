// The writer's work.
import ../rules/retyping
import ../rules/samples

pub var workspace = samples.first_workspace()
pub live program = @workspace.program()
pub live blurb = @program.blurb()
pub live screens = @workspace.screens
pub live typeface = @workspace.typeface

pub fn retype(text: Str, caret: Int) { @workspace.set_blurb(retyping.retype(@blurb, text, caret)) }
