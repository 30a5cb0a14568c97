// The writer's work.
import ../rules/samples

pub var workspace = samples.first_workspace()
pub live program = @workspace.program()
pub live blurb = @program.blurb()
pub live screens = @workspace.screens
pub live typeface = @workspace.typeface
