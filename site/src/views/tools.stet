// The buttons that turn a selection into a phrase.
import icons { Icon }
import widgets/toasts
import ../rules/suggestions { with_suggestions }
import ../state/desk
import ../state/marking

pub view Tools() {
  <header>
    <button
      class="small primary"
      data-tip="Let a screen drop these words"
      data-tip-keys="Ctrl+Enter"
      disabled={not marking.can_mark}
      on.click={marking.make_optional()}
    >
      <Icon name={icons.brackets}/>"Make optional"
    </button>
    <button
      class="small"
      data-tip="Let a screen reword them"
      data-tip-keys="Ctrl+Shift+Enter"
      disabled={not marking.can_mark}
      on.click={marking.make_shortenable()}
    >
      <Icon name={icons.fold_horizontal}/>"Give a shorter wording"
    </button>
    <p class="hint" class.warning={marking.crossed is not none} role="status">
      if marking.crossed is some(phrase) {
        "Select all or none of “{desk.blurb.quote(phrase.span)}”."
      } else if not marking.can_mark {
        "Select some words to mark them."
      }
    </p>
    <button class="small ghost" on.click={suggest()}>
      <Icon name={icons.wand_sparkles}/>"Suggest phrases"
    </button>
  </header>
}

fn suggest() {
  count_before = desk.blurb.phrases.size
  desk.change_blurb(it => it = with_suggestions(it))
  added = desk.blurb.phrases.size - count_before
  if added == 0 { return toasts.show("Nothing more stands out as optional.") }
  toasts.show(
    "Marked {added.with_noun("phrase", "phrases")}. Check that each screen still reads well."
  )
}
