// The field that the description is typed in.
//
// A textarea can't underline some of its words. So its own text is invisible, and it lies exactly
// over a copy that has the underlines. Typing, selecting and spelling stay the browser's.
import browser
import ../rules/phrase { Span }
import ../rules/runs { runs_of }
import ../state/desk
import ../state/marking
import ../state/previews
import ../state/typing

pub view Manuscript() {
  <div class="manuscript" style.--screens={desk.screens.size}>
    <div class="copy" aria-hidden="true">
      for index, run in runs_of(desk.blurb) key index {
        match run.phrase {
          some(span) => <span
            class="run"
            class.current={marking.is_in_current(span)}
            style.--depth={min(run.depth, 3)}
          >
            <Underlined text={run.text} span={span} count={previews.all.size}/>
          </span>
          none => <span>{run.text}</span>
        }
      }
    </div>
    <textarea
      id="description"
      aria-label="Description"
      placeholder="Write the fullest version here."
      value={desk.blurb.text}
      on.beforeinput={report_replaced(event)}
      on.input={typing.retype(value, event.selection?.1 else value.size, is_paste(event))}
      on.blur={typing.stop_typing_over()}
      on.mount={watch_selection(element)}
    ></textarea>
  </div>
}

// The browser names the type of every edit that a person makes. So one with no type is from a
// script, such as an extension that has put in its own corrected copy of the text.
fn is_paste(event: TextEvent) -> Bool {
  event.input_type is "insertFromPaste" | "insertFromDrop" | ""
}

fn watch_selection(field: HTMLTextAreaElement) {
  document.on_selectionchange(_ => if field.matches(":focus") { report_selection(field) })

  // A click that leaves the caret where it was changes no selection, but still picks a phrase.
  field.on_click(_ => report_selection(field))
}

// A quick key can come ahead of the news that the selection has changed. An input method selects
// what it's composing, which isn't the writer's doing.
fn report_replaced(event: TextEvent) {
  if event.selection is some((start, end)) and not event.is_composing { typing.select(start, end) }
}

fn report_selection(field: HTMLTextAreaElement) {
  text = field.value
  typing.select(
    String.slice(text, 0, field.selection_start).size,
    String.slice(text, 0, field.selection_end).size,
  )
}

// Draws the underlines of the first `count` screens, each on a span round the one before.
view Underlined(text: Str, span: Span, count: Int) {
  if previews.all.get(count - 1) is some(preview) {
    <span
      class="underline ink-{preview.screen.color.name} fate-{preview.fate_of(span).name}"
      style.--row={count}
    >
      <Underlined text={text} span={span} count={count - 1}/>
    </span>
  } else {
    {text}
  }
}
