// The buttons that move a phrase's first or last word, so that it needn't be marked afresh.
import icons { Icon }
import ../rules/phrase { Span }
import ../state/desk
import ../state/marking

pub view Ends(span: Span) {
  <div class="ends">
    <span>"Start"</span>
    <Nudge label="Start a word earlier" from={span.from - 1} to={span.to}>
      <Icon name={icons.chevron_left}/>
    </Nudge>
    <Nudge label="Start a word later" from={span.from + 1} to={span.to}>
      <Icon name={icons.chevron_right}/>
    </Nudge>
    <span>"End"</span>
    <Nudge label="End a word earlier" from={span.from} to={span.to - 1}>
      <Icon name={icons.chevron_left}/>
    </Nudge>
    <Nudge label="End a word later" from={span.from} to={span.to + 1}>
      <Icon name={icons.chevron_right}/>
    </Nudge>
  </div>
}

view Nudge(label: Str, from: Int, to: Int, children: view()) {
  is_possible = 0 <= from < to and desk.blurb.can_mark(Span { from, to })

  <button
    class="icon ghost small"
    aria-label={label}
    data-tip={label}
    disabled={not is_possible}
    on.click={marking.move_to(Span { from, to })}
  >
    children()
  </button>
}
