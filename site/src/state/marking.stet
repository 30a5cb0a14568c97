// What's selected in the description, and which phrase is being worked on.
import ../rules/phrase { Phrase, Span }
import ../rules/retyping { Typing }
import ./desk { Burst }

var selection: Span? = none
var current_span: Span? = none
var typing = Typing(desk.blurb)

pub live current = if @current_span is some(span) { desk.blurb.phrase_at(span) } else { none }
pub live can_mark = @selection is some(span) and desk.blurb.can_mark(span)

// A phrase that the selection covers only part of, and runs out of.
pub live crossed =
  desk.blurb.phrases.first_where(it => @selection is some(span) and it.span.crosses(span))

// A field loses its selection when it's given another text, as by Undo.
task forget_selection {
  restart on desk.blurb.text

  @selection = none
}

task leave_phrase {
  restart on desk.workspace.open, desk.workspace.programs.size

  work_on(none)
}

// Takes the bytes that are selected, which are the same if there's only a caret.
pub fn select(start: Int, end: Int) {
  @selection = desk.blurb.span_over(start, end)
  touched = if start == end { desk.blurb.span_over(start - 1, end + 1) } else { @selection }
  @current_span =
    desk.blurb.phrases.last_where(it => touched is some(span) and it.span.contains(span))?.span
}

pub fn retype(text: Str, caret: Int) {
  // Any other change to the description, such as Undo, ends a run of typing.
  if @typing.blurb != desk.blurb { @typing = Typing(desk.blurb) }
  @typing.retype(text, caret)
  desk.change_blurb(it => it = copy @typing.blurb, burst: :description)
  select(caret, caret)
}

pub fn is_in_current(span: Span) -> Bool { @current is some(phrase) and phrase.span.contains(span) }

pub fn work_on(span: Span?) {
  @selection = none
  @current_span = span
}

pub fn make_optional() {
  if @can_mark and @selection is some(span) { mark(Phrase { span }) }
}

pub fn make_shortenable() {
  if @can_mark and @selection is some(span) {
    mark(Phrase { span, is_optional: false, wordings: [""] })
    Window.focus("wording-0")
  }
}

fn mark(phrase: Phrase) {
  desk.change_blurb(it => _ = it.mark(phrase))
  work_on(phrase.span)
}

pub fn unmark() {
  phrase = @current else return
  desk.change_blurb(it => it.unmark(phrase.span))
}

pub fn move_to(span: Span) {
  phrase = @current else return
  if not desk.blurb.can_mark(span) { return }
  desk.change_blurb(it => {
    it.unmark(phrase.span)
    _ = it.mark(Phrase { ..copy phrase, span })
  })

  work_on(span)
}

pub fn revise(make_change: fn(edit Phrase), burst: Burst? = none) {
  var phrase = copy @current else return
  make_change(edit phrase)
  desk.change_blurb(it => it.revise(phrase), burst)
}

pub fn add_wording() {
  count = @current?.wordings.size else return
  revise(it => it.wordings.push(""))
  Window.focus("wording-{count}")
}

pub fn reword(index: Size, wording: Str) {
  revise(it => it.wordings[index] = wording, burst: :wording)
}
