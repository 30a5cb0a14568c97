// Which words are selected and which phrase is being worked on, and the commands that mark them.
import ../rules/phrase { Phrase, Span }
import ./desk { Burst }
import ./notices

var selection: Span? = none
var current_span: Span? = none

pub live current = if @current_span is some(span) { desk.blurb.phrase_at(span) } else { none }
pub live can_mark = @selection is some(span) and desk.blurb.can_mark(span)

// A phrase that the selection covers only part of, and runs out of.
pub live crossed =
  desk.blurb.phrases.first_where(it => @selection is some(span) and it.span.crosses(span))

// A field loses its selection when it's given another text, as by Undo.
task forget_selection {
  restart on desk.blurb.text

  @selection = none
}

task leave_phrase {
  restart on desk.workspace.open, desk.workspace.programs.size

  work_on(none)
}

// Takes the bytes that are selected, which are the same if there's only a caret.
pub fn select(start: Int, end: Int) {
  @selection = desk.blurb.span_over(start, end)
  touched = if start == end { desk.blurb.span_over(start - 1, end + 1) } else { @selection }
  @current_span =
    desk.blurb.phrases.last_where(it => touched is some(span) and it.span.contains(span))?.span
}

pub fn is_in_current(span: Span) -> Bool { @current is some(phrase) and phrase.span.contains(span) }

pub fn work_on(span: Span?) {
  @selection = none
  @current_span = span
}

pub fn make_optional() {
  if @can_mark and @selection is some(span) { mark(Phrase { span }) }
}

pub fn make_shortenable() {
  if @can_mark and @selection is some(span) {
    mark(Phrase { span, is_optional: false, wordings: [""] })
    Window.focus("wording-0")
  }
}

fn mark(phrase: Phrase) {
  desk.change_blurb(it => _ = it.mark(phrase))
  work_on(phrase.span)
}

pub fn unmark() {
  phrase = @current else return
  notices.announce_freed(desk.ties.freed(span => span == phrase.span).links)
  desk.change_blurb(it => it.unmark(phrase.span))
}

pub fn move_to(span: Span) {
  phrase = @current else return
  if not desk.blurb.can_mark(span) { return }
  var blurb = copy desk.blurb
  blurb.unmark(phrase.span)
  _ = blurb.mark(Phrase { ..copy phrase, span })
  desk.set_description(blurb, desk.ties.moved(it => if it == phrase.span { span } else { it }))
  work_on(span)
}

pub fn revise(make_change: fn(edit Phrase), burst: Burst? = none) {
  var phrase = copy @current else return
  make_change(edit phrase)
  desk.change_blurb(it => it.revise(phrase), burst)
}

pub fn add_wording() {
  count = @current?.wordings.size else return
  revise(it => it.wordings.push(""))
  Window.focus("wording-{count}")
}

pub fn reword(index: Size, wording: Str) {
  revise(it => it.wordings[index] = wording, burst: :wording)
}

pub fn remove_wording(index: Size) {
  var phrase = copy @current else return
  var blurb = copy desk.blurb, ties = copy desk.ties
  _ = phrase.wordings.remove(index)
  blurb.revise(phrase)
  ties.remove_wording(phrase.span, index)
  desk.set_description(blurb, ties)
}
