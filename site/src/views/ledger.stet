// A table of every phrase, and of the points that it earns on each screen.
import fields
import icons { Icon }
import extra/data_table
import ../rules/phrase { Span }
import ../rules/words { trimmed }
import ../state/marking
import ../state/previews { Preview }

pub data Entry { from: Size, to: Size, text: Text, depth: Int, stars: Int }

pub Entry is fields.Fields

fn Entry.span(self) -> Span { Span { from: @from, to: @to } }

live blurb = previews.galley.blurb

live entries = @blurb.phrases.map(phrase => Entry {
  from: phrase.span.from,
  to: phrase.span.to,
  text: @blurb.quote(phrase.span),
  depth: @blurb.phrases.count(outer => outer.span.surrounds(phrase.span)),
  stars: phrase.importance.stars,
})

pub view Ledger() {
  // These widths let three screens fit a window of 920 px. With more room, they all grow.
  live columns = [
    data_table.column("text", "Phrase", width: 270, cell_class: "wrap"),
    data_table.column("stars", "Importance", width: 120),
  ]
    + previews.all.map(
      it => data_table.column(
        it.screen.color.name,
        it.screen.label(),
        width: 160,
        cell_class: "wrap",
        has_data: false,
      )
    )
  live table = data_table.table(@entries, it => "{it.from}-{it.to}", @columns, is_paged: false)

  <section class="ledger">
    <h2>"Where the points come from"</h2>
    <p>
      "Each screen shows the combination with the most points that fits and obeys its limit, links "
      "and pins. Each star doubles a phrase's points. A shorter wording earns half of them, and more "
      "the fuller it is."
    </p>
    <data_table.Table
      table={@table}
      label="Phrases"
      empty="No phrases are marked yet."
      style.max-height="85vh"
    >
      view cell(entry, field) {
        match field {
          "text" => <button
            class="plain phrase"
            style.--depth={entry.depth}
            aria-pressed={marking.current?.span == entry.span()}
            on.click={inspect(entry.span())}
          >
            <span>
              <span class="words">{entry.text}</span>
              if is_linked(entry.span()) {
                <small class="tie"><Icon name={icons.link}/>" Linked"</small>
              }
            </span>
          </button>
          "stars" => <span role="img" aria-label={entry.stars.with_noun("star", "stars")}>
            {"★".repeat(entry.stars)}
          </span>
          else => if previews.all.first_where(it => it.screen.color.name == field)
              is some(preview) {
            <Outcome preview={preview} span={entry.span()}/>
          }
        }
      }
    </data_table.Table>
  </section>
}

fn is_linked(span: Span) -> Bool {
  previews.ties.links.any(link => link.phrase == span or link.needed == span)
}

fn inspect(span: Span) {
  marking.work_on(span)
  Window.focus("inspector")
}

view Outcome(preview: Preview, span: Span) {
  phrase = @blurb.phrase_at(span) else return
  fate = preview.fate_of(span)
  choice = preview.choice_for(span) else :drop

  <span class="outcome swatch ink-{preview.screen.color.name} fate-{fate.name}">
    if choice is :shorten(index) { "“{trimmed(phrase.wordings[index])}”" } else { {fate.label} }
    if choice != :drop { <small>" +{@blurb.points(phrase, choice)}"</small> }
    if preview.terms.pin_on(span) is some(setting) {
      <small class="tie"><Icon name={icons.pin}/>" Pinned: {setting.label(phrase)}"</small>
    }
  </span>
}
