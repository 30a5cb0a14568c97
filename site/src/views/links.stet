// The part of a phrase's panel that says what it needs, and what needs it.
import icons { Icon }
import unicode
import widgets/combobox { MultiSelect, Option }
import ../rules/phrase { Phrase, Span }
import ../rules/ties { Link, most_links }
import ../state/desk

// At the limit no phrase is offered, since one that was refused would still be read out as added.
live is_full = desk.ties.links.size == most_links
live refusal = "A description can have at most {most_links} links. Remove one to add another."

pub view Links(phrase: Phrase) {
  <div class="links" role="group" aria-label="Links">
    <Needs key={phrase.span} label="Needs" span={phrase.span} wording={none}/>
    for index in 0..phrase.wordings.size {
      <Needs
        key={phrase.span}
        label="Wording {index + 1} needs"
        span={phrase.span}
        wording={some(Size(index))}
      />
    }
    <NeededBy span={phrase.span}/>
    if @is_full { <small class="warning" role="status">{@refusal}</small> }
  </div>
}

fn option_for(span: Span) -> Option {
  Option { value: "{span.from}-{span.to}", label: desk.blurb.name_of(span) }
}

view Needs(label: Str, span: Span, wording: Size?) {
  var query = ""
  live links = desk.ties.links.filter(link => link.phrase == span and link.wording == wording)
  live others = desk.blurb.phrases.map(phrase => phrase.span).filter(other => other != span)
  live matches = @others.map(option_for)
    .filter(option => unicode.lower(option.label).contains(unicode.lower(@query.trim())))

  fn choose(options: [Option]) {
    var ties = copy desk.ties
    for needed in @others {
      link = Link { phrase: span, wording, needed }
      if options.has(option_for(needed)) { _ = ties.add_link(link) } else { ties.remove_link(link) }
    }

    desk.set_description(desk.blurb, ties)
  }

  <div>
    <label for="needs-{wording.map(index => index + 1) else 0}">{label}</label>
    <MultiSelect
      id="needs-{wording.map(index => index + 1) else 0}"
      placeholder="Choose a phrase"
      no_options={if @is_full { @refusal } else { "No other phrase to choose" }}
      chosen={@links.map(link => option_for(link.needed))}
      options={if @is_full { some([]) } else { @matches }}
      on.search={@query = value}
      on.change={choose(value)}
    >
      view row(option) { <span class="option">{option.label}</span> }
    </MultiSelect>
  </div>
}

view NeededBy(span: Span) {
  live links = desk.ties.links.filter(link => link.needed == span)

  fn remove(link: Link) {
    desk.change_ties(it => it.remove_link(link))
    Window.focus("inspector")
  }

  if not @links.is_empty() {
    <div>
      <h3>"Needed by"</h3>
      <ul aria-label="Needed by">
        for index, link in @links key index {
          <li>
            <span>{link.label(desk.blurb)}</span>
            <button
              class="icon ghost small"
              aria-label="Remove the link from {link.label(desk.blurb)}"
              on.click={remove(link)}
            >
              <Icon name={icons.x}/>
            </button>
          </li>
        }
      </ul>
    </div>
  }
}
