// Which lanes and cards the board shows.
import text_search
import ../rules/board { Language }
import ../rules/entry { Entry }
import ../store

pub table Scope | title: Str {
  everything    | "All cards"
  changed       | "Just changed"
  problems      | "Problems"
}

var search = ""
var scope = Scope.everything
var lane_code = ""

// If the chosen language has gone, every lane shows.
live lane = store.board.languages.first_where(language => language.code == @lane_code)

pub live languages: List<Language> = if @lane is some(only) {
  [only]
} else {
  store.board.languages
}

pub live is_narrowed = @scope != :everything or not @search.is_blank()

// What the latest update did to each label. In a first file, nothing is news.
pub live news = Map.of(
  store.board.changes.filter(change => store.board.version > 1 and change.kind != :removed),
  change => (change.source.label, change.kind),
)

pub fn shows(entry: Entry, language: Str) -> Bool {
  card = entry.card(language)
  is_in_scope = match @scope {
    :everything => true
    :changed => @news.has(entry.source.label)
    :problems => card.stage == :drafted and not entry.source.accepts(card.text, store.choice)
  }

  if @search.is_blank() { return is_in_scope }
  is_in_scope
    and text_search.contains(
      "{entry.source.label}\n{entry.source.text}\n{card.text}",
      @search.trim(),
    )
}

pub view Controls() {
  <div class="filters">
    <input
      id="search"
      type="search"
      aria-label="Search the cards"
      placeholder="Search"
      value={edit @search}
    />
    <select aria-label="Lanes" value={@lane?.code else ""} on.change={@lane_code = value}>
      <option value="">"All languages"</option>
      for language in store.board.languages {
        <option value={language.code}>{language.name}</option>
      }
    </select>
    <div class="segmented" role="group" aria-label="Show">
      for choice in Scope.all {
        <button aria-pressed={choice == @scope} on.click={@scope = choice}>{choice.title}</button>
      }
    </div>
  </div>
}
