// Every string beside its translations.
import fields
import extra/data_table { DataTable }
import ../dialogs
import ../rules/board { CardId, Language }
import ../rules/entry { Entry }
import ../store
import ./badges { StageIcon }
import ./game_text { GameText, OldTranslation }

// `translations` is only for the search to read.
data Row { position: Int, label: Text, source: Text, translations: Text }
Row is fields.Fields

fn row_for(position: Int, entry: Entry, languages: [Language]) -> Row {
  translations = languages.map(language => entry.card(language.code).text).join("\n")
  Row { position, label: entry.source.label, source: entry.source.text, translations }
}

fn field_for(language: Language) -> Text { "in {language.code}" }

pub view StringTable() {
  live entries = store.board.translatable()
  live languages = store.board.languages
  live rows = List.filled_by(@entries.size, at => row_for(at, @entries[at], @languages))
  live columns = [
    data_table.column("label", "Label"),
    data_table.column("source", "Source", cell_class: "wrap", also_shows: ["translations"]),
  ]
    + @languages.map(
      language => data_table.column(
        field_for(language),
        language.name,
        cell_class: "wrap",
        has_data: false,
      )
    )

  live table = data_table.table(@rows, row => row.label, @columns)

  <DataTable table={@table} label="Strings">
    view cell(row, field) {
      entry = @entries.get(row.position) else return
      if @languages.first_where(it => field_for(it) == field) is some(language) {
        <Translation entry={entry} language={language}/>
      } else if field == "label" {
        <span class="label">{row.label}</span>
      } else {
        <GameText text={row.source}/>
      }
    }
  </DataTable>
}

view Translation(entry: Entry, language: Language) {
  live card = entry.card(language.code)

  <button
    class="plain"
    data-stage={@card.stage}
    data-tip={@card.stage.title}
    on.click={dialogs.open(:editor(CardId.of(entry, language)))}
  >
    <span class="stage-name">
      <StageIcon stage={@card.stage}/><span class="sr-only">"{@card.stage.title} "</span>
    </span>
    if @card.is_outdated(entry.source) {
      <OldTranslation text={@card.text}/>
    } else {
      <GameText text={@card.text}/>
    }
  </button>
}
