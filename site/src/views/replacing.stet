// The dialog in which a word is replaced throughout a lane.
import fields
import extra/data_table
import widgets/toasts
import ../dialogs
import ../rules/board { Language, Rewrite }
import ../rules/card { Stage, Swap }
import ../store
import ./card_face { Problems }
import ./frame { Frame }
import ./game_text { GameText }

pub view Replacing(language: Language) {
  var find = ""
  var replacement = ""

  live swap = Swap { find: @find, replacement: @replacement }
  live rewrites = store.board.rewrites(language, @swap)

  fn apply() {
    store.replace(language, @swap, @rewrites) catch _ {
      toasts.show("Another tab has just changed a card. Check the preview again.", kind: :warning)
      return
    }

    dialogs.close()
  }

  <Frame
    title="Replace in {language.name}"
    has_unsaved_work={not @find.is_empty() or not @replacement.is_empty()}
  >
    <div class="swap">
      <ExactField label="Find" text={edit @find} autofocus/>
      <ExactField label="Replace with" text={edit @replacement}/>
    </div>
    <p class="muted" role="status">
      if @find.is_empty() {
        "Type the text to find. It matches exactly, with its letter case and its spaces."
      } else if @rewrites.is_empty() {
        "Nothing would change."
      } else {
        "{@rewrites.size.with_noun("card", "cards")} would change."
      }
    </p>
    if not @rewrites.is_empty() { <Preview rewrites={@rewrites}/> }
    <div class="frame-buttons">
      <Setbacks rewrites={@rewrites}/>
      <button class="primary" disabled={@rewrites.is_empty()} on.click={apply()}>
        "Replace in {@rewrites.size.with_noun("card", "cards")}"
      </button>
    </div>
  </Frame>
}

// A phone mustn't add a capital or mend the spelling.
view ExactField(label: Str, edit text: Text, ...input) {
  <label>
    {label}
    <input
      dir="auto"
      autocomplete="off"
      autocapitalize="off"
      autocorrect="off"
      spellcheck={false}
      value={edit @text}
      ...
    />
  </label>
}

// The cards that would lose their stage may be on any page of the preview.
view Setbacks(rewrites: List<Rewrite>) {
  <p class="warning" role="status">
    for stage in [Stage.drafted, Stage.untranslated] key stage {
      count = rewrites.count(it => it.after.stage == stage and it.before.stage != stage)
      if count > 0 {
        <span class="setback">
          "{count.with_noun("card", "cards")} would go back to {stage.title}."
        </span>
      }
    }
  </p>
}

data Row { position: Int, label: Text, before: Text, after: Text }
Row is fields.Fields

view Preview(rewrites: List<Rewrite>) {
  live rows = List.filled_by(rewrites.size, position => {
    Rewrite { source, before, after } = rewrites[position]
    Row { position, label: source.label, before: before.text, after: after.text }
  })

  live columns = [
    data_table.column("label", "Label", sortable: false, cell_class: "wrap"),
    data_table.column("before", "Before", sortable: false, cell_class: "wrap"),
    data_table.column("after", "After", sortable: false, cell_class: "wrap"),
  ]

  live table = data_table.table(@rows, row => "{row.position}", @columns)

  <data_table.Table table={@table} label="Cards that would change">
    view cell(row, field) {
      rewrite = rewrites.get(row.position) else return
      match field {
        "label" => <span class="label">{row.label}</span>
        "before" => <GameText text={row.before}/>
        else => <Outcome rewrite={rewrite}/>
      }
    }
  </data_table.Table>
  if rewrites.size > 10 { <data_table.Footer table={@table}/> }
}

view Outcome(rewrite: Rewrite) {
  Rewrite { source, before, after } = rewrite

  <div class="result">
    <GameText text={after.text}/>
    if after.stage == :untranslated {
      <p class="problem">"No text is left"</p>
    } else {
      <Problems source={source} text={after.text}/>
    }
    if after.stage != before.stage {
      <small class="warning">"Goes from {before.stage.title} back to {after.stage.title}"</small>
    }
  </div>
}
