// The dialog in which a word is replaced throughout a lane.
import fields
import extra/data_table
import widgets/toasts
import ../dialogs
import ../rules/board { Language, ReplacedCard }
import ../rules/card { Replacement, Stage }
import ../store
import ./checks { Problems }
import ./frame { Frame }
import ./game_text { GameText }
import ./list_table { ListTable }

pub view Replacing(language: Language) {
  var find = ""
  var put_in = ""

  live replacement = Replacement { find: @find, put_in: @put_in }
  live cards = store.board.replace_preview(language, @replacement)

  fn apply() {
    store.replace(language, @replacement, @cards) catch _ {
      toasts.show("Another tab has just changed a card. Check the preview again.", kind: :warning)
      return
    }

    dialogs.close()
  }

  <Frame
    title="Replace in {language.name}"
    has_unsaved_work={not @find.is_empty() or not @put_in.is_empty()}
  >
    <div class="swap">
      <ExactField label="Find" text={edit @find} autofocus/>
      <ExactField label="Replace with" text={edit @put_in}/>
    </div>
    <p class="muted" role="status">
      if @find.is_empty() {
        "Type the text to find. It matches exactly, with its letter case and its spaces."
      } else if @cards.is_empty() {
        "Nothing would change."
      } else {
        "{@cards.size.with_noun("card", "cards")} would change."
      }
    </p>
    if not @cards.is_empty() { <Preview cards={@cards}/> }
    <div class="frame-buttons">
      <Setbacks cards={@cards}/>
      <button class="primary" disabled={@cards.is_empty()} on.click={apply()}>
        "Replace in {@cards.size.with_noun("card", "cards")}"
      </button>
    </div>
  </Frame>
}

// A phone mustn't add a capital or mend the spelling.
view ExactField(label: Str, edit text: Text, ...input) {
  <label>
    {label}
    <input
      dir="auto"
      autocomplete="off"
      autocapitalize="off"
      autocorrect="off"
      spellcheck={false}
      value={edit @text}
      ...
    />
  </label>
}

// The cards that would lose their stage may be on any page of the preview.
view Setbacks(cards: List<ReplacedCard>) {
  <p class="warning" role="status">
    for stage in [Stage.drafted, Stage.untranslated] key stage {
      count = cards.count(it => it.after.stage == stage and it.before.stage != stage)
      if count > 0 {
        <span class="setback">
          "{count.with_noun("card", "cards")} would go back to {stage.title}."
        </span>
      }
    }
  </p>
}

data Cells { label: Text, before: Text, after: Text }
Cells is fields.Fields

fn cells_of(listed: ReplacedCard) -> Cells {
  Cells { label: listed.source.label, before: listed.before.text, after: listed.after.text }
}

view Preview(cards: List<ReplacedCard>) {
  live columns = [
    data_table.column("label", "Label", sortable: false, cell_class: "wrap"),
    data_table.column("before", "Before", sortable: false, cell_class: "wrap"),
    data_table.column("after", "After", sortable: false, cell_class: "wrap"),
  ]

  <ListTable label="Cards that would change" items={cards} cells_of={cells_of} columns={@columns}>
    view cell(listed, field) {
      match field {
        "label" => <span class="label">{listed.source.label}</span>
        "before" => <GameText text={listed.before.text}/>
        else => <Outcome listed={listed}/>
      }
    }
  </ListTable>
}

view Outcome(listed: ReplacedCard) {
  ReplacedCard { source, before, after } = listed

  <div class="result">
    <GameText text={after.text}/>
    if after.stage == :untranslated {
      <p class="problem">"No text is left"</p>
    } else {
      <Problems source={source} text={after.text}/>
    }
    if after.stage != before.stage {
      <small class="warning">"Goes from {before.stage.title} back to {after.stage.title}"</small>
    }
  </div>
}
