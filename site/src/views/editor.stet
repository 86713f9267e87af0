// The dialog in which one card is translated and reviewed.
import browser
import icons { Icon }
import widgets/toasts
import ../dialogs
import ../rules/board { CardId }
import ../rules/card { Card, Stage }
import ../rules/entry { Entry }
import ../rules/similar
import ../rules/source { Limit, Source, has_line_break }
import ../store
import ./badges { StageIcon }
import ./frame { Frame }
import ./game_text { GameText, OldTranslation, Rewording }
import ./leaving { AskBeforeLeaving }
import ./translation_field { TranslationField }
import ./messages

var opens_next = false

// What's in the field for the limit or the note, before it's saved.
type Typing = nothing | limit(Text) | note(Text)

// The string as it will be once that's saved.
fn Typing.applied_to(self, source: Source) -> Source {
  match self {
    :nothing => source
    :note(typed) => Source { ..source, note: typed.trim() }
    :limit(typed) if typed.is_blank() => Source { ..source, limit: none }
    :limit(typed) => {
      number = typed.trim().to_int() else return source
      Source { ..source, limit: Limit.of(number) else return source }
    }
  }
}

pub view Editor(id: CardId) {
  var typing = Typing.nothing

  live found: Entry? = store.board.entry(id)

  // If another tab takes the string away, the dialog stays, so that what was typed can be copied.
  live saved = @found else Entry(Source { label: id.label, text: id.source_text })

  // The press on a button saves a limit or a note. That's shown already, so that nothing moves from
  // under the pointer before the click is over.
  live entry = @saved.carried(@typing.applied_to(@saved.source))
  live card = @entry.card(id.language.code)

  var first_text = @card.text
  var text = @card.text

  live is_still_approved = @card.stage.is_approved and @text == @card.text

  fn save(to: Stage) {
    store.save(id, @text, to) catch refusal {
      toasts.show(messages.explain(refusal), kind: :warning)
      return
    }

    if @opens_next and store.board.next_to_do(id) is some(next) {
      dialogs.open(:editor(next))
    } else {
      dialogs.close()
    }
  }

  <Frame title="{id.label} in {id.language.name}" has_unsaved_work={@text != @first_text}>
    if @found is none {
      <p class="alert warning" role="alert">{messages.explain(:string_changed)}</p>
    } else if @card.text != @first_text {
      <p class="alert warning" role="alert">
        "Another tab has saved “{@card.text}”. Saving here will replace it."
      </p>
    }
    <Original source={@entry.source} card={@card}/>
    <TranslationField source={@entry.source} text={edit @text}/>
    <Suggestions id={id} on.pick={@text = value}/>
    <LimitAndNote id={id} source={@saved.source} typing={edit @typing}/>
    <div class="frame-buttons">
      <label><input type="checkbox" checked={edit @opens_next}/>"Then open the next card"</label>
      <button on.click={save(:drafted)}>
        if @is_still_approved { "Back to draft" } else { "Save draft" }
      </button>
      if @is_still_approved {
        <button class="primary" on.click={save(:seen)}>
          <StageIcon stage={:seen}/>"Mark seen in game"
        </button>
      } else {
        <button
          class="primary"
          disabled={not @entry.source.accepts(@text, store.choice)}
          on.click={save(:reviewed)}
        >
          <StageIcon stage={:reviewed}/>"Mark reviewed"
        </button>
      }
    </div>
  </Frame>
}

view Original(source: Source, card: Card) {
  <div class="speech dark">
    <span class="stage-name" data-stage={card.stage}>
      <StageIcon stage={card.stage}/>{card.stage.title}
    </span>
    <GameText text={source.text}/>
  </div>
  if not source.note.is_empty() {
    <p class="note muted"><Icon name={icons.message_square}/>" {source.note}"</p>
  }
  if card.old_translation(source) is some(was) {
    <div class="old">
      <small>"What was reworded"</small>
      <Rewording before={was.source} after={source.text}/>
      <small>"Old translation"</small>
      <GameText text={was.translation}/>
    </div>
  }
}

view Suggestions(id: CardId, on.pick: Text) {
  for i, suggestion in similar.suggestions(store.board, id) key i {
    (label, translation) = (suggestion.label, suggestion.translation)
    <div class="suggestion">
      <div>
        if suggestion.is_old {
          <small class="muted">"Similar to {label}, which used to say: {suggestion.wording}"</small>
          <OldTranslation text={translation}/>
        } else {
          <small class="muted">"Similar to {label}: {suggestion.wording}"</small>
          <GameText text={translation}/>
        }
      </div>
      <button
        class="small"
        aria-label="Use the translation of {label}"
        on.click={on.pick(translation)}
      >
        "Use"
      </button>
    </div>
  }
}

// Each field is saved as it's left, so that the dialog's own buttons can't lose it.
view LimitAndNote(id: CardId, source: Source, edit typing: Typing) {
  // A field of one line would run a note's lines together. A taller one stays, lest the buttons
  // move.
  var had_lines = has_line_break(source.note)

  fn annotate(limit: Limit?, note: Str) {
    store.annotate(id, limit, note.trim()) catch refusal {
      toasts.show(messages.explain(refusal), kind: :warning)
    }
  }

  <details>
    <summary>"Limit and note, for every language"</summary>
    <div class="annotations" on.focusout={@typing = :nothing}>
      <label on.input={@typing = :limit(typed_in("limit"))}>
        "Limit"
        <input
          id="limit"
          inputmode="numeric"
          placeholder="None"
          value={source.limit}
          on.change={annotate(value, source.note)}
        />
      </label>
      <label on.input={@typing = :note(typed_in("note"))}>
        "Note"
        if @had_lines or has_line_break(source.note) {
          <textarea
            id="note"
            value={source.note}
            on.change={annotate(source.limit, value)}
          ></textarea>
        } else {
          <input id="note" value={source.note} on.change={annotate(source.limit, value)}/>
        }
      </label>
    </div>
    if @typing != :nothing { <AskBeforeLeaving/> }
  </details>
}

// A handler on the field itself would put its saved value back at each key.
fn typed_in(id: HtmlName) -> Text {
  field = document.get_element_by_id(id) else panic("the field that was typed in has gone")
  field.as<HTMLInputElement>()?.value
    else field.as<HTMLTextAreaElement>()?.value
    else panic("it isn't a field")
}
