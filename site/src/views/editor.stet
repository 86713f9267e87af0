// The dialog in which one card is translated and reviewed.
import icons { Icon }
import widgets/toasts
import ../dialogs
import ../rules/board { CardId }
import ../rules/card { Card, Stage }
import ../rules/similar
import ../rules/source { Source }
import ../store
import ./badges { StageIcon }
import ./frame { Frame }
import ./game_text { GameText, OldTranslation, Rewording }
import ./limit_and_note { LimitAndNote, open_string }
import ./translation_field { TranslationField }
import ./messages

var opens_next = false

pub view Editor(id: CardId) {
  live string = open_string(id)
  live source = @string.shown.source
  live card = @string.shown.card(id.language.code)

  var first_text = @card.text
  var text = @card.text

  live is_still_approved = @card.stage.is_approved and @text == @card.text

  fn save(to: Stage) {
    store.save(id, @text, to) catch refusal {
      toasts.show(messages.explain(refusal), kind: :warning)
      return
    }

    if @opens_next and store.board.next_to_do(id) is some(next) {
      dialogs.open(:editor(next))
    } else {
      dialogs.close()
    }
  }

  <Frame title="{id.label} in {id.language.name}" has_unsaved_work={@text != @first_text}>
    if @string.is_gone {
      <p class="alert warning" role="alert">{messages.explain(:string_changed)}</p>
    } else if @card.text != @first_text {
      <p class="alert warning" role="alert">
        "Another tab has saved “{@card.text}”. Saving here will replace it."
      </p>
    }
    <Original source={@source} card={@card}/>
    <TranslationField source={@source} text={edit @text}/>
    <Suggestions id={id} on.pick={@text = value}/>
    <LimitAndNote string={@string}/>
    <div class="frame-buttons">
      <label><input type="checkbox" checked={edit @opens_next}/>"Then open the next card"</label>
      <button on.click={save(:drafted)}>
        if @is_still_approved { "Back to draft" } else { "Save draft" }
      </button>
      if @is_still_approved {
        <button class="primary" on.click={save(:seen)}>
          <StageIcon stage={:seen}/>"Mark seen in game"
        </button>
      } else {
        <button
          class="primary"
          disabled={not @source.accepts(@text, store.choice)}
          on.click={save(:reviewed)}
        >
          <StageIcon stage={:reviewed}/>"Mark reviewed"
        </button>
      }
    </div>
  </Frame>
}

view Original(source: Source, card: Card) {
  <div class="speech dark">
    <span class="stage-name" data-stage={card.stage}>
      <StageIcon stage={card.stage}/>{card.stage.title}
    </span>
    <GameText text={source.text}/>
  </div>
  if not source.note.is_empty() {
    <p class="note muted"><Icon name={icons.message_square}/>" {source.note}"</p>
  }
  if card.old_translation(source) is some(was) {
    <div class="old">
      <small>"What was reworded"</small>
      <Rewording before={was.source} after={source.text}/>
      <small>"Old translation"</small>
      <GameText text={was.translation}/>
    </div>
  }
}

view Suggestions(id: CardId, on.pick: Text) {
  for i, suggestion in similar.suggestions(store.board, id) key i {
    (label, translation) = (suggestion.label, suggestion.translation)
    <div class="suggestion">
      <div>
        if suggestion.is_old {
          <small class="muted">"Similar to {label}, which used to say: {suggestion.wording}"</small>
          <OldTranslation text={translation}/>
        } else {
          <small class="muted">"Similar to {label}: {suggestion.wording}"</small>
          <GameText text={translation}/>
        }
      </div>
      <button
        class="small"
        aria-label="Use the translation of {label}"
        on.click={on.pick(translation)}
      >
        "Use"
      </button>
    </div>
  }
}
