// The editor's fields for a string's limit and note. Each is saved as it's left, so that the
// dialog's own buttons can't lose it.
//
// But a press on one of those buttons is what leaves the field, and the button mustn't move from
// under the pointer before the click is over. So the editor shows the string as it's about to be
// saved, and then saving changes nothing in sight.
import browser
import widgets/toasts
import ../rules/board { CardId }
import ../rules/entry { Entry }
import ../rules/source { Limit, Source, has_line_break }
import ../store
import ./leaving { AskBeforeLeaving }
import ./messages

// What's in the field that has the focus, if that has been typed in.
type Typing = limit(Text) | note(Text)

// The string that the editor has open, both as it's saved and as it's shown.
pub helper open_string(id: CardId) {
  var typing: Typing? = none

  live on_board: Entry? = store.board.entry(id)

  // If another tab takes the string away, the dialog stays, so that what was typed can be copied.
  pub live is_gone = @on_board is none
  pub live saved = @on_board else Entry(Source { label: id.label, text: id.source_text })

  // A lower limit can send a card back, so this has the cards as they'll be too.
  pub live shown = @saved.carried(foreseen(@saved.source, @typing))
  pub live is_being_typed = @typing is not none

  pub fn set_typing(typed: Typing?) { @typing = typed }

  pub fn save(limit: Limit?, note: Str) {
    store.annotate(id, limit, note.trim()) catch refusal {
      toasts.show(messages.explain(refusal), kind: :warning)
    }
  }
}

// This only decides what's shown. The limit that's saved is the one that its field reads, which
// also takes a reader's own way of writing a number, such as 1,000, and explains a refusal.
fn foreseen(saved: Source, typing: Typing?) -> Source {
  match typing {
    none => saved
    some(:note(typed)) => Source { ..saved, note: typed.trim() }
    some(:limit(typed)) if typed.is_blank() => Source { ..saved, limit: none }
    some(:limit(typed)) => Source { ..saved, limit: plain_limit(typed) else return saved }
  }
}

fn plain_limit(typed: Str) -> Limit? { Limit.of(try typed.trim().to_int()) }

pub view LimitAndNote(string: open_string) {
  live source = string.saved.source

  // A field of one line would run a note's lines together. A taller one stays, lest the buttons
  // move.
  var had_lines = has_line_break(@source.note)

  <details>
    <summary>"Limit and note, for every language"</summary>
    <div class="annotations" on.focusout={string.set_typing(none)}>
      <label on.input={string.set_typing(:limit(text_in_field("limit")))}>
        "Limit"
        <input
          id="limit"
          inputmode="numeric"
          placeholder="None"
          value={@source.limit}
          on.change={string.save(value, @source.note)}
        />
      </label>
      <label on.input={string.set_typing(:note(text_in_field("note")))}>
        "Note"
        if @had_lines or has_line_break(@source.note) {
          <textarea
            id="note"
            value={@source.note}
            on.change={string.save(@source.limit, value)}
          ></textarea>
        } else {
          <input id="note" value={@source.note} on.change={string.save(@source.limit, value)}/>
        }
      </label>
    </div>
    if string.is_being_typed { <AskBeforeLeaving/> }
  </details>
}

// A handler on the field itself would put its saved value back at each key. So its label hears the
// typing, and looks the text up.
fn text_in_field(id: HtmlName) -> Text {
  field = document.get_element_by_id(id) else panic("the field that was typed in has gone")
  field.as<HTMLInputElement>()?.value
    else field.as<HTMLTextAreaElement>()?.value
    else panic("it isn't a field")
}
