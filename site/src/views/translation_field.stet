// The field for a translation, which is checked as it's typed.
import browser
import icons { Icon }
import unicode
import ../rules/placeholders
import ../rules/source { Source, is_blank }
import ../store
import ./checks { Length, Problems }

pub view TranslationField(source: Source, edit text: Text) {
  live wanted = placeholders.find(source.text, store.choice)
  live missing = placeholders.surplus(@wanted, placeholders.find(@text, store.choice))

  fn insert(placeholder: Str) {
    field = document.get_element_by_id("translation")?.as<HTMLTextAreaElement>() else return
    field.set_range_text(
      placeholder,
      field.selection_start,
      field.selection_end,
      selection_mode: :end,
    )
    @text = field.value
    Window.focus("translation")
  }

  <div class="field">
    <div class="row">
      <label for="translation">"Translation"</label>
      <span class="end"><Length source={source} text={@text}/></span>
    </div>
    <textarea id="translation" dir="auto" autofocus value={edit @text}></textarea>
    <div class="row">
      for placeholder in Set.of(@wanted).keys() {
        <button
          class="small"
          aria-label="Insert {placeholder}"
          disabled={not @missing.has(placeholder)}
          on.click={insert(placeholder)}
        >
          if @missing.has(placeholder) {
            <Icon name={icons.plus}/>
          } else {
            <Icon name={icons.check}/>
          }
          <code class="placeholder">{placeholder}</code>
        </button>
      }
    </div>
    <div class="verdict" role="status">
      if not is_blank(@text) { <Verdict source={source} text={@text}/> }
    </div>
  </div>
}

view Verdict(source: Source, text: Str) {
  <Problems source={source} text={text}/>
  if source.limit is some(limit) and not source.fits(text) {
    fitting = unicode.first_graphemes(text, limit)
    <p class="game-text" dir="auto">{fitting}<mark>{text[fitting.size..]}</mark></p>
  }
  if source.accepts(text, store.choice) {
    <p class="success"><Icon name={icons.check}/>" Passes the checks"</p>
  }
  if placeholders.swaps_unnumbered(source.text, text, store.choice) {
    <p class="warning">
      "The % codes have changed places. That's allowed, but most games fill them in from left to right."
    </p>
  }
}
