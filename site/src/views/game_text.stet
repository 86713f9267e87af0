// Draws a game's text, with its placeholders picked out.
import extra/diff_view
import extra/prose_diff { Paragraph, Span }
import ../rules/placeholders
import ../store

pub view GameText(text: Str) {
  <span class="game-text" dir="auto">
    for i, piece in placeholders.pieces(text, store.choice) key i {
      if piece.is_placeholder {
        <code class="placeholder" dir="ltr">{piece.text}</code>
      } else {
        {piece.text}
      }
    }
  </span>
}

// A translation of an earlier wording, marked as one.
pub view OldTranslation(text: Str) {
  <span class="old"><small>"Old translation"</small><GameText text={text}/></span>
}

// Shows which words of a string were changed.
pub view Rewording(before: Str, after: Str) {
  <diff_view.Prose
    class="rewording"
    before={paragraph(before)}
    after={paragraph(after)}
    whole_text={true}
  />
}

fn paragraph(text: Str) -> List<Paragraph> {
  spans = placeholders.pieces(text, store.choice)
    .map(piece => Span { text: piece.text, marks: if piece.is_placeholder { [:code] } else { [] } })
  [Paragraph { spans }]
}
