// Moves a card for someone, and tells them if it can't go.
import widgets/dialog
import widgets/toasts
import ../rules/board { CardId }
import ../rules/card { Stage }
import ../store
import ./wording

pub action move(id: CardId, to: Stage) {
  skip if running

  if to == :untranslated {
    question = "Erase this translation of {id.label}?"
    if not await dialog.confirm(question, accept: "Erase", is_destructive: true) { return }
  }

  store.move(id, to) catch refusal {
    toasts.show(
      "{id.label} can't move to {to.title}. {wording.explain(refusal)}",
      kind: :warning,
      duration: 8s,
    )
  }
}
