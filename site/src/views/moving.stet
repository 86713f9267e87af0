// Moves a card for someone, and tells them if it can't go.
import widgets/dialog
import widgets/toasts
import ../rules/board { CardId, Language }
import ../rules/card { Stage }
import ../rules/entry { Entry }
import ../store
import ./messages

pub action move(id: CardId, to: Stage) {
  skip if running

  if to == :untranslated {
    question = "Erase this translation of {id.label}?"
    if not await dialog.confirm(question, accept: "Erase", is_destructive: true) { return }
  }

  store.move(id, to) catch refusal {
    toasts.show(
      "{id.label} can't move to {to.title}. {messages.explain(refusal)}",
      kind: :warning,
      duration: 8s,
    )
  }
}

pub action review_all(language: Language, drafts: List<Entry>) {
  skip if running

  passing = drafts.filter(entry => entry.can_be_reviewed_in_bulk(language.code, store.choice))
  if passing.is_empty() {
    toasts.show("Each of these drafts has a problem, or was written for an earlier wording.")
    return
  }

  question = "Mark {passing.size.with_noun("draft", "drafts")} in {language.name} as reviewed?"
  detail = "Any that have a problem, or were written for an earlier wording, stay drafted."
  if await dialog.confirm(question, detail: detail, accept: "Mark reviewed") {
    store.review_all(language.code, passing)
  }
}
