import router

// While this is drawn, the browser asks before the page is reloaded or closed.
pub view AskBeforeLeaving() {
  task ask { await router.ask_before_leaving("Leave without saving?") }
}
