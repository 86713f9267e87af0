// What every dialog has in common.
import icons { Icon }
import widgets/dialog
import ../dialogs
import ./leaving { AskBeforeLeaving }

// With `has_unsaved_work`, it asks before it closes.
pub view Frame(
  title: Str,
  has_unsaved_work: Bool = false,
  is_wide: Bool = false,
  children: view(),
) {
  action dismiss() {
    skip if running

    if has_unsaved_work and not await confirm_discard() { return }

    // A field that's saved as it's left wouldn't hear of it if it were removed with the focus in
    // it.
    Window.focus("close-frame")
    await next_draw()
    dialogs.close()
  }

  <dialog.Dialog
    class={if is_wide { "frame broad" } else { "frame" }}
    aria-label={title}
    on.close={dismiss()}
  >
    <div class="frame-title">
      <h2>{title}</h2>
      <button id="close-frame" class="ghost icon" aria-label="Close" on.click={dismiss()}>
        <Icon name={icons.x}/>
      </button>
    </div>
    children()
    if has_unsaved_work { <AskBeforeLeaving/> }
  </dialog.Dialog>
}

fn confirm_discard() -> Bool {
  await dialog.confirm(
    "Discard what you've entered?",
    accept: "Discard",
    decline: "Keep editing",
    is_destructive: true,
  )
}
