// Asks the author before her unsaved writing is thrown away.
import browser
import router
import widgets/dialog

pub fn confirm_discard() -> Bool {
  await dialog.confirm(
    "Discard your unsaved writing?",
    detail: "It will be gone for good.",
    accept: "Yes, discard",
    decline: "Keep writing",
    is_destructive: true,
  )
}

// Stet's `drafts` views put a Discard button beside typing that they've kept, and have no way to
// ask first. On a chapter's screen, this holds that press back, and repeats it if she says yes.
pub view DiscardGuard() {
  var is_confirmed = false

  action ask(button: HTMLElement) {
    skip if running

    if not await confirm_discard() { return }
    @is_confirmed = true
    await button.click()
    @is_confirmed = false
  }

  fn hold_back(press: browser.PointerEvent) {
    button = press.target?.as<HTMLElement>() else return
    if @is_confirmed or not button.matches(".draft button") or button.text_content != "Discard" {
      return
    }

    press.stop_propagation()
    ask(button)
  }

  task listen {
    run while router.segments() is ["desk", "chapters", _]

    document.on_click(press => hold_back(press), capture: true)
  }
}
