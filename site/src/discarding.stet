// Asks the author before her unsaved writing is thrown away.
import browser
import router
import widgets/dialog

pub fn confirm_discard() -> Bool {
  await dialog.confirm(
    "Discard your unsaved writing?",
    detail: "It will be gone for good.",
    accept: "Yes, discard",
    decline: "Keep writing",
    is_destructive: true,
  )
}

// Stet puts Discard beside typing that it has kept, and "Use theirs" beside a part that someone
// else has changed too. Neither has a way to ask first.
fn discards_writing(button: HTMLElement) -> Bool {
  button.matches("button") and button.text_content is "Discard" | "Use theirs"
}

// On a chapter's screen, this holds back a press of those, and repeats it if she says yes.
pub view DiscardGuard() {
  var is_confirmed = false

  action ask(button: HTMLElement) {
    skip if running

    if not await confirm_discard() { return }
    @is_confirmed = true
    await button.click()
    @is_confirmed = false
  }

  fn hold_back(press: browser.PointerEvent) {
    button = press.target?.as<HTMLElement>() else return
    if @is_confirmed or not discards_writing(button) { return }
    press.stop_propagation()
    ask(button)
  }

  task listen {
    run while router.segments() is ["desk", "chapters", _]

    document.on_click(press => hold_back(press), capture: true)
  }
}
