// What the author is asked as she queues a chapter, in this order. After a no, nothing is queued.
// 1. For a draft that has unsaved changes on this device, whether to queue its saved text.
// 2. For any chapter that would go out at once, whether to put it out. She's asked again if another
//    tier is owed it by the time that she says yes.
import calls { CallError }
import locale
import widgets/dialog
import ../../share/queuing { needs_a_yes }
import ../../src/chapters { Entry }
import ../../src/queue
import ./unsaved_writing { has_unsaved_changes }

pub fn queue_draft(entry: Entry, decision: calls.deciding_on<Entry>) {
  if has_unsaved_changes(entry.id) and not await confirm_saved_text(entry) { return }
  var tries = Tries()
  while tries.next() is some(agreed) {
    await Server.queue.add(decision.seen, agreed: agreed) catch refusal {
      await tries.ask_after(refusal)
    }
  }
}

// Says whether to send a chapter again, and with which tiers agreed to. The screen may be out of
// date, so it's the server that says when to ask, by refusing the chapter.
//
// It leaves the sending to its caller, since the editor has to give `form` straight to the
// mutation. Otherwise, after a lost reply and a reload, the page can't tell whether the chapter was
// saved.
pub type Tries { due: List<Text>?, pub readonly is_declined: Bool = false }

// The first try agrees to nothing.
pub fn Tries.new() -> Tries { Tries { due: [] } }

// Returns the ids of the tiers that she has agreed to, or none if no more tries are due.
pub fn Tries.next(edit self) -> List<Text>? { @due.take() }

// Any refusal but the one that needs her yes is passed on.
pub fn Tries.ask_after(edit self, refusal: CallError) {
  if refusal.code != needs_a_yes { fail refusal }
  @due = await ask_to_put_out()
  @is_declined = @due is none
}

fn confirm_saved_text(entry: Entry) -> Bool {
  await dialog.confirm(
    "Queue it without your unsaved changes?",
    detail: "Your changes to “{entry.title}” aren't saved, so readers would get the saved text. Your unsaved writing stays on this device.",
    accept: "Queue the saved text",
    decline: "Not yet",
    is_destructive: true,
  )
}

// Returns the ids of the tiers that she agrees to, or none if she says no.
fn ask_to_put_out() -> List<Text>? {
  owed = await Server.queue.tiers_owed()
  if owed.is_empty() { return [] }  // Someone has just changed the tiers.

  is_agreed = await dialog.confirm(
    "Put this chapter out now?",
    detail: "{locale.list(owed.map(tier => tier.name))} readers would get it at once, and that can't be undone.",
    accept: "Yes, put it out",
    decline: "Not yet",
    is_destructive: true,
  )

  if is_agreed { owed.map(tier => tier.id) } else { none }
}
