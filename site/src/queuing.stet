// Asks the author before a chapter that she queues goes out at once. The screen may be out of date,
// so it's the server that says when to ask, by refusing the chapter.
import calls { CallError }
import locale
import widgets/dialog
import ../../share/queuing { needs_a_yes }
import ../../src/queue

// Returns the ids of the tiers that she agrees to, for another try, or none if she says no. Any
// other refusal is passed on.
pub fn ask_to_put_out(refusal: CallError) -> List<Text>? {
  if refusal.code != needs_a_yes { fail refusal }
  owed = await Server.queue.tiers_owed()
  if owed.is_empty() { return [] }  // Someone has just changed the tiers.

  is_agreed = await dialog.confirm(
    "Put this chapter out now?",
    detail: "{locale.list(owed.map(tier => tier.name))} readers would get it at once, and that can't be undone.",
    accept: "Yes, put it out",
    decline: "Not yet",
    is_destructive: true,
  )

  if is_agreed { owed.map(tier => tier.id) } else { none }
}
