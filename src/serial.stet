// The one way to change the schedule, and the questions about it that the rules ask.
part of state

// How many chapters someone may have read. They're the first ones, and can't be moved or withdrawn.
pub fn State.chapters_out(self, now: Moment) -> Size {
  @schedule.reach(@schedule.plan.top_lead(), now)
}

// Saves a new plan, and works out every date that's still to come.
pub fn State.reschedule(edit self, plan: Plan, now: Moment) {
  if not @keeps_chapters_out(plan, now) {
    fail calls.invalid("Readers already have that chapter, so it has to stay where it is.")
  }

  @schedule = @schedule.revised(plan, now) catch shortfall {
    fail calls.invalid(explain(shortfall, plan))
  }
}

fn State.keeps_chapters_out(self, plan: Plan, now: Moment) -> Bool {
  (out, old_ids, new_ids) = (@chapters_out(now), @schedule.plan.chapter_ids, plan.chapter_ids)
  out <= new_ids.size and new_ids[..out] == old_ids[..out]
}

fn explain(shortfall: Shortfall, plan: Plan) -> Text {
  if plan.is_finished or plan.tiers.is_empty() {
    return "The first release needs a chapter, and the queue would be empty."
  }

  top = plan.tiers.max_by(tier => tier.lead) else never
  lead = top.lead.with_noun("chapter", "chapters")
  "That would break your promise to {top.name}. Staying {lead} ahead takes {shortfall.needed} "
    + "finished chapters, and you'd have {plan.chapter_ids.size}."
}
