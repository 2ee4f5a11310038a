// The only ways to change the schedule, or to move a reader between tiers.
part of state

// Anyone who has never been put in a tier is a free reader, and so is a visitor.
pub fn State.membership(self, reader_id: Str) -> Membership {
  @memberships.get(reader_id) else Membership {}
}

// The number of the last chapter that this reader may open.
pub fn State.reach_of(self, reader_id: Str, now: Moment) -> Size {
  @schedule.reach_of(@membership(reader_id), now)
}

// How many chapters someone may have read. They're the first ones, and can't be moved or withdrawn.
pub fn State.chapters_out(self, now: Moment) -> Size {
  most_kept = @memberships.all().values().max_by(membership => membership.kept)?.kept else 0
  max(most_kept, @schedule.reach(@schedule.plan.top_lead(), now))
}

pub fn State.move_reader(edit self, reader_id: Str, tier_id: Text?, now: Moment) {
  @memberships.put(reader_id, Membership { tier_id, kept: @reach_of(reader_id, now) })
}

pub fn State.forget_reader(edit self, reader_id: Str) {
  @names.remove(reader_id)
  @memberships.remove(reader_id)
}

// Saves a new plan, and works out every date that's still to come.
pub fn State.reschedule(edit self, plan: Plan, now: Moment) {
  if not @keeps_chapters_out(plan, now) {
    fail calls.invalid("Readers already have that chapter, so it has to stay where it is.")
  }

  revised = @schedule.revised(plan, now) catch shortfall {
    fail calls.invalid(explain(shortfall, plan))
  }

  // Lowering or removing a tier is a move down for everyone in it.
  for reader_id in @memberships.all().keys() {
    tier_id = @membership(reader_id).tier_id
    if plan.lead_of(tier_id) < @schedule.plan.lead_of(tier_id) {
      @move_reader(reader_id, plan.tier(tier_id)?.id, now)
    }
  }

  @schedule = revised
}

fn State.keeps_chapters_out(self, plan: Plan, now: Moment) -> Bool {
  (out, old_ids, new_ids) = (@chapters_out(now), @schedule.plan.chapter_ids, plan.chapter_ids)
  out <= new_ids.size and new_ids[..out] == old_ids[..out]
}

fn explain(shortfall: Shortfall, plan: Plan) -> Text {
  if plan.is_finished or plan.tiers.is_empty() {
    return "The first release needs a chapter, and the queue would be empty."
  }

  top = plan.tiers.max_by(tier => tier.lead) else never
  lead = top.lead.with_noun("chapter", "chapters")
  "That would break your promise to {top.name}. Staying {lead} ahead takes {shortfall.needed} "
    + "finished chapters, and you'd have {plan.chapter_ids.size}."
}
