// The only ways to change the schedule, or to move a reader between tiers.
part of state

// The one that's saved. Anyone who has never been put in a tier is a free reader.
pub fn State.membership(self, reader_id: Str) -> Membership {
  @memberships.get(reader_id) else Membership {}
}

// The same, allowing for a last day that has passed.
pub fn State.membership_at(self, reader_id: Str, now: Moment) -> Membership {
  @schedule.membership_at(@membership(reader_id), now)
}

// The number of the last chapter that this reader may open.
pub fn State.reach_of(self, reader_id: Str, now: Moment) -> Size {
  @schedule.reach_of(@membership(reader_id), now)
}

// How many chapters someone may have read. They're the first ones, and can't be moved or withdrawn.
pub fn State.chapters_out(self, now: Moment) -> Size {
  claim every id: Text { @reach_of(id, now) <= result }
  claim result == @schedule.reach(@schedule.plan.top_lead(), now)
    or any id: Text { @membership(id).kept == result }

  max(@most_kept(), @schedule.reach(@schedule.plan.top_lead(), now))
}

fn State.most_kept(self) -> Size {
  claim every id: Text {
    if @memberships.row(id) is some(theirs) { theirs.kept <= result }
  }

  claim result == 0 or any id: Text { @membership(id).kept == result }

  @memberships.all().values().max_by(membership => membership.kept)?.kept else 0
}

// A `tier_id` of none makes them free readers.
pub fn State.move_readers(
  edit self,
  reader_ids: [Text],
  tier_id: Text?,
  last_day: Date?,
  now: Moment,
) {
  claim every id in reader_ids { @reach_of(id, now) >= old @reach_of(id, now) }
  claim every id in reader_ids {
    @membership(id).is_in(tier_id, last_day) and @membership(id).kept == old @reach_of(id, now)
  }

  claim every id: Text {
    reader_ids.has(id) or @memberships.row(id) == old @memberships.row(id)
  }

  rows = reader_ids.map(id => @schedule.moved(@membership(id), tier_id, last_day, now))
  for i, id in reader_ids { @memberships.put(id, rows[i]) }
}

pub fn State.forget_reader(edit self, reader_id: Str) {
  @names.remove(reader_id)
  @invitations.remove(reader_id)
  @memberships.remove(reader_id)
}

// Saves a new plan, and works out every date that's still to come. `agreed` has the ids of the
// tiers that the author has said may have a new chapter at once.
pub fn State.reschedule(edit self, plan: Plan, now: Moment, agreed: [Text] = []) {
  claim if succeeds { identical(@schedule.plan, plan) }
  claim if succeeds {
    every id: Text { @reach_of(id, now) >= old @reach_of(id, now) }
  }

  // No other tier gets a new chapter at once, and nor do free readers.
  claim if succeeds {
    every tier in plan.tiers {
      agreed.has(tier.id) or @schedule.reach(tier.lead, now) <= old @schedule.plan.chapter_ids.size
    }
  }

  claim if succeeds and (old @schedule).keeps_leads() {
    @schedule.reach(0, now) <= old @schedule.plan.chapter_ids.size
  }

  // Everyone stays in their tier with the same last day, or is a free reader if it's gone.
  claim if succeeds {
    every id: Text {
      @membership(id) == Membership { ..old @membership_at(id, now), kept: @membership(id).kept }
        or (@membership(id) == Membership { kept: @membership(id).kept }
          and plan.tier(old @membership_at(id, now).tier_id) is none)
    }
  }

  // Someone whose support has ended is out of their tier, with what they had at the end.
  claim if succeeds {
    every id: Text {
      old @membership(id).lasts_until(now) or @membership(id) == old @membership_at(id, now)
    }
  }

  claim if succeeds {
    @schedule.follows_calendar(now) and @schedule.keeps_rhythm(now)
  }

  claim if succeeds { @schedule.keeps_days_of(old @schedule, now) }
  claim if succeeds {
    every id: Text { @membership(id).kept <= plan.chapter_ids.size }
  }

  claim if succeeds
      and (old @schedule).is_sound()
      and (old @schedule).past_fits(plan.calendar, now) {
    @schedule.is_sound()
  }

  if not @keeps_chapters_out(plan, now) {
    fail calls.invalid("Readers already have that chapter, so it has to stay where it is.")
  }

  revised = @schedule.revised(plan, now) catch shortfall {
    fail calls.invalid(explain(shortfall, plan))
  }

  if @schedule.day_skipped_by(revised, now) is some(day) {
    fail calls.invalid(
      "That would skip the release on {day}, since its new time has already passed. Wait until "
        + "it's out, or plan a break for that day."
    )
  }

  first_new = @schedule.plan.chapter_ids.size + 1
  if plan.chapter_ids.size >= first_new
      and revised.tiers_owed(first_new, now).any(tier => not agreed.has(tier.id)) {
    fail calls.invalid("That chapter would go out at once, so it wasn't queued without your yes.")
      .with_code(queuing.needs_a_yes)
  }

  @carry_readers_over(plan, now)
  @schedule = revised
}

fn State.carry_readers_over(edit self, plan: Plan, now: Moment) {
  claim every id: Text {
    @membership(id) == @schedule.carry_over(old @membership(id), plan, now)
  }

  rows = @memberships.all().to_list()
  for done, (reader_id, membership) in rows {
    invariant every i in done..rows.size { @memberships.row(rows[i].0) == rows[i].1 }
    invariant every i in 0..done {
      @memberships.row(rows[i].0) == @schedule.carry_over(rows[i].1, plan, now)
    }

    carried = @schedule.carry_over(membership, plan, now)
    if carried != membership { @memberships.put(reader_id, carried) }
  }
}

fn State.keeps_chapters_out(self, plan: Plan, now: Moment) -> Bool {
  (out, old_ids, new_ids) = (@chapters_out(now), @schedule.plan.chapter_ids, plan.chapter_ids)
  out <= new_ids.size and new_ids[..out] == old_ids[..out]
}

fn explain(shortfall: Shortfall, plan: Plan) -> Text {
  if plan.is_finished or plan.tiers.is_empty() {
    return "The first release needs a chapter, and the queue would be empty."
  }

  top = plan.tiers.max_by(tier => tier.lead) else never
  lead = top.lead.with_noun("chapter", "chapters")
  "That would break your promise to {top.name}. Staying {lead} ahead takes {shortfall.needed} "
    + "finished chapters, and you'd have {plan.chapter_ids.size}."
}
