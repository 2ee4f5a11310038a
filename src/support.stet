// A reader's support at one moment, as the screens show it.
import time { Date }
import ./schedule { Membership, Schedule }

// Each reader is sent their own, so this has nothing that's only for an author.
pub data Support {
  tier_id: Text?,
  tier_name: Text,
  last_day: Date?,  // It has passed if they have no tier.
  reach: Int,
  has_kept: Bool,  // whether they have more than their tier does, from a higher one
}

pub fn Support.new(schedule: Schedule, membership: Membership, now: Moment) -> Support {
  (plan, current) = (schedule.plan, schedule.membership_at(membership, now))
  reach = schedule.reach_of(current, now)
  Support {
    tier_id: current.tier_id,
    tier_name: plan.name_of(current.tier_id),
    last_day: current.last_day(),
    reach,
    has_kept: reach > schedule.reach(plan.lead_of(current.tier_id), now),
  }
}
