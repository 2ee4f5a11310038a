// The leads that the author promises, and who she has promised them to.
import calls { Edit, Seen }
import time { Date }
import unicode
import server/backend { Now, Staff, Tx }
import ./date_limits { check_within_five_years }
import ./schedule { Lead, Plan, Tier, TierName }
import ./state { State }

pub data Terms { name: TierName, lead: Lead }
pub data ListedTier { key id: Text, terms: Terms }

// The part of a reader's support that a move rests on. It leaves out their reach, so that a release
// doesn't stop the move.
pub data Placement { reader_id: Text, tier_id: Text?, last_day: Date? }

// What the author saw when she chose to move a reader. A move up can't be taken back, so it's
// refused if their tier, their last day or any lead has changed since.
pub data MoveBasis { tiers: List<ListedTier>, reader: Placement }

// Where a tier has got to. Free readers have a rung too, with no `tier_id`.
pub data Rung { tier_id: Text?, name: Text, lead: Int, reach: Int }

fn Terms.new(tier: Tier) -> Terms { Terms { name: tier.name, lead: tier.lead } }

pub fn Placement.new(db: State, reader_id: Str, now: Moment) -> Placement {
  current = db.membership_at(reader_id, now)
  Placement { reader_id, tier_id: current.tier_id, last_day: current.last_day() }
}

fn listed(tier: Tier) -> ListedTier { ListedTier { id: tier.id, terms: Terms(tier) } }

pub fn listing(plan: Plan) -> List<ListedTier> { plan.tiers_by_lead().map(listed) }

export query list(_: Staff, db: State) -> List<ListedTier> { listing(db.schedule.plan) }

// Free readers come first, and then each tier, by its lead.
export query ladder(db: State, now: Now) -> List<Rung> by anyone { rungs(db, now) }

pub fn rungs(db: State, now: Moment) -> List<Rung> {
  plan = db.schedule.plan
  tier_ids: List<Text?> = [none] + plan.tiers_by_lead().map(tier => some(tier.id))
  tier_ids.map(tier_id => {
    lead = plan.lead_of(tier_id)
    Rung { tier_id, name: plan.name_of(tier_id), lead, reach: db.schedule.reach(lead, now) }
  })
}

export mutation add(_: Staff, edit db: State, edit tx: Tx, terms: Terms) {
  var plan = copy db.schedule.plan
  plan.tiers.push(checked_tier(plan, tx.new_id(), terms))
  db.reschedule(plan, tx.now)
}

export mutation update(
  _: Staff,
  edit db: State,
  edit tx: Tx,
  id: Text,
  change: Edit<Terms>,
) -> Terms {
  var plan = copy db.schedule.plan
  at = position(plan, id)
  terms = change.over(Terms(plan.tiers[at]))
  plan.tiers[at] = checked_tier(plan, id, terms)
  db.reschedule(plan, tx.now)
  terms
}

export mutation remove(_: Staff, edit db: State, edit tx: Tx, seen: Seen<ListedTier>) {
  var plan = copy db.schedule.plan
  tier = plan.tiers.remove(position(plan, seen.value.id))
  seen.check_unchanged(listed(tier))
  db.reschedule(plan, tx.now)
}

// A `tier_id` of none makes them a free reader. With no `last_day`, their support doesn't end.
export mutation move_reader(
  _: Staff,
  edit db: State,
  edit tx: Tx,
  seen: Seen<MoveBasis>,
  tier_id: Text?,
  last_day: Date? = none,
) {
  (plan, reader_id) = (db.schedule.plan, seen.value.reader.reader_id)
  if not db.names.has(reader_id) { fail calls.not_found("That reader is no longer here.") }
  check_choice(plan, tier_id, last_day, tx.now)
  seen.check_unchanged(MoveBasis { tiers: listing(plan), reader: Placement(db, reader_id, tx.now) })
  db.move_readers([reader_id], tier_id, last_day, tx.now)
}

// Refuses a tier or a last day that no reader can be given.
pub fn check_choice(plan: Plan, tier_id: Text?, last_day: Date?, now: Moment) {
  if tier_id is some(id) { _ = position(plan, id) }
  day = last_day else return
  if tier_id is none {
    fail calls.invalid("A free reader has no last day.", field: "last_day")
  }

  check_within_five_years(day, plan.calendar.date_at(now), "last_day")
}

fn position(plan: Plan, id: Str) -> Int {
  plan.tiers.find_where(tier => tier.id == id)
    else fail calls.invalid("That tier has been removed.")
}

fn checked_tier(plan: Plan, id: Str, terms: Terms) -> Tier {
  name = unicode.name_key(terms.name)
  is_taken = plan.tiers.any(other => other.id != id and unicode.name_key(other.name) == name)
  if is_taken or name == unicode.name_key(schedule.free_name) {
    fail calls.invalid("There's already a tier with that name.", field: "name")
  }

  Tier { id, name: terms.name, lead: terms.lead }
}
