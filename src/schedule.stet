// Who has which chapters, and when.
//
// All the tiers move in step. After the nth release, free readers have n chapters, and a tier whose
// lead is 3 has n + 3. So a lead is counted in whole chapters, and no break or change of rhythm can
// wear it down. Everything is read from the list of releases and the clock, so nothing has to run
// when a release is due, or when someone's support ends.
import time { Date }
import ./calendar { Calendar, Release, is_in_order, lists_agree, only_one_is_next }

pub type TierName = Text
  where not it.is_blank() and it.char_count() <= 40, "Enter a name of up to 40 characters."

pub type Lead = Int where 1 <= it <= 999, "Enter a whole number of chapters, from 1 to 999."

// Free readers aren't in a tier, and their lead is 0.
pub data Tier { key id: Text, name: TierName, lead: Lead }

pub const free_name = "Free"

// What the author decides.
pub data Plan {
  chapter_ids: List<Text> = [],  // the finished chapters in reading order, whether out or queued
  tiers: List<Tier> = [],
  calendar: Calendar = Calendar {},
  is_finished: Bool = false,  // whether the last of those chapters ends the book
}

// A plan, with the releases that have happened and all those that its chapters are enough for.
pub data Schedule { plan: Plan = Plan {}, releases: List<Release> = [] }

// A reader's tier, and how many chapters they had when their lead last changed. Those stay theirs.
// One that was saved may have ended since, so `Schedule.membership_at` says what it is now.
pub data Membership {
  tier_id: Text? = none,
  kept: Size = 0,
  ends: LastDay? = none,  // With none, their support goes on.
  lapse: Lapse? = none,   // This stays until they're moved again.
}

// The moment is worked out when she sets the day, so that a new time zone doesn't move it.
pub data LastDay { day: Date, last_moment: Moment }

// Support that has ended. It has the tier's name, since the tier itself may be removed.
pub data Lapse { tier_name: Text, last_day: Date }

// Why a plan was refused: it takes this many finished chapters to keep every lead.
pub data Shortfall { needed: Int }

pub fn Plan.top_lead(self) -> Size {
  claim every tier in @tiers { tier.lead <= result }
  claim if @tiers.is_empty() {
    result == 0
  } else {
    any tier in @tiers { tier.lead == result }
  }

  @tiers.max_by(tier => tier.lead)?.lead else 0
}

// How many of the last chapters free readers can't be given yet.
pub fn Plan.held_back(self) -> Size {
  if @is_finished { 0 } else { @top_lead() }
}

pub fn Plan.tier(self, id: Text?) -> Tier? { @tiers.first_where(tier => tier.id == id) }

pub fn Plan.name_of(self, tier_id: Text?) -> Text { @tier(tier_id)?.name else free_name }

pub fn Plan.lead_of(self, tier_id: Text?) -> Size {
  claim if every tier in @tiers { tier.id != tier_id } {
    result == 0
  } else {
    any tier in @tiers { tier.id == tier_id and tier.lead == result }
  }

  @tier(tier_id)?.lead else 0
}

pub fn Plan.tiers_by_lead(self) -> List<Tier> { @tiers.sorted_by(tier => tier.lead) }

pub fn Membership.lasts_until(self, moment: Moment) -> Bool {
  @ends is not some(end) or moment <= end.last_moment
}

// Whether it's still to come or has passed.
pub fn Membership.last_day(self) -> Date? {
  if @ends is some(end) { end.day } else { @lapse?.last_day }
}

pub spec fn Membership.is_in(self, tier_id: Text?, last_day: Date?) -> Bool {
  @tier_id == tier_id and @ends?.day == last_day and @lapse is none
}

// ## Reading a schedule

// How many releases have happened.
pub fn Schedule.released(self, now: Moment) -> Size {
  claim result <= @releases.size
  claim every i in 0..result { @releases[i].at <= now }
  claim result == @releases.size or @releases[result].at > now

  @releases.find_where(release => release.at > now) else @releases.size
}

pub fn Schedule.latest_release(self, now: Moment) -> Release? { @releases[..@released(now)].last() }

pub fn Schedule.has_release_on(self, day: Date) -> Bool { @releases.any(it => it.day == day) }

// Whether this date, or a later one, has had its release. A new time or zone doesn't undo that.
pub fn Schedule.has_released_by(self, day: Date, now: Moment) -> Bool {
  @latest_release(now) is some(release) and release.day >= day
}

// Whether it's still early enough for a release on this day.
pub fn Schedule.is_to_come(self, day: Date, now: Moment) -> Bool {
  @plan.calendar.time_on(day) is some(at) and at > now and not @has_released_by(day, now)
}

// Returns the number of the last chapter that's open to a tier with this lead. It has all the
// earlier ones too, and 0 means that it has none.
pub fn Schedule.reach(self, lead: Size, now: Moment) -> Size {
  released = @released(now)
  if released == 0 { 0 } else { min(released + lead, @plan.chapter_ids.size) }
}

// The same for one reader, who may have kept more than their tier has now.
pub fn Schedule.reach_of(self, membership: Membership, now: Moment) -> Size {
  current = @membership_at(membership, now)
  max(current.kept, @reach(@plan.lead_of(current.tier_id), now))
}

// Once their last day is over, they're a free reader who keeps what they had at its end.
pub fn Schedule.membership_at(self, membership: Membership, now: Moment) -> Membership {
  end = membership.ends else return membership
  if now <= end.last_moment { return membership }
  Membership {
    kept: max(membership.kept, @reach(@plan.lead_of(membership.tier_id), end.last_moment)),
    lapse: Lapse { tier_name: @plan.name_of(membership.tier_id), last_day: end.day },
  }
}

// Returns the release that opens a chapter to a tier with this lead, or none if it has no date yet.
pub fn Schedule.release_of(self, number: Int, lead: Size) -> Release? {
  if number < 1 or number > @plan.chapter_ids.size { return none }
  @releases.get(max(0, number - lead - 1))
}

// The same for one reader. If their support ends before their tier's, it's that of free readers.
pub fn Schedule.release_for(self, membership: Membership, number: Int) -> Release? {
  release = try @release_of(number, @plan.lead_of(membership.tier_id))
  if membership.lasts_until(release.at) { release } else { @release_of(number, 0) }
}

// The last chapter that has a date, or is out, for a tier with this lead.
pub fn Schedule.last_dated(self, lead: Size) -> Size {
  if @releases.is_empty() { 0 } else { min(@releases.size + lead, @plan.chapter_ids.size) }
}

// The tiers whose lead has reached this chapter, even if it hasn't been written, lowest first.
pub fn Schedule.tiers_owed(self, number: Int, now: Moment) -> List<Tier> {
  released = @released(now)
  @plan.tiers_by_lead().filter(tier => released > 0 and released + tier.lead >= number)
}

// When the queue runs dry: the first release still to come that there's no chapter for.
pub fn Schedule.first_missed_release(self, now: Moment) -> Release? {
  claim (result is none) == (@plan.is_finished or @plan.calendar.starts_on is none)
  claim if result is some(missed) { @plan.calendar.is_next(now, @releases.last(), missed) }

  if @plan.is_finished or @plan.calendar.starts_on is none { return none }
  @plan.calendar.releases_after(now, @releases.last(), 1).first()
}

// How many more chapters a finished book needs before it can be reopened.
pub fn Schedule.chapters_to_reopen(self, now: Moment) -> Int {
  if @plan.calendar.starts_on is none { return 0 }
  max(0, max(@released(now), 1) + @plan.top_lead() - @plan.chapter_ids.size)
}

// Whether there are enough chapters for every tier to stay ahead, up to the last release.
pub fn Schedule.keeps_leads(self) -> Bool {
  spare = @plan.chapter_ids.size - @releases.size
  spare >= 0
    and (@plan.is_finished or @releases.is_empty() or @plan.tiers.all(tier => tier.lead <= spare))
}

// Whether every release that the chapters are enough for has a date, once there's a day to start.
// One more would then leave free readers or some tier without a chapter.
pub fn Schedule.dates_all_it_can(self) -> Bool {
  if @plan.calendar.starts_on is none { return true }
  spare = @plan.chapter_ids.size - @releases.size
  not @releases.is_empty()
    and (spare <= 0 or (not @plan.is_finished and @plan.tiers.any(tier => tier.lead >= spare)))
}

// The rhythm may have been another when the earlier releases went out, so this leaves those out.
pub fn Schedule.keeps_rhythm(self, now: Moment) -> Bool {
  @plan.calendar.is_rhythm_of(@releases[@released(now)..])
}

// These two are about every release, whether it has happened or is still to come.
pub fn Schedule.keeps_breaks(self) -> Bool {
  @plan.calendar.breaks.all(
    pause => @releases.all(it => it.day < pause.first or pause.last < it.day)
  )
}

pub fn Schedule.waits_for_start(self) -> Bool {
  @releases.all(release => @plan.calendar.starts_on is some(start) and start <= release.day)
}

// What's true of every schedule that the server saves.
pub spec fn Schedule.is_sound(self) -> Bool {
  is_in_order(@releases)
    and @keeps_leads()
    and @dates_all_it_can()
    and @keeps_breaks()
    and @waits_for_start()
}

// Whether a new calendar leaves the releases that have happened after its start and out of its
// breaks.
pub spec fn Schedule.past_fits(self, calendar: Calendar, now: Moment) -> Bool {
  every release in @releases[..@released(now)] {
    calendar.starts_on is some(start)
      and start <= release.day
      and every pause in calendar.breaks { release.day < pause.first or pause.last < release.day }
  }
}

// Whether the releases still to come are on the calendar's very next release days, at its time.
pub spec fn Schedule.follows_calendar(self, now: Moment) -> Bool {
  past = @released(now)
  @plan.calendar.lists_in_turn(now, @releases[..past].last(), @releases[past..])
}

// Whether the next release comes no later than any day that an earlier schedule had promised, and
// that's still a release day.
pub spec fn Schedule.keeps_days_of(self, earlier: Schedule, now: Moment) -> Bool {
  next = @releases.get(@released(now)) else return true
  every promised in earlier.releases[earlier.released(now)..] {
    if @plan.calendar.allows(promised.day) { next.day <= promised.day }
  }
}

// ## Changing it

// Returns the schedule for a new plan, or fails if some tier wouldn't have its lead.
pub fn Schedule.revised(self, plan: Plan, now: Moment) -> Schedule fails Shortfall {
  spec past = @released(now)
  spec is_under_way = past > 0 or plan.calendar.starts_on is not none
  spec next = max(past, 1)
  spec chapters = plan.chapter_ids.size

  // A plan is refused only if it has too few chapters.
  claim fails
    == (is_under_way
      and (chapters < next
        or (not plan.is_finished and any tier in plan.tiers { chapters < next + tier.lead })))
  claim if succeeds { identical(result.plan, plan) and result.keeps_leads() }
  claim if succeeds {
    result.released(now) == past and result.releases[..past] == @releases[..past]
  }

  claim if succeeds and is_in_order(@releases) { is_in_order(result.releases) }
  claim if succeeds {
    every release in result.releases[past..] {
      every pause in plan.calendar.breaks { release.day < pause.first or release.day > pause.last }
    }
  }

  claim if succeeds {
    result.dates_all_it_can() and result.follows_calendar(now) and result.keeps_rhythm(now)
  }

  claim if succeeds and is_in_order(@releases) and @past_fits(plan.calendar, now) {
    result.is_sound()
  }

  var releases = @releases[..@released(now)].list()
  has_start = plan.calendar.starts_on is not none
  held_back = plan.held_back()
  needed = max(releases.size, 1) + held_back
  if (has_start or not releases.is_empty()) and plan.chapter_ids.size < needed {
    fail Shortfall { needed }
  }

  if has_start {
    count = plan.chapter_ids.size - held_back - releases.size
    releases += plan.calendar.releases_after(now, releases.last(), count)
  }

  Schedule { plan, releases }
}

// A day that has a release to come, and would lose it only because its new time has already passed.
pub fn Schedule.day_skipped_by(self, revised: Schedule, now: Moment) -> Date? {
  claim (result is none) == revised.keeps_days_of(self, now)

  next = try revised.releases.get(revised.released(now))
  coming = @releases[@released(now)..]
  coming.first_where(it => it.day < next.day and revised.plan.calendar.is_release_day(it.day))?.day
}

// Lowering or removing a tier is a move down for everyone in it, so they keep what they have.
// Someone whose support has ended leaves their tier here, so that the new plan can't reach them.
pub fn Schedule.carry_over(self, membership: Membership, plan: Plan, now: Moment) -> Membership {
  claim result.lasts_until(now)
  claim result.kept == @reach_of(membership, now)
    or (result == @membership_at(membership, now)
      and plan.lead_of(result.tier_id) >= @plan.lead_of(result.tier_id))

  current = @membership_at(membership, now)
  if plan.lead_of(current.tier_id) >= @plan.lead_of(current.tier_id) { return current }
  kept = @reach_of(membership, now)
  if plan.tier(current.tier_id) is none {
    Membership { kept }
  } else {
    Membership { ..current, kept }
  }
}

// What a membership becomes when she puts its reader in a tier. A last day that she leaves as it is
// still ends in the zone that it was set in.
pub fn Schedule.moved(
  self,
  membership: Membership,
  tier_id: Text?,
  last_day: Date?,
  now: Moment,
) -> Membership {
  var ends = @membership_at(membership, now).ends
  if ends?.day != last_day {
    ends = last_day.map(day => LastDay { day, last_moment: @plan.calendar.last_moment_of(day) })
  }

  Membership { tier_id, kept: @reach_of(membership, now), ends }
}

// ## What readers can rely on
// The server saves only sound schedules, which meet what these require.

// From the first release on, a tier is exactly its lead ahead of free readers. The one exception is
// a tier that already has the whole of a finished book.
pub proof fn tiers_stay_ahead(schedule: Schedule, tier: Tier, now: Moment) {
  require schedule.keeps_leads() and schedule.plan.tiers.has(tier)

  spec (free, theirs) = (schedule.reach(0, now), schedule.reach(tier.lead, now))
  claim theirs <= free + tier.lead
  claim free == 0
    or theirs == free + tier.lead
    or (schedule.plan.is_finished and theirs == schedule.plan.chapter_ids.size)
}

pub proof fn time_takes_nothing_away(schedule: Schedule, lead: Size, now: Moment, later: Moment) {
  claim if now <= later { schedule.reach(lead, now) <= schedule.reach(lead, later) }
}

// Nor does the end of someone's support.
pub proof fn nobody_loses_by_waiting(
  schedule: Schedule,
  membership: Membership,
  now: Moment,
  later: Moment,
) {
  claim if now <= later {
    schedule.reach_of(membership, now) <= schedule.reach_of(membership, later)
  }
}

// After its last moment, all that they get is what free readers do.
pub proof fn ended_support_opens_nothing(
  schedule: Schedule,
  membership: Membership,
  later: Moment,
) {
  claim if membership.ends is some(end) and later > end.last_moment {
    schedule.reach_of(membership, later)
      == max(schedule.reach_of(membership, end.last_moment), schedule.reach(0, later))
  }
}

// A chapter opens at the very time that's given for it, and one with no date stays shut.
pub proof fn chapters_open_on_time(schedule: Schedule, number: Int, lead: Size, now: Moment) {
  require is_in_order(schedule.releases)
  claim (1 <= number <= schedule.reach(lead, now))
    == (schedule.release_of(number, lead) is some(release) and release.at <= now)
}

// The first release gives a tier its lead too, and each other just its next chapter, if there is
// one.
pub proof fn chapters_come_one_by_one(schedule: Schedule, lead: Size, index: Size) {
  require is_in_order(schedule.releases) and index < schedule.releases.size

  claim schedule.reach(lead, schedule.releases[index].at)
    == min(index + 1 + lead, schedule.plan.chapter_ids.size)
}

// ## What the author can rely on

// The desk counts the releases that are left by subtracting those that have happened.
pub proof fn the_rest_are_to_come(schedule: Schedule, now: Moment) {
  spec (releases, past) = (schedule.releases, schedule.released(now))
  claim if is_in_order(releases) {
    releases.count(release => release.at > now) == releases.size - past
  }

  prove releases == releases[..past] + releases[past..]
  prove releases[..past].count(release => release.at > now) == 0
}

// The tiers that she's asked about are just those that get the chapter as soon as it's queued.
pub proof fn owed_tiers_get_the_next_chapter(
  schedule: Schedule,
  longer: Schedule,
  tier: Tier,
  now: Moment,
) {
  spec number = schedule.plan.chapter_ids.size + 1

  require longer.plan == Plan { ..schedule.plan, chapter_ids: longer.plan.chapter_ids }
  require longer.plan.chapter_ids.size == number and schedule.revised(longer.plan, now) == longer

  claim schedule.tiers_owed(number, now).has(tier)
    == (longer.plan.tiers.has(tier) and longer.reach(tier.lead, now) == number)
}

// Reopening the book is refused with fewer chapters than she's told it takes, and not with that
// many.
pub fn reopening_takes_what_she_is_told(
  schedule: Schedule,
  chapter_ids: List<Text>,
  now: Moment,
) -> ProofOnly<Bool> {
  claim result

  added = chapter_ids.size - schedule.plan.chapter_ids.size
  if added < 0 or not schedule.waits_for_start() { return proof_only(true) }
  var is_accepted = true
  _ = schedule.revised(Plan { ..schedule.plan, chapter_ids, is_finished: false }, now) catch _ {
    is_accepted = false
  }

  proof_only(is_accepted == (added >= schedule.chapters_to_reopen(now)))
}

// The queue isn't called dry too soon. By then, the tier that's furthest ahead has every chapter.
pub proof fn nothing_is_left_when_dry(schedule: Schedule, now: Moment, dry: Release) {
  require is_in_order(schedule.releases) and schedule.dates_all_it_can()
  require schedule.first_missed_release(now) == dry

  claim schedule.reach(schedule.plan.top_lead(), dry.at) == schedule.plan.chapter_ids.size
}

// Nor too late. If she queues one more chapter, it's dated for the very day that was dry, and no
// other release moves.
pub proof fn one_more_chapter_fills_the_dry_day(
  schedule: Schedule,
  longer: Schedule,
  now: Moment,
  dry: Release,
) {
  require schedule.follows_calendar(now) and schedule.keeps_leads() and schedule.dates_all_it_can()
  require schedule.first_missed_release(now) == dry
  require longer.plan == Plan { ..schedule.plan, chapter_ids: longer.plan.chapter_ids }
  require longer.plan.chapter_ids.size == schedule.plan.chapter_ids.size + 1
  require schedule.revised(longer.plan, now) == longer

  claim longer.releases == schedule.releases + [dry]

  spec (past, dated) = (schedule.released(now), schedule.releases.size)
  prove longer.releases.size == dated + 1
  prove longer.follows_calendar(now) and longer.released(now) == past
  lists_agree(
    schedule.plan.calendar,
    now,
    schedule.releases[..past].last(),
    schedule.releases[past..],
    longer.releases[past..],
    dated - past,
  )
  prove longer.releases[..dated] == schedule.releases
  prove schedule.plan.calendar.is_next(now, schedule.releases.last(), longer.releases[dated])
  only_one_is_next(
    schedule.plan.calendar,
    now,
    schedule.releases.last(),
    longer.releases[dated],
    dry,
  )
}
