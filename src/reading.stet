// The book as one reader sees it, at this moment. A visitor sees what a free reader does.
import calls
import server/backend { Now, Tx, User }
import ./access { is_saved_as, may_read }
import ./calendar { Break }
import ./state { Body, Heading, State }
import ./support { Support }

// When a reader gets a chapter that they don't have. It's `no_date` while the queue is dry.
pub type Wait = until(Moment) | no_start | no_date | book_ended

// Wherever there's a wait, `on_renewal` is when that chapter would open if their support didn't
// end. It's none unless that's sooner, or is its only date.
pub data Standing {
  support: Support,
  bookmark: Int?,
  next: Wait,
  on_renewal: Moment?,
  breaks: List<Break>,
}

pub data Listed { key number: Int, title: Text, words: Int }

// `next` is none if the following chapter is open too.
pub data Chapter {
  title: Text,
  words: Int,
  text: Text,
  note: Text,
  next: Wait?,
  on_renewal: Moment?,
}

pub type Opening = open(Chapter) | shut(wait: Wait, on_renewal: Moment?)

export query standing(user: User?, db: State, now: Now) -> Standing by anyone {
  claim succeeds
    and may_read(db, user, result.support.reach, now)
    and not may_read(db, user, result.support.reach + 1, now)
  claim if db.is_valid() {
    succeeds
      and is_true_wait(db, user, result.support.reach + 1, result.next)
      and is_true_renewal(db, user, result.support.reach + 1, now, result.on_renewal)
  }

  support = Support(db.schedule, access.membership(db, user), now)
  next_number = support.reach + 1
  Standing {
    support,
    bookmark: access.bookmark(db, user),
    next: wait_for(db, user, next_number),
    on_renewal: date_on_renewal(db, user, next_number, now),
    breaks: db.schedule.plan.calendar.coming_breaks(now),
  }
}

export query contents(user: User?, db: State, now: Now) -> List<Listed> by anyone {
  claim succeeds and may_read(db, user, result.size, now)
  claim if db.is_valid() { succeeds and not may_read(db, user, result.size + 1, now) }
  claim succeeds and every i, listed in result {
    listed.number == i + 1 and has_heading(db, i + 1, listed.title, listed.words)
  }

  headings = access.open_headings(db, user, now)
  List.filled_by(headings.size, i => Listed {
    number: i + 1,
    title: headings[i].title,
    words: headings[i].words,
  })
}

export query chapter(user: User?, db: State, now: Now, number: Int) -> Opening by anyone {
  claim fails == (number < 1)
  claim if succeeds and db.is_valid() { (result is :open(_)) == may_read(db, user, number, now) }
  claim if succeeds and result is :open(sent) {
    has_heading(db, number, sent.title, sent.words) and any body: Body {
      is_saved_as(db, db.bodies, number, body) and body.text == sent.text and body.note == sent.note
    }
  }

  claim if succeeds and db.is_valid() {
    match result {
      :shut(wait, on_renewal) =>
        is_true_wait(db, user, number, wait) and is_true_renewal(db, user, number, now, on_renewal)
      :open(sent) => if sent.next is some(wait) {
        is_true_wait(db, user, number + 1, wait)
          and is_true_renewal(db, user, number + 1, now, sent.on_renewal)
      } else {
        may_read(db, user, number + 1, now)
      }
    }
  }

  if number < 1 { fail calls.not_found("There's no such chapter.") }
  (heading, body) = access.open_chapter(db, user, number, now)
    else return :shut(wait_for(db, user, number), date_on_renewal(db, user, number, now))

  is_latest = number == access.reach(db, user, now)
  :open(Chapter {
    title: heading.title,
    words: heading.words,
    text: body.text,
    note: body.note,
    next: if is_latest { wait_for(db, user, number + 1) } else { none },
    on_renewal: if is_latest { date_on_renewal(db, user, number + 1, now) } else { none },
  })
}

export mutation set_bookmark(user: User, edit db: State, edit tx: Tx, number: Int) {
  if not (1 <= number <= access.reach(db, user, tx.now)) {
    fail calls.invalid("That chapter isn't open to you yet.")
  }

  db.bookmarks.put(tx.user_id, number)
}

fn wait_for(db: State, user: User?, number: Int) -> Wait {
  claim if db.is_valid() and number > access.membership(db, user).kept {
    is_true_wait(db, user, number, result)
  }

  (plan, membership) = (db.schedule.plan, access.membership(db, user))
  if plan.calendar.starts_on is none { return :no_start }
  if db.schedule.release_for(membership, number) is some(release) { return :until(release.at) }
  if plan.is_finished and number > plan.chapter_ids.size { :book_ended } else { :no_date }
}

fn date_on_renewal(db: State, user: User?, number: Int, now: Moment) -> Moment? {
  claim if db.is_valid() and number > access.membership(db, user).kept {
    is_true_renewal(db, user, number, now, result)
  }

  membership = access.membership(db, user)
  if not membership.lasts_until(now) { return none }
  renewed = try db.schedule.release_of(number, db.schedule.plan.lead_of(membership.tier_id))
  if db.schedule.release_for(membership, number) == renewed { none } else { renewed.at }
}

// Unless the author changes something, the chapter opens to this person at the very time that they
// were told. If they were told of none it stays shut, for the reason that they were given.
spec fn is_true_wait(db: State, user: User?, number: Int, wait: Wait) -> Bool {
  (every moment: Moment {
    may_read(db, user, number, moment) == (wait is :until(at) and at <= moment)
  }) and is_true_reason(db, user, number, wait)
}

// While their support lasts, they're given the very time that their tier gets the chapter, unless
// they'd have it by then anyway.
spec fn is_true_renewal(db: State, user: User?, number: Int, now: Moment, given: Moment?) -> Bool {
  membership = access.membership(db, user)
  if membership.ends is some(end) and end.last_moment < now { return given is none }
  lead = db.schedule.plan.lead_of(membership.tier_id)
  at = given else return every moment: Moment {
    if number <= db.schedule.reach(lead, moment) { may_read(db, user, number, moment) }
  }

  not may_read(db, user, number, at) and every moment: Moment {
    (number <= db.schedule.reach(lead, moment)) == (at <= moment)
  }
}

spec fn is_true_reason(db: State, user: User?, number: Int, wait: Wait) -> Bool {
  plan = db.schedule.plan
  (has_start, written) = (plan.calendar.starts_on is not none, plan.chapter_ids.size)
  membership = access.membership(db, user)
  tier_lead = plan.lead_of(membership.tier_id)

  // If their tier only gets it once their support has ended, they wait as free readers do.
  is_too_late = membership.ends is some(end)
    and db.schedule.release_of(number, tier_lead) is some(release)
    and release.at > end.last_moment
  lead = if is_too_late { 0 } else { tier_lead }
  match wait {
    :until(_) => has_start
    :no_start => not has_start

    // All that's missing is the chapters that the top tier would have to have by then.
    :no_date => has_start and not plan.is_finished and written < number - lead + plan.top_lead()
    :book_ended => has_start and plan.is_finished and number > written
  }
}

spec fn has_heading(db: State, number: Int, title: Str, words: Int) -> Bool {
  any heading: Heading {
    is_saved_as(db, db.headings, number, heading)
      and heading.title == title
      and heading.words == words
  }
}
