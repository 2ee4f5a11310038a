// The rules that every change has to pass, whichever mutation or sign-up made it. If one is broken,
// nothing is saved. Those with a `proved require` are also proved never to be broken, and so are
// the invariants that make up `is_valid`.
part of state

pub State is saved_state.Stored {
  keeps_members = true
  keeps_jobs = true
  staff_role = Role.author.rank()

  fn rules(before: State, after: State, edit tx: saved_state.Tx) {
    State { names, bookmarks, invitations, book, headings, bodies, schedule, memberships } = after
    is_author = tx.role >= Role.author.rank()

    only_own_name = names.all_changes(before.names, (member_id, _, _) => member_id == tx.user_id)
    tx.guard_rule("only an author can set someone else's name", is_author or only_own_name)

    only_own_bookmark = bookmarks.all_changes(before.bookmarks, (id, _, _) => id == tx.user_id)
    kept_bookmarks = tx.keeps_rule("only its reader can move a bookmark", only_own_bookmark)
    proved require kept_bookmarks

    is_same_week = invitations.all_changes(
      before.invitations,
      (_, was, row) => row is none or row?.at == was?.at,
    )
    kept_week =
      tx.keeps_rule("only an author can begin an invitation's week", is_author or is_same_week)
    proved require kept_week

    is_same_serial = book == before.book
      and schedule == before.schedule
      and memberships.all_changes(before.memberships, (_, _, _) => false)
      and headings.all_changes(before.headings, (_, _, _) => false)
      and bodies.all_changes(before.bodies, (_, _, _) => false)
    kept_serial = tx.keeps_rule("only an author can change the serial", is_author or is_same_serial)
    proved require kept_serial

    is_same_past = has_same_past(before.schedule, schedule, tx.now)
    kept_past = tx.keeps_rule("the past is never rescheduled", is_same_past)
    proved require kept_past

    is_on_time = schedule == before.schedule or schedule.keeps_rhythm(tx.now)
    kept_rhythm = tx.keeps_rule("a release is on a chosen day, at the chosen time", is_on_time)
    proved require kept_rhythm

    // No release day is passed over, even if its time moves into the past. This is only proved.
    if not tx.skips_proof {
      proved require schedule == before.schedule or schedule.follows_calendar(tx.now)
      proved require schedule == before.schedule or schedule.keeps_days_of(before.schedule, tx.now)
    }

    // The leads may run out in a finished book, so it has to be the whole book that she finished.
    if not tx.skips_proof {
      proved require if before.schedule.plan.is_finished and schedule.plan.is_finished {
        every id in before.schedule.plan.chapter_ids { schedule.plan.chapter_ids.has(id) }
      }
    }

    stay_in_place = schedule == before.schedule or before.keeps_chapters_out(schedule.plan, tx.now)
    kept_numbers = tx.keeps_rule("a chapter that's out keeps its number", stay_in_place)
    proved require kept_numbers

    kept_chapters =
      tx.keeps_rule("nobody loses a chapter that they had", nobody_loses(before, after, tx.now))
    proved require kept_chapters

    // The rule above lets off someone who's forgotten. The prover can't see into the accounts, so
    // this checks that they have none left, and main.stet claims that they were only invited.
    only_with_account = names.all_changes(
      before.names,
      (id, _, row) => row is not none or tx.members.get(id) is none,
    )
      and memberships.all_changes(
        before.memberships,
        (id, _, row) => row is not none or tx.members.get(id) is none,
      )
    tx.guard_rule("a reader is only forgotten with their account", only_with_account)

    had_them = memberships.all_changes(before.memberships, (id, _, membership) => {
      (membership?.kept else 0) <= before.reach_of(id, tx.now)
    })

    kept_only_theirs = tx.keeps_rule("nobody keeps a chapter that they never had", had_them)
    proved require kept_only_theirs

    is_out_of_reach = schedule == before.schedule or leaves_lapsed_alone(before, after, tx.now)
    kept_ends =
      tx.keeps_rule("a tier gives nothing to someone whose support has ended", is_out_of_reach)
    proved require kept_ends

    // No mutation tests this one, so it has a message for the author.
    tx.guard_rule(
      "a release that's about to happen isn't undone",
      spares_due_release(before, after, tx.now),
      message: "A chapter is just going out. Try that again in a few seconds.",
    )

    // Every change keeps the data valid, so the invariants that check this never turn one down.
    if not tx.skips_proof {
      proved require if before.is_valid() { after.is_valid() }
    }
  }

  // A release also tests these on the data that it starts with.
  fn invariants(before: State, after: State, edit checks: saved_state.Checks) {
    State { headings, schedule, .. } = after
    is_unchanged = schedule == before.schedule
    kept_leads =
      checks.keeps_rule("every tier keeps its lead", is_unchanged or schedule.keeps_leads())
    proved require kept_leads

    checks.guard_rule("releases are in order", is_unchanged or are_in_order(schedule.releases))
    checks.guard_rule("nothing is released in a break", is_unchanged or schedule.keeps_breaks())
    is_after_start = is_unchanged or schedule.waits_for_start()
    checks.guard_rule("nothing is released before the start", is_after_start)

    ids = schedule.plan.chapter_ids
    is_each_once = is_unchanged or Set.of(ids).size == ids.size
    checks.guard_rule("no chapter is in the book twice", is_each_once)
    are_all_written = ids.all(id => headings.has(id)) and rows_stay_paired(before, after)
    checks.guard_rule("every chapter has its text", are_all_written)
    checks.guard_rule("no chapter waits without need", is_unchanged or schedule.dates_all_it_can())

    checks.guard_rule("every chapter belongs to the book", rows_stay_the_books(before, after))

    // A start begins from no rows, and then this reads them all.
    checks.guard_rule("the data is valid", before.headings.size() > 0 or after.is_found_valid())
    proved require if before.is_valid() and checks.have_passed() { after.is_valid() }
  }
}

// What the invariants make sure of, so that the claims about a query may take it for granted.
pub spec fn State.is_valid(self) -> Bool { @schedule.is_sound() and @are_rows_valid() }

spec fn State.are_rows_valid(self) -> Bool {
  ids = @schedule.plan.chapter_ids
  (every id in ids { @headings.row(id) is not none })
    and (every id: Text {
      if @headings.row(id) is some(row) {
        row.owner == chapter_owner and @bodies.row(id) is not none
      }
    })
    and (every id: Text {
      if @bodies.row(id) is some(row) {
        row.owner == chapter_owner and @headings.row(id) is not none
      }
    })
    and every id: Text { @membership(id).kept <= ids.size }
}

fn State.is_found_valid(self) -> Bool {
  claim if result { @is_valid() }

  ids = @schedule.plan.chapter_ids
  are_in_order(@schedule.releases)
    and @schedule.keeps_leads()
    and @schedule.dates_all_it_can()
    and @schedule.keeps_breaks()
    and @schedule.waits_for_start()
    and ids.all(id => @headings.has(id))
    and @headings.all().to_list().all(((id, row)) => row.owner == chapter_owner and @bodies.has(id))
    and @bodies.all().to_list().all(((id, row)) => row.owner == chapter_owner and @headings.has(id))
    and @most_kept() <= ids.size
}

pub proof fn new_state_is_valid() { claim State {}.is_valid() }

// These two check just the rows that changed.
fn rows_stay_paired(before: State, after: State) -> Bool {
  State { headings, bodies, .. } = after
  headings.all_changes(before.headings, (id, _, _) => headings.has(id) == bodies.has(id))
    and bodies.all_changes(before.bodies, (id, _, _) => headings.has(id) == bodies.has(id))
}

fn rows_stay_the_books(before: State, after: State) -> Bool {
  after.headings.all_new_values(before.headings, row => row.owner, id => id == chapter_owner)
    and after.bodies.all_new_values(before.bodies, row => row.owner, id => id == chapter_owner)
}

fn has_same_past(before: Schedule, after: Schedule, now: Moment) -> Bool {
  past = before.released(now)
  after.released(now) == past and after.releases[..past] == before.releases[..past]
}

// Readers are served the old data while a change is being saved, so a release that falls in that
// time has happened for them, though it hadn't at `now`. A save usually takes a few milliseconds.
const longest_save = 10s

fn spares_due_release(before: State, after: State, now: Moment) -> Bool {
  once_saved = now + longest_save
  if before.schedule.released(once_saved) == before.schedule.released(now) { return true }
  has_same_past(before.schedule, after.schedule, once_saved)
    and (after.schedule == before.schedule
      or before.keeps_chapters_out(after.schedule.plan, once_saved))
    and nobody_loses(before, after, once_saved)
}

// A new schedule finds them out of their tier, with just what they had, or what free readers have.
fn leaves_lapsed_alone(before: State, after: State, now: Moment) -> Bool {
  before.memberships.all()
    .keys()
    .all(
      id => before.membership(id).lasts_until(now)
        or (after.membership(id).tier_id is none
          and after.reach_of(id, now)
            == max(before.reach_of(id, now), after.schedule.reach(0, now)))
    )
}

// A move affects one reader, and a new schedule may affect them all. Those with no membership are
// free readers.
fn nobody_loses(before: State, after: State, now: Moment) -> Bool {
  after.schedule.reach(0, now) >= before.schedule.reach(0, now)
    and after.memberships.all_changes(
      before.memberships,
      (id, _, _) => loses_nothing(before, after, id, now),
    )
    and (after.schedule == before.schedule
      or before.memberships.all().keys().all(id => loses_nothing(before, after, id, now)))
}

// Someone whose invitation is withdrawn is forgotten, with their name and their tier. They never
// signed in, so they never read anything.
fn loses_nothing(before: State, after: State, reader_id: Str, now: Moment) -> Bool {
  is_forgotten = not after.names.has(reader_id) and not after.memberships.has(reader_id)
  is_forgotten or after.reach_of(reader_id, now) >= before.reach_of(reader_id, now)
}
