// The rules that every change has to pass, whichever mutation or sign-up made it. If one is broken,
// nothing is saved. Those with a `proved require` are also proved never to be broken.
part of state

pub State is saved_state.Stored {
  keeps_members = true
  keeps_jobs = true
  staff_role = Role.author.rank()

  fn rules(before: State, after: State, edit tx: saved_state.Tx) {
    State { names, bookmarks, book, headings, bodies, schedule, memberships } = after
    is_author = tx.role >= Role.author.rank()

    only_own_name = names.all_changes(before.names, (member_id, _, _) => member_id == tx.user_id)
    tx.guard_rule("only an author can set someone else's name", is_author or only_own_name)

    only_own_bookmark = bookmarks.all_changes(before.bookmarks, (id, _, _) => id == tx.user_id)
    kept_bookmarks = tx.keeps_rule("only its reader can move a bookmark", only_own_bookmark)
    proved require kept_bookmarks

    is_same_serial = book == before.book
      and schedule == before.schedule
      and memberships.all_changes(before.memberships, (_, _, _) => false)
      and headings.all_changes(before.headings, (_, _, _) => false)
      and bodies.all_changes(before.bodies, (_, _, _) => false)
    kept_serial = tx.keeps_rule("only an author can change the serial", is_author or is_same_serial)
    proved require kept_serial

    is_same_past = has_same_past(before.schedule, schedule, tx.now)
    kept_past = tx.keeps_rule("the past is never rescheduled", is_same_past)
    proved require kept_past

    stay_in_place = schedule == before.schedule or before.keeps_chapters_out(schedule.plan, tx.now)
    kept_numbers = tx.keeps_rule("a chapter that's out keeps its number", stay_in_place)
    proved require kept_numbers

    kept_chapters =
      tx.keeps_rule("nobody loses a chapter that they had", nobody_loses(before, after, tx.now))
    proved require kept_chapters

    had_them = memberships.all_changes(before.memberships, (id, _, membership) => {
      (membership?.kept else 0) <= before.reach_of(id, tx.now)
    })

    kept_only_theirs = tx.keeps_rule("nobody keeps a chapter that they never had", had_them)
    proved require kept_only_theirs
  }

  // A release also tests these on the data that it starts with.
  fn invariants(before: State, after: State, edit checks: saved_state.Checks) {
    State { headings, bodies, schedule, .. } = after
    is_unchanged = schedule == before.schedule
    kept_leads =
      checks.keeps_rule("every tier keeps its lead", is_unchanged or schedule.keeps_leads())
    proved require kept_leads

    releases = schedule.releases
    in_order =
      is_unchanged or releases.size.all_below(i => i == 0 or releases[i - 1].at < releases[i].at)
    checks.guard_rule("releases are in order", in_order)

    ids = schedule.plan.chapter_ids
    is_each_once = is_unchanged or Set.of(ids).size == ids.size
    checks.guard_rule("no chapter is in the book twice", is_each_once)

    are_all_written = ids.all(id => headings.has(id) and bodies.has(id))
    checks.guard_rule("every chapter in the book has its text", are_all_written)
  }
}

fn has_same_past(before: Schedule, after: Schedule, now: Moment) -> Bool {
  past = before.released(now)
  after.released(now) == past and after.releases[..past] == before.releases[..past]
}

// A move affects one reader, and a new schedule may affect them all. Those with no membership are
// free readers, who are covered by the rules about the past and about chapters that are out.
fn nobody_loses(before: State, after: State, now: Moment) -> Bool {
  after.memberships.all_changes(
    before.memberships,
    (id, _, _) => loses_nothing(before, after, id, now),
  )
    and (after.schedule == before.schedule
      or before.memberships.all().keys().all(id => loses_nothing(before, after, id, now)))
}

// Someone whose invitation is withdrawn loses their account, and they never signed in to it.
fn loses_nothing(before: State, after: State, reader_id: Str, now: Moment) -> Bool {
  not after.names.has(reader_id)
    or after.reach_of(reader_id, now) >= before.reach_of(reader_id, now)
}
