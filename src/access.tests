import calls { Edit, Seen }
import server/access_test { Customer }
import server/scenarios { TestClient, anonymous, wait }
import server/two_worlds { Worlds }
import ./chapters { Manuscript }
import ./helpers {
  date, draft, invited, joined, list_of, move_basis, move_to, queued, save_list, serial_of,
  signed_in, tier_named, write_chapters,
}
import ./main { play }
import ./people
import ./queue
import ./reading
import ./tiers

// This fails if a user can see or change what's another's, or use what's only for authors. It
// finds each export by itself, so whatever the app is meant to share has to be listed here.
test "each route keeps users apart" with scenarios {
  set_time_limit(5m)
  access_test.run(play_under_way, set_up_users, [
    :shared("/_calls/account/join"),
    :shared("/_calls/reset/*"),
    :shared_reply("/_calls/book/title_page /_calls/tiers/ladder"),
  ])
}

// The test above lets a `:shared` route send anything. This one plays a scene twice, changing only
// a secret, and fails if any route then sends an outsider something different.
test "only an author can tell what a reader's email address is" with scenarios {
  set_time_limit(5m)
  two_worlds.run(play_under_way, worlds => {
    (author, (bo, _)) = (signed_in("author"), invited("bo"))
    _ = worlds.secretly_either(
      owner: author,
      outsiders: [bo, anonymous()],
      () => author.post_call(Server.people.invite("Ann", "ann@example.com", :reader)),
      () => author.post_call(Server.people.invite("Ann", "amy@example.com", :reader)),
    )
  })
}

test "nothing that a reader calls tells them about a chapter beyond their tier" with scenarios {
  set_time_limit(5m)
  two_worlds.run(play_under_way, worlds => {
    (author, ann, bo) = (signed_in("author"), joined("ann"), joined("bo"))
    move_to(author, "bo", "Friend")
    fifth = author.send(Server.queue.shelves()).out[4].entry.id
    for number in 1..=6 { _ = bo.send(Server.reading.chapter(number)) }
    secretly_rewrite(edit worlds, author, fifth, [ann, bo, anonymous()])
  })
}

test "not even the top tier can tell what's in a draft, or in a queued chapter" with scenarios {
  set_time_limit(5m)
  is_queued = each(true, false)
  two_worlds.run(play_under_way, worlds => {
    (author, cy) = (signed_in("author"), joined("cy"))
    move_to(author, "cy", "Patron")
    twelfth = draft(author, "Ebb")
    if is_queued { author.send(Server.queue.add(Seen.of(twelfth))) }
    for number in 11..=13 { _ = cy.send(Server.reading.chapter(number)) }
    secretly_rewrite(edit worlds, author, twelfth.id, [cy, anonymous()])
  })
}

fn secretly_rewrite(edit worlds: Worlds, author: TestClient, id: Text, outsiders: [TestClient]) {
  was = author.send(Server.chapters.manuscript(id))
  butler = Manuscript { title: "The Butler", text: "He did it.", note: "Surprise!" }
  vicar = Manuscript { title: "The Vicar", text: "She did it, alone.", note: "" }
  _ = worlds.secretly_either(
    owner: author,
    outsiders: outsiders,
    () => author.post_call(Server.chapters.update(id, Edit.of(was, butler))),
    () => author.post_call(Server.chapters.update(id, Edit.of(was, vicar))),
  )
}

test "only an author can tell which tier another reader is in" with scenarios {
  set_time_limit(5m)
  two_worlds.run(play_under_way, worlds => {
    (author, _, bo) = (signed_in("author"), joined("ann"), joined("bo"))
    move_to(author, "bo", "Friend")
    bo.send(Server.reading.set_bookmark(4))
    (seen, patron) = (move_basis(author, "ann"), tier_named(author, "Patron"))
    _ = worlds.secretly_either(
      owner: author,
      outsiders: [bo, anonymous()],
      () => author.post_call(Server.tiers.move_reader(seen, patron.id)),
      () => author.post_call(Server.tiers.move_reader(seen, none)),
    )
  })
}

test "only an author can tell another reader's last day" with scenarios {
  set_time_limit(5m)
  two_worlds.run(play_under_way, worlds => {
    (author, _, bo) = (signed_in("author"), joined("ann"), joined("bo"))
    move_to(author, "bo", "Patron", through: "2027-03-20")
    (seen, patron) = (move_basis(author, "ann"), tier_named(author, "Patron"))
    _ = worlds.secretly_either(
      owner: author,
      outsiders: [bo, anonymous()],
      () => author.post_call(
        Server.tiers.move_reader(seen, patron.id, last_day: date("2027-03-02"))
      ),
      () => author.post_call(
        Server.tiers.move_reader(seen, patron.id, last_day: date("2028-01-31"))
      ),
    )
  })
}

test "nobody can tell where another reader's bookmark is, not even an author" with scenarios {
  set_time_limit(5m)
  two_worlds.run(play_under_way, worlds => {
    (author, ann, bo) = (signed_in("author"), joined("ann"), joined("bo"))
    for name in ["ann", "bo"] { move_to(author, name, "Friend") }
    bo.send(Server.reading.set_bookmark(3))
    _ = worlds.secretly_either(
      owner: ann,
      outsiders: [author, bo, anonymous()],
      () => ann.post_call(Server.reading.set_bookmark(2)),
      () => ann.post_call(Server.reading.set_bookmark(4)),
    )
  })
}

// Starts the scene just after the first release, when free readers have one chapter, and Friends
// have four.
fn play_under_way(scene: fn()) {
  play(() => {
    author = serial_of(11)

    // The tests can't make up these calls, and copy them from here.
    author.send(Server.queue.move(queued(author)[10].id, none))
    _ = invited("di")
    save_list(author, list_of(author, "di@example.com"))
    wait(25h)
    scene()
  })
}

// This lists what readers may use, so that a route that's added later is tested too.
const only_for_authors = """
  /_calls/* except /_calls/account/* /_calls/reset/* /_calls/session /_calls/sign_out
  /_calls/book/title_page /_calls/tiers/ladder /_calls/reading/*
  """

// This is called for each of two users, on one server. If the test can't make an export work, it
// prints a line to add here, and a release waits for that.
fn set_up_users(name: Str) -> Customer {
  (user, signed_out, author) = (joined(name), joined("old-{name}"), signed_in("author"))
  expect signed_out.post("/_calls/sign_out", "").status() == 204
  (leaver, leaver_id) = invited("left-{name}", :author)
  write_chapters(author, 12, 13)
  ids = queued(author).map(entry => entry.id)
  author.send(Server.queue.move(ids[ids.size - 1], ids[ids.size - 2]))
  author.send(Server.queue.add(Seen.of(draft(author, "{name}'s chapter"))))
  move_to(author, name, "Friend")
  Customer {
    people: [user],
    staff: [copy author],  // They may see every user's data.
    staff_only: [only_for_authors],
    refused: [(signed_out, "/_calls/account/my_name")],
    leavers: [(leaver, author.new_call(Server.people.set_disabled(leaver_id, true)))],
  }
}
