// Scenes run the real main on a simulated network, disk and clock.
import calls { Edit }
import sim
import tasks
import test_tabs { css, role }
import server/scenarios { TestClient, anonymous, kill, power_loss, start, wait }
import ./helpers {
  add_day, date, invited, joined, last_open, moment, move_basis, move_to, queued, serial_of,
  supporter, take_break, tier_named, wait_for_moment, wait_until, write_chapters,
}
import ./extra_days
import ./planning
import ./queue
import ./tiers { Terms }

// Starts the server and runs a scene. The server has one author, and its mail goes to a fake relay.
pub fn play(scene: fn()) {
  settings: [Str] = [
    "ADMIN_EMAIL=author@example.com",
    "ADMIN_PASSWORD=a-password",
    "SMTP={scenarios.mail_relay_address("smtp")}",
    "MAIL_FROM=app@example.com",
    "SITE_URL=https://app.example",
  ]

  scenarios.run(main, settings: settings, scene)
}

// ## Between people, and across restarts

test "of two changes that each need the last spare chapter, only one is accepted" with scenarios {
  play(() => {
    simulate(only: [], () => {
      (author, (partner, _)) = (serial_of(12), invited("pam", :author))
      patron = tier_named(author, "Patron")
      raise = Edit.of(patron.terms, Terms { name: "Patron", lead: 11 })
      requests = [
        author.new_call(Server.tiers.update(patron.id, raise)),
        partner.new_call(Server.queue.take_out(queued(author)[11].id)),
      ]

      replies = tasks.map_index(2, i => requests[i].send())
      expect replies.count(reply => reply.status() == 200) == 1
      expect replies.count(reply => reply.contains("That would break your promise to Patron")) == 1
      expect queued(author).size == tier_named(author, "Patron").terms.lead + 1
    })
  })
}

test "a reader is moved while their tier is lowered and they read on" with scenarios {
  play(() => {
    simulate(only: [], () => {
      (author, (partner, _)) = (serial_of(12), invited("pam", :author))
      cy = supporter(author, "cy", "Patron")
      wait_until("2027-03-02T10:00")
      patron = tier_named(author, "Patron")
      lower = Edit.of(patron.terms, Terms { name: "Patron", lead: 1 })
      requests = [
        author.new_call(Server.tiers.update(patron.id, lower)),
        partner.new_call(Server.tiers.move_reader(move_basis(author, "cy"), none)),
        cy.new_call(Server.reading.set_bookmark(11)),
      ]

      replies = tasks.map_index(3, i => requests[i].send())
      expect replies[0].status() == 200 and replies[2].status() == 200
      expect replies[1].status() == 200 or replies[1].contains("changed_elsewhere")
      expect last_open(cy) == 11
    })
  })
}

test "two authors add the same extra day at once, and it's added once" with scenarios {
  play(() => {
    simulate(only: [], () => {
      (author, (partner, _)) = (serial_of(14), invited("pam", :author))
      requests = [author, partner].map(it => it.new_call(Server.extra_days.add(date("2027-03-03"))))
      replies = tasks.map_index(2, i => requests[i].send())
      expect replies.count(reply => reply.status() == 200) == 1
      expect replies.count(reply => reply.contains("already added that day")) == 1
      expect author.send(Server.extra_days.coming()).size == 1
    })
  })
}

test "an extra day can't be removed while its chapter is just going out" with scenarios {
  play(() => {
    (author, is_in_time) = (serial_of(14), each(true, false))
    add_day(author, "2027-03-03")
    removal = author.new_call(Server.extra_days.remove(date("2027-03-03")))
    wait_for_moment(moment("2027-03-03T09:00") - if is_in_time { 11s } else { 9s })
    expect removal.send().contains("A chapter is just going out.") == not is_in_time
    wait(1m)
    expect last_open(anonymous()) == if is_in_time { 1 } else { 2 }
  })
}

// Cy is a Patron. A minute from now, the second release gives that tier chapter 12.
fn nearly_due() -> (TestClient, TestClient) {
  author = serial_of(13)
  cy = supporter(author, "cy", "Patron")
  wait_until("2027-03-05T08:59")
  (author, cy)
}

// Returns a call that would keep chapter 12 from Cy, or make it another chapter.
fn undoing(author: TestClient) -> scenarios.Call {
  (twelfth, patron) = (copy queued(author)[0].id, tier_named(author, "Patron"))
  match each("withdraw", "reorder", "break", "lower", "move") {
    "withdraw" => author.new_call(Server.queue.take_out(twelfth))
    "reorder" => author.new_call(Server.queue.move(twelfth, none))
    "break" =>
      author.new_call(Server.planning.add_break(date("2027-03-05"), date("2027-03-05"), ""))
    "lower" => author.new_call(Server.tiers.update(patron.id, Edit.of(patron.terms, Terms {
      name: "Patron",
      lead: 9,
    })))
    else => author.new_call(Server.tiers.move_reader(move_basis(author, "cy"), none))
  }
}

test "a chapter that's read while a change is being saved isn't taken back" with scenarios {
  set_time_limit(2m)
  play(() => {
    (author, cy) = nearly_due()
    requests = [undoing(author), cy.new_call(Server.reading.chapter(12))]
    simulate(only: [:slow], () => {
      sim.set_max_delay(0ms)
      replies = tasks.map_index(2, i => {
        wait_for_moment(moment("2027-03-05T09:00") - if i == 0 { 1ms } else { 0ms })
        requests[i].send()
      })

      // A change that gets its turn after the release may be accepted, but Cy keeps the chapter.
      was_read = replies[1].contains("The text of part 12.")
      if was_read { expect last_open(cy) == 12 }
      expect was_read
    })
  })
}

test "a release can be changed until ten seconds before, and other work goes on even then"
    with scenarios {
  play(() => {
    (author, cy) = nearly_due()
    (change, is_in_time) = (undoing(author), each(true, false))
    wait_for_moment(moment("2027-03-05T09:00") - if is_in_time { 11s } else { 9s })
    reply = change.send()
    expect (reply.status() == 200) == is_in_time
    expect reply.contains("A chapter is just going out.") == not is_in_time

    write_chapters(author, 14, 14)
    take_break(author, "2027-03-08", "2027-03-09")
    move_to(author, "cy", "Patron")
    cy.send(Server.reading.set_bookmark(11))
  })
}

test "a move is stopped if someone else moves the reader meanwhile" with scenarios, test_tabs {
  play(() => {
    (author, (partner, _), _) = (serial_of(12), invited("pam", :author), joined("ann"))
    tab = author.open_tab("/desk/readers")
    tab.click("Change the tier of ann@example.com")
    tab.click(role(:radio, "Patron"))
    move_to(partner, "ann", "Friend")
    wait(5s)
    tab.click("Move")
    expect tab.has_text(css("dialog"), "changed since")
    expect move_basis(author, "ann").value.reader.tier_id == tier_named(author, "Friend").id
  })
}

test "releases and kept chapters outlast a crash, even across a release day" with scenarios {
  play(() => {
    author = serial_of(14)
    (bo, cy) = (supporter(author, "bo", "Friend"), supporter(author, "cy", "Patron"))
    wait_until("2027-03-02T10:00")
    move_to(author, "cy", "Free")
    if each(true, false) { kill() } else { power_loss() }
    wait_until("2027-03-05T10:00")
    start([])
    expect [anonymous(), bo, cy].map(last_open) == [2, 5, 11]
  })
}
