// Scenes run the real main on a simulated network, disk and clock.
import calls { Edit }
import tasks
import test_tabs { css, role }
import server/scenarios { anonymous, kill, power_loss, start, wait }
import ./account { joined }
import ./people { invited }
import ./queue { queued }
import ./reading { last_open, supporter, wait_until }
import ./tiers { Terms, move_to, placement, serial_of, tier_named }

// Starts the server and runs a scene. Put any settings that the server needs here, as in "LIMIT=5".
pub fn play(scene: fn()) {
  settings: [Str] = [
    "ADMIN_EMAIL=author@example.com",
    "ADMIN_PASSWORD=a-password",
    "SMTP={scenarios.mail_relay_address("smtp")}",
    "MAIL_FROM=app@example.com",
    "SITE_URL=https://app.example",
  ]

  scenarios.run(main, settings: settings, scene)
}

// ## Between people, and across restarts

test "of two changes that each need the last spare chapter, only one is accepted" with scenarios {
  play(() => {
    simulate(only: [], () => {
      (author, (partner, _)) = (serial_of(12), invited("pam", :author))
      patron = tier_named(author, "Patron")
      raise = Edit.of(patron.terms, Terms { name: "Patron", lead: 11 })
      requests = [
        author.new_call(Server.tiers.update(patron.id, raise)),
        partner.new_call(Server.queue.take_out(queued(author)[11].id)),
      ]

      replies = tasks.map_index(2, i => requests[i].send())
      expect replies.count(reply => reply.status() == 200) == 1
      expect replies.count(reply => reply.contains("That would break your promise to Patron")) == 1
      expect queued(author).size == tier_named(author, "Patron").terms.lead + 1
    })
  })
}

test "a reader is moved while their tier is lowered and they read on" with scenarios {
  play(() => {
    simulate(only: [], () => {
      (author, (partner, _)) = (serial_of(12), invited("pam", :author))
      cy = supporter(author, "cy", "Patron")
      wait_until("2027-03-02T10:00")
      patron = tier_named(author, "Patron")
      lower = Edit.of(patron.terms, Terms { name: "Patron", lead: 1 })
      requests = [
        author.new_call(Server.tiers.update(patron.id, lower)),
        partner.new_call(Server.tiers.move_reader(placement(author, "cy"), none)),
        cy.new_call(Server.reading.set_bookmark(11)),
      ]

      replies = tasks.map_index(3, i => requests[i].send())
      expect replies[0].status() == 200 and replies[2].status() == 200
      expect replies[1].status() == 200 or replies[1].contains("changed_elsewhere")
      expect last_open(cy) == 11
    })
  })
}

test "a move is stopped if someone else moves the reader meanwhile" with scenarios, test_tabs {
  play(() => {
    (author, (partner, _), _) = (serial_of(12), invited("pam", :author), joined("ann"))
    tab = author.open_tab("/desk/readers")
    tab.click("Change the tier of ann@example.com")
    tab.click(role(:radio, "Patron"))
    move_to(partner, "ann", "Friend")
    wait(5s)
    tab.click("Move")
    expect tab.has_text(css("dialog"), "changed since")
    expect placement(author, "ann").value.tier_id == tier_named(author, "Friend").id
  })
}

test "releases and kept chapters outlast a crash, even across a release day" with scenarios {
  play(() => {
    author = serial_of(14)
    (bo, cy) = (supporter(author, "bo", "Friend"), supporter(author, "cy", "Patron"))
    wait_until("2027-03-02T10:00")
    move_to(author, "cy", "Free")
    if each(true, false) { kill() } else { power_loss() }
    wait_until("2027-03-05T10:00")
    start([])
    expect [anonymous(), bo, cy].map(last_open) == [2, 5, 11]
  })
}
