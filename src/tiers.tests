import test_tabs { css, role }
import server/scenarios { anonymous, wait }
import ./helpers {
  draft, id_of, invited, joined, last_open, move_basis, move_to, queued, serial_of, set_lead,
  supporter, tier_named, wait_until, write_chapters,
}
import ./main { play }
import ./people
import ./queue
import ./reading
import ./planning

with scenarios, test_tabs

test "the author adds, edits and removes a tier" {
  play(() => {
    tab = serial_of(12).open_tab("/desk/readers")
    tab.click("Add a tier")
    tab.type("Name", "patron")
    tab.type("Chapters ahead of free readers", "0")
    tab.click("Save tier")
    expect tab.is_visible("Enter a whole number of chapters, from 1 to 999.")
    tab.type("Chapters ahead of free readers", "5")
    tab.click("Save tier")
    expect tab.is_visible("There's already a tier with that name.")
    tab.type("Name", "Scribe")
    tab.click("Save tier")
    expect tab.texts(css(".tier-cards h3")) == ["Friend", "Scribe", "Patron"]

    tab.click("Edit Scribe")
    tab.type("Chapters ahead of free readers", "1")
    tab.click("Save tier")
    tab.click("Remove Friend")
    tab.click("Remove")
    expect tab.texts(css(".tier-cards h3, .tier-cards h3 + p"))
      == ["Scribe", "1 chapter ahead · 0 readers", "Patron", "10 chapters ahead · 0 readers"]
  })
}

test "a tier can't be called Free, or be renamed as another" {
  play(() => {
    author = serial_of(12)
    friend = tier_named(author, "Friend")
    terms = Terms { name: each("Free", " FREE ", "Patron"), lead: 3 }
    for call in [
      author.new_call(Server.tiers.add(terms)),
      author.new_call(Server.tiers.update(friend.id, Edit.of(friend.terms, terms))),
    ] {
      expect call.send().contains("There's already a tier with that name.")
    }
  })
}

test "no change is accepted that would leave a tier short of its lead" {
  play(() => {
    author = serial_of(11)
    expect author.send(Server.queue.take_out(queued(author)[0].id)) fails e
      and e.message
        == "That would break your promise to Patron. Staying 10 chapters ahead takes 11 finished chapters, and you'd have 10."

    write_chapters(author, 12, 13)
    wait(97h)  // Two releases have happened.
    expect set_lead(author, "Friend", 12) fails e
      and e.message.contains("Friend. Staying 12 chapters ahead takes 14")
    expect author.send(Server.tiers.add(Terms { name: "Muse", lead: 12 })) fails e
      and e.message.contains("promise to Muse")
    set_lead(author, "Friend", 11)
  })
}

test "a finished book can be reopened only with enough chapters to restore each lead" {
  play(() => {
    author = serial_of(11)
    earlier = author.open_tab("/desk/schedule")
    earlier.click("Mark as finished")
    earlier.click("Yes, it's finished")
    earlier.close()
    wait(97h)
    tab = author.open_tab("/desk/schedule")
    tab.click("Reopen the book")
    expect tab.has_text(css("body"), "takes 12 finished chapters, and you'd have 11.")
    twelfth = Seen.of(draft(author, "Part 12"))
    author.send(Server.queue.add(twelfth, agreed: [tier_named(author, "Patron").id]))
    tab.click("Reopen the book")
    expect tab.is_visible("Mark as finished")
  })
}

test "taking a chapter back from a finished book doesn't end it early, or wear down a lead" {
  play(() => {
    author = serial_of(12)
    cy = supporter(author, "cy", "Patron")
    author.send(Server.planning.set_finished(true))
    wait_until("2027-03-02T10:00")
    take_out_ending = Server.queue.take_out(queued(author)[0].id)
    expect author.send(take_out_ending) fails e and e.message.contains("Reopen it first")

    author.send(Server.planning.set_finished(false))
    author.send(take_out_ending)
    wait_until("2027-03-16T10:00")
    expect [anonymous(), cy].map(last_open) == [1, 11]
    expect cy.send(Server.reading.standing()).next == :no_date
  })
}

test "a move is refused if the reader's tier, or a lead, has changed since it was shown" {
  play(() => {
    (author, _) = (serial_of(14), joined("ann"))
    (seen, friend) = (move_basis(author, "ann"), tier_named(author, "Friend"))
    if each(true, false) {
      move_to(author, "ann", "Patron")
    } else {
      set_lead(author, "Friend", 12)
    }

    expect author.send(Server.tiers.move_reader(seen, friend.id)) fails e
      and e.code == "changed_elsewhere"
  })
}

test "nobody is put in a tier that's gone, or by anyone but an author" {
  play(() => {
    (author, ann) = (serial_of(14), joined("ann"))
    patron = tier_named(author, "Patron")
    move = Server.tiers.move_reader(move_basis(author, "ann"), patron.id)
    expect ann.send(move) fails e and e.kind is :forbidden
    author.send(Server.tiers.remove(Seen.of(patron)))
    expect author.send(move) fails e and e.message == "That tier has been removed."
  })
}

test "the author sees what each move would do, and who can read how far" {
  play(() => {
    (author, _, _) = (serial_of(14), joined("ann"), joined("bo"))
    move_to(author, "bo", "Friend")
    wait(25h)
    tab = author.open_tab("/desk/readers")
    tab.click("Change the tier of ann@example.com")
    expect tab.texts(css(".effect")) == [
      "Their tier now.",
      "Opens chapters 2–4 at once, and for good.",
      "Opens chapters 2–11 at once, and for good.",
    ]
    tab.click(role(:radio, "Patron"))
    tab.click("Move")
    expect tab.texts(css(".reach")) == ["Chapter 11", "Everything", "Chapter 4"]
    expect tab.texts(css(".tier-cards h3 + p"))
      == ["3 chapters ahead · 1 reader", "10 chapters ahead · 1 reader"]

    tab.click("Change the tier of ann@example.com")
    expect tab.texts(css(".effect"))[0]
      == "They keep chapters 1–11, and wait for this tier to catch up."
    tab.click(role(:radio, "Free"))
    tab.click("Move")
    expect tab.texts(css(".reach")) == ["Chapter 11 (kept)", "Everything", "Chapter 4"]
    expect tab.texts(css("td button.small")) == ["Free", "Free", "Friend"]
  })
}

// The columns name their fields in strings, which the compiler doesn't check.
test "the Readers table sorts by how far people can read, and is searched and filtered by tier" {
  play(() => {
    author = serial_of(14)
    _ = [supporter(author, "ann", "Patron"), supporter(author, "bo", "Friend")]
    wait(25h)
    tab = author.open_tab("/desk/readers")
    emails = css("tbody tr > :nth-child(2)")
    tab.click("Can read up to")
    expect tab.texts(emails) == ["author@example.com", "bo@example.com", "ann@example.com"]
    if each(true, false) {
      tab.type(css("[type=search]"), "friend")
    } else {
      tab.click("Filter by Tier")
      tab.click(css("label", text: "Friend 1"))
    }

    wait(1s)
    expect tab.texts(emails) == ["bo@example.com"]
  })
}

test "a supporter isn't made a free reader because the tier that was picked is renamed or removed" {
  play(() => {
    author = serial_of(14)
    (cy, patron) = (supporter(author, "cy", "Friend"), tier_named(author, "Patron"))
    tab = author.open_tab("/desk/readers")
    tab.click("Change the tier of cy@example.com")
    tab.click(role(:radio, "Patron"))
    is_renamed = each(true, false)
    if is_renamed {
      renaming = Edit.of(patron.terms, Terms { ..patron.terms, name: "Muse" })
      _ = author.send(Server.tiers.update(patron.id, renaming))
    } else {
      author.send(Server.tiers.remove(Seen.of(patron)))
    }

    // The first press is stopped, since the tiers have changed.
    for _ in 0..2 {
      wait(5s)
      tab.click("Move")
    }

    expect cy.send(Server.reading.standing()).support.tier_name
      == if is_renamed { "Muse" } else { "Friend" }
  })
}

test "an invitation can be withdrawn from someone who was already given a tier" {
  play(() => {
    author = serial_of(14)
    wait(25h)
    author.send(Server.people.invite("cy", "cy@example.com", :reader))
    move_to(author, "cy", "Patron")
    author.send(Server.people.withdraw(id_of(author, "cy")))
    expect author.send(Server.people.list()).size == 1
  })
}

test "once an invitation is accepted it can't be withdrawn, so the reader keeps their chapters" {
  play(() => {
    (author, (cy, _), di) = (serial_of(14), invited("cy"), joined("di"))
    wait(25h)
    for (name, reader) in [("cy", cy), ("di", di)] {
      move_to(author, name, "Patron")
      expect author.send(Server.people.withdraw(id_of(author, name))) fails e and e.code == "in_use"
      expect last_open(reader) == 11
    }
  })
}

test "a queued chapter shows the day that the top tier gets it" {
  play(() => {
    author = serial_of(13)
    wait(25h)
    tab = author.open_tab("/desk/chapters")
    expect tab.texts(css("#queue .chapter-number, .first-day"))
      == ["12", "Fri, Mar 5, 2027", "13", "Tue, Mar 9, 2027"]
    expect tab.count(css("#out li")) == 11
  })
}
