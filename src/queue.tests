import tasks
import test_server { NetworkMode, every_time }
import test_tabs { BrowserTab, css }
import server/scenarios { TestClient, anonymous, wait }
import ./helpers {
  draft, finished_book, invited, queued, save_elsewhere, set_lead, signed_in, supporter, tier_named,
  wait_until, write_chapters,
}
import ./chapters
import ./desk
import ./main { play }
import ./reading
import ./tiers

with scenarios, test_tabs

test "the author queues chapters, reorders them and takes one out" {
  play(() => {
    author = signed_in("author")
    write_chapters(author, 1, 1)
    _ = draft(author, "Ebb")
    tab = author.open_tab("/desk/chapters/new")
    tab.type("Title", "Flood")
    tab.type("Text", "It came back.")
    tab.click("Queue as chapter 2")
    tab.click("Queue Ebb")
    expect tab.texts(css("#queue a")) == ["Part 1", "Flood", "Ebb"]
    expect tab.count(css("#drafts li")) == 0

    tab.press_in(css("#queue li:last-child button:first-child"), "space")
    tab.press("arrowup")
    tab.press("space")
    expect queued(author).map(it => it.title) == ["Part 1", "Ebb", "Flood"]

    tab.click("Move Part 1 to drafts")
    expect tab.texts(css("#queue .chapter-number, #queue a")) == ["1", "Ebb", "2", "Flood"]
    expect tab.texts(css("#drafts a")) == ["Part 1"]
  })
}

test "a screen that's behind can't queue a chapter twice, or delete a queued one" {
  play(() => {
    author = signed_in("author")
    seen = Seen.of(draft(author, "Ebb"))
    author.send(Server.queue.add(seen))
    author.send(Server.queue.add(seen))
    expect author.send(Server.chapters.delete(seen)) fails e
      and e.message == "Only a draft can be deleted, and that chapter has been queued."
    expect author.send(Server.queue.move(seen.value.id, "gone")) fails e
      and e.message.starts_with("The queue has changed")
    expect queued(author).size == 1
  })
}

// ## Adding to a finished book
// Its releases are on March 2, 5, 9, 12, 16, 19, 23 and so on. Patrons have all 14 chapters at the
// fourth, and Friends at the eleventh.

// Opens the screen for queuing a draft or a new chapter, and returns its button too.
fn about_to_queue(author: TestClient, is_draft: Bool) -> (BrowserTab, Text) {
  if is_draft {
    _ = draft(author, "Ebb")
    return (author.open_tab("/desk/chapters"), "Queue Ebb")
  }

  tab = author.open_tab("/desk/chapters/new")
  tab.type("Title", "Ebb")
  tab.type("Text", "The sea left.")
  (tab, "Queue as chapter 15")
}

fn is_asked_about(tab: BrowserTab, tiers: Str) -> Bool {
  tab.texts(css("dialog p")) == ["{tiers} readers would get it at once, and that can't be undone."]
}

// How far free readers, Friends and Patrons can read.
fn reaches() -> List<Int> {
  anonymous().send(Server.tiers.ladder()).map(rung => rung.reach)
}

fn book_length(author: TestClient) -> Int { author.send(Server.desk.preparations()).chapters }

test "a draft that would go out at once stays a draft, until she says yes" {
  play(() => {
    author = finished_book()
    cy = supporter(author, "cy", "Patron")
    wait_until("2027-03-24T12:00")
    expect reaches() == [7, 10, 14]
    (tab, button) = about_to_queue(author, true)
    tab.click(button)
    expect is_asked_about(tab, "Patron")
    if each(true, false) { tab.click("Not yet") } else { tab.press("escape") }
    expect tab.texts(css("#drafts a")) == ["Ebb"] and tab.count(css("#notices > *")) == 0
    expect cy.open_tab("/", browser: "cy").is_visible("The end")

    tab.click(button)
    tab.click("Yes, put it out")
    expect reaches() == [7, 10, 15] and tab.count(css("#drafts li")) == 0
    expect cy.send(Server.reading.contents())[14].title == "Ebb"
  })
}

test "after a no, a new chapter is still in the editor, and can be saved as a draft" {
  play(() => {
    author = finished_book()
    wait_until("2027-03-24T12:00")
    (tab, button) = about_to_queue(author, false)
    tab.click(button)
    expect is_asked_about(tab, "Patron")
    way_out = each("no", "no and reload", "reload")
    if way_out != "reload" { tab.click("Not yet") }
    if way_out != "no" { tab.reload() }
    expect tab.value("Title") == "Ebb" and tab.value("Text") == "The sea left."
    expect book_length(author) == 14 and tab.count(css(".form-error")) == 0

    tab.click("Save as a draft")
    expect tab.texts(css("#drafts a")) == ["Ebb"] and reaches() == [7, 10, 14]
  })
}

test "a chapter that wouldn't go out at once is queued with no question" {
  play(() => {
    author = finished_book()
    wait_until(each("2027-03-03T12:00", "2027-03-16T08:59"))
    (tab, button) = about_to_queue(author, each(true, false))
    tab.click(button)
    expect tab.count(css("dialog")) == 0
    expect tab.texts(css("#queue li:last-child :is(.chapter-number, .first-day)"))
      == ["15", "Tue, Mar 16, 2027"]
    expect not tab.has_text(css(".runway-note"), "reopening")
  })
}

test "she's asked if her press arrives after a release that her screen didn't know of" {
  play(() => {
    author = finished_book()
    wait_until("2027-03-16T08:59")
    (tab, button) = about_to_queue(author, each(true, false))
    if each(true, false) {
      tab.set_network(:offline)
      wait_until("2027-03-16T09:01")
      tab.set_network(:ok)
      tab.click(button)
    } else {
      wait(55s)
      tab.set_network(:lost_request(every_time), only: "/add")
      tab.click(button)
      wait(6s)
      tab.set_network(:ok)  // The page is still trying to send it.
      wait_until("2027-03-16T09:01")
    }

    expect is_asked_about(tab, "Patron") and book_length(author) == 14
    tab.click("Yes, put it out")
    expect reaches() == [5, 8, 15]
  })
}

test "a double press isn't taken for a yes" {
  play(() => {
    author = finished_book()
    wait_until("2027-03-24T12:00")
    (tab, button) = about_to_queue(author, each(true, false))
    if each(true, false) {
      tab.double_click(button)
    } else {
      tab.press_in(button, "enter")
      wait(1s)
      tab.press("enter")
    }

    expect book_length(author) == 14
  })
}

test "a yes only covers the tiers that were named, so she's asked again if another is owed it" {
  play(() => {
    author = finished_book()
    wait_until("2027-04-09T08:59")
    (tab, button) = about_to_queue(author, each(true, false))
    tab.click(button)
    expect is_asked_about(tab, "Patron")
    if each(true, false) { wait(2m) } else { set_lead(author, "Friend", 4) }
    wait(5s)
    tab.click("Yes, put it out")
    expect is_asked_about(tab, "Friend and Patron") and book_length(author) == 14
    wait(1s)
    tab.click("Yes, put it out")
    expect reaches()[1..] == [15, 15]
  })
}

test "a chapter that she says yes to is queued once, whatever the network does" {
  play(() => {
    author = finished_book()
    wait_until("2027-03-24T12:00")
    (tab, button) = about_to_queue(author, each(true, false))
    fault = each<NetworkMode>(:lost_request(1), :lost_reply(1), :repeat(5s))
    for target in [button, "Yes, put it out"] {
      expect book_length(author) == 14
      tab.set_network(fault, only: "/add")
      tab.click(target)
      wait(45s)
    }

    expect book_length(author) == 15 and tab.count(css("#drafts li")) == 0
    tab.click("New chapter")
    expect tab.value("Text") == ""
  })
}

// This only holds while the editor gives `form` straight to the mutation.
test "if she reloads before a new chapter's answer comes, the editor finds out that it was saved" {
  play(() => {
    (author, is_asked) = (finished_book(), each(true, false))
    if is_asked { wait_until("2027-03-24T12:00") }
    (tab, button) = about_to_queue(author, false)
    if is_asked { tab.click(button) }
    tab.set_network(:lost_reply(every_time), only: "/add")
    tab.click(if is_asked { "Yes, put it out" } else { button })
    wait(2s)
    tab.set_network(:ok)
    tab.reload()
    wait(5s)
    expect tab.is_visible("The form that you sent before this page loaded was saved.")
    expect book_length(author) == 15 and tab.value("Text") == ""
  })
}

test "a draft that's changed elsewhere while she's being asked isn't queued by her yes" {
  play(() => {
    author = finished_book()
    wait_until("2027-03-24T12:00")
    (tab, button) = about_to_queue(author, true)
    tab.click(button)
    id = author.send(Server.queue.shelves()).drafts[0].id
    save_elsewhere(author, id, it => it.text = "The tide left.")
    wait(5s)
    tab.click("Yes, put it out")
    expect tab.has_text(css("body"), "changed since") and book_length(author) == 14

    tab.click(button)
    wait(1s)
    tab.click("Yes, put it out")
    expect book_length(author) == 15
  })
}

test "one author's yes doesn't put out a chapter that another queues at the same time" {
  play(() => {
    simulate(only: [], () => {
      (author, (partner, _)) = (finished_book(), invited("pam", :author))
      wait_until("2027-03-17T12:00")  // Patrons are owed one chapter.
      (hers, theirs) = (draft(author, "Ebb"), draft(partner, "Flood"))
      requests = [
        author.new_call(Server.queue.add(Seen.of(hers), agreed: [tier_named(author, "Patron").id])),
        partner.new_call(Server.queue.add(Seen.of(theirs))),
      ]

      replies = tasks.map_index(2, i => requests[i].send())
      shelves = author.send(Server.queue.shelves())
      expect shelves.out[14..].map(placed => placed.entry.title) == ["Ebb"]
      expect replies[1].contains("needs_a_yes") == shelves.queued.is_empty()
    })
  })
}
