// What Chapters says about writing that she hasn't saved, which is only on her device.
import test_tabs { BrowserTab, css }
import server/scenarios { TestClient, wait }
import ./chapters { Manuscript, draft }
import ./last_days { noon }
import ./main { play }
import ./queue { finished_book, queued }
import ./reading { supporter }
import ./tiers { serial_of }

with scenarios, test_tabs

// Leaves her tab on Chapters.
fn rewrite_without_saving(author: TestClient, id: Str) -> BrowserTab {
  tab = author.open_tab("/desk/chapters/{id}")
  tab.type("Text", "It came back.")
  tab.click("Chapters")
  tab
}

fn pointed_out(tab: BrowserTab) -> List<Text> { tab.texts(css("#unsaved a")) }

fn is_told_of_rewrite(tab: BrowserTab) -> Bool {
  tab.texts(css("dialog p")) == [
    "Your changes to “Ebb” aren't saved, so readers would get the saved text. Your unsaved writing stays on this device.",
  ]
}

fn text_for(reader: TestClient, number: Int) -> Text {
  :open(chapter) = reader.send(Server.reading.chapter(number)) else panic("it's shut")
  chapter.text
}

test "Chapters points out a rewrite that isn't saved, and asks before she queues its draft" {
  play(() => {
    author = serial_of(40)
    id = draft(author, "Ebb").id
    tab = rewrite_without_saving(author, id)
    if each(true, false) { tab.reload() }
    expect pointed_out(tab) == ["Unsaved changes to “Ebb”"]
    tab.click("Queue Ebb")
    expect is_told_of_rewrite(tab)
    tab.click("Not yet")
    expect tab.texts(css("#drafts a")) == ["Ebb"] and queued(author).size == 40

    tab.click("Queue Ebb")
    tab.click("Queue the saved text")
    expect queued(author)[40].id == id
    expect author.send(Server.chapters.manuscript(id)).text == "The text of Ebb."
    tab.click("Unsaved changes to “Ebb”")
    expect tab.value("Text") == "It came back."
  })
}

test "a queued chapter's unsaved change is pointed out, and Patrons get its saved text" {
  play(() => {
    author = serial_of(40)
    cy = supporter(author, "cy", "Patron")
    noon("03-04")
    tab = rewrite_without_saving(author, queued(author)[0].id)
    expect pointed_out(tab) == ["Unsaved changes to “Part 12”"]
    noon("03-05")
    expect text_for(cy, 12) == "The text of part 12."
    expect pointed_out(tab) == ["Unsaved changes to “Part 12”"]
  })
}

test "a rewritten draft that would go out at once takes a yes to both questions" {
  play(() => {
    author = finished_book()
    cy = supporter(author, "cy", "Patron")
    noon("03-31")
    tab = rewrite_without_saving(author, draft(author, "Ebb").id)
    tab.click("Queue Ebb")
    expect is_told_of_rewrite(tab)
    tab.click("Queue the saved text")
    expect tab.has_text(css("dialog"), "Patron readers would get it at once")
    expect cy.send(Server.reading.contents()).size == 14
    wait(1s)
    if each(true, false) {
      tab.click("Yes, put it out")
      expect text_for(cy, 15) == "The text of Ebb."
    } else {
      tab.click("Not yet")
      expect tab.texts(css("#drafts a")) == ["Ebb"]
    }

    expect pointed_out(tab) == ["Unsaved changes to “Ebb”"]
  })
}
