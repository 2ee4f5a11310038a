// What Chapters says about writing that she hasn't saved, which is only on her device.
import test_tabs { BrowserTab, css }
import server/scenarios { TestClient, wait }
import ./helpers {
  draft, finished_book, noon, note_field, queued, serial_of, signed_in, start_on, supporter,
  write_chapters,
}
import ./chapters
import ./main { play }
import ./queue
import ./reading

with scenarios, test_tabs

// Leaves her tab on Chapters.
fn rewrite_without_saving(author: TestClient, id: Str) -> BrowserTab {
  tab = author.open_tab("/desk/chapters/{id}")
  tab.type("Text", "It came back.")
  tab.click("Chapters")
  tab
}

fn pointed_out(tab: BrowserTab) -> List<Text> { tab.texts(css("#unsaved a")) }

fn is_told_of_rewrite(tab: BrowserTab) -> Bool {
  tab.texts(css("dialog p")) == [
    "Your changes to “Ebb” aren't saved, so readers would get the saved text. Your unsaved writing stays on this device.",
  ]
}

fn text_for(reader: TestClient, number: Int) -> Text {
  :open(chapter) = reader.send(Server.reading.chapter(number)) else panic("it's shut")
  chapter.text
}

test "Chapters points out a rewrite that isn't saved, and asks before she queues its draft" {
  play(() => {
    author = serial_of(40)
    id = draft(author, "Ebb").id
    tab = rewrite_without_saving(author, id)
    if each(true, false) { tab.reload() }
    expect pointed_out(tab) == ["Unsaved changes to “Ebb”"]
    tab.click("Queue Ebb")
    expect is_told_of_rewrite(tab)
    tab.click("Not yet")
    expect tab.texts(css("#drafts a")) == ["Ebb"] and queued(author).size == 40

    tab.click("Queue Ebb")
    tab.click("Queue the saved text")
    expect queued(author)[40].id == id
    expect author.send(Server.chapters.manuscript(id)).text == "The text of Ebb."
    tab.click("Unsaved changes to “Ebb”")
    expect tab.value("Text") == "It came back."
  })
}

test "Queue doesn't ask once the rewrite is saved or discarded, or for a draft that she only opened" {
  play(() => {
    author = signed_in("author")
    (ebb, _) = (draft(author, "Ebb"), draft(author, "Slack"))
    tab = rewrite_without_saving(author, ebb.id)
    tab.click("Slack")
    tab.click("Chapters")
    tab.click("Queue Slack")

    tab.click("Unsaved changes to “Ebb”")
    for button in each<List<Text>>(["Save"], ["Discard changes", "Yes, discard"]) {
      tab.click(button)
    }

    expect tab.count(css("#unsaved")) == 0
    tab.click("Queue Ebb")
    expect tab.texts(css("#queue a")) == ["Slack", "Ebb"]
  })
}

test "a queued chapter's unsaved change is pointed out, and Patrons get its saved text" {
  play(() => {
    author = serial_of(40)
    cy = supporter(author, "cy", "Patron")
    noon("03-04")
    tab = rewrite_without_saving(author, queued(author)[0].id)
    expect pointed_out(tab) == ["Unsaved changes to “Part 12”"]
    noon("03-05")
    expect text_for(cy, 12) == "The text of part 12."
    expect pointed_out(tab) == ["Unsaved changes to “Part 12”"]
  })
}

test "a rewritten draft that would go out at once takes a yes to both questions" {
  play(() => {
    author = finished_book()
    cy = supporter(author, "cy", "Patron")
    noon("03-31")
    tab = rewrite_without_saving(author, draft(author, "Ebb").id)
    tab.click("Queue Ebb")
    expect is_told_of_rewrite(tab)
    tab.click("Queue the saved text")
    expect tab.has_text(css("dialog"), "Patron readers would get it at once")
    expect cy.send(Server.reading.contents()).size == 14
    wait(1s)
    if each(true, false) {
      tab.click("Yes, put it out")
      expect text_for(cy, 15) == "The text of Ebb."
    } else {
      tab.click("Not yet")
      expect tab.texts(css("#drafts a")) == ["Ebb"]
    }

    expect pointed_out(tab) == ["Unsaved changes to “Ebb”"]
  })
}

test "a double press on Queue isn't taken for a yes" {
  play(() => {
    author = signed_in("author")
    tab = rewrite_without_saving(author, draft(author, "Ebb").id)
    if each(true, false) {
      tab.double_click("Queue Ebb")
    } else {
      tab.press_in("Queue Ebb", "enter")
      wait(1s)
      tab.press("enter")
    }

    expect queued(author).is_empty()
  })
}

test "each piece is named, even a new chapter, or one that's still open in another tab" {
  play(() => {
    author = signed_in("author")
    id = draft(author, "Ebb").id
    tab = author.open_tab("/desk/chapters")
    author.open_tab("/desk/chapters/{id}").type("Title", "Low Tide")
    author.open_tab("/desk/chapters/{id}/").type(note_field, "Thanks.")
    author.open_tab("/desk/chapters/new").type("Title", "Flood")
    author.open_tab("/desk/chapters/new").type("Text", "It came back.")
    expect pointed_out(tab).sorted() == [
      "An unsaved new chapter",
      "An unsaved new chapter, “Flood”",
      "Unsaved changes to “Ebb”",
      "Unsaved changes to “Ebb”",
    ]
    expect pointed_out(author.open_tab("/desk/chapters", browser: "phone")).is_empty()
  })
}

test "her writing can still be reached once its draft is deleted, until she discards it" {
  play(() => {
    author = signed_in("author")
    tab = rewrite_without_saving(author, draft(author, "Ebb").id)
    tab.click("Delete Ebb")
    tab.click("Delete")
    tab.click("Unsaved changes to a chapter that has been deleted")
    expect tab.is_visible("It came back.")
    tab.click("Discard")
    tab.click("Yes, discard")
    tab.click("Chapters")
    expect tab.count(css("#unsaved")) == 0
  })
}

test "a blurb isn't her writing, so Chapters doesn't point it out" {
  play(() => {
    tab = serial_of(40).open_tab("/")
    tab.click("Edit title page")
    tab.type("Blurb", "A map of a drowned country.")
    tab.press("escape")
    tab.click("Chapters")
    expect tab.address() == "/desk/chapters" and tab.count(css("#unsaved")) == 0
  })
}

// ## Whatever she has done in the editor

type Place = draft | other_draft | queued | out | new
type Deed = look | write | write_in_a_tab_and_close_it | write_and_undo | save | discard
data Visit { place: Place, deed: Deed, then_reloads: Bool }
type Visits = List<Visit> where it.size <= 5

fn editor_of(author: TestClient, place: Place) -> Text {
  shelves = author.send(Server.queue.shelves())
  match place {
    :draft => "/desk/chapters/{shelves.drafts[0].id}"
    :other_draft => "/desk/chapters/{shelves.drafts[1].id}"
    :queued => "/desk/chapters/{shelves.queued[0].entry.id}"
    :out => "/desk/chapters/{shelves.out[0].entry.id}"
    :new => "/desk/chapters/new"
  }
}

// Opens an editor, does that there, and goes to Chapters. A new chapter's title is always "Flood".
fn do_in_editor(author: TestClient, tab: BrowserTab, visit: Visit, writing: Str) {
  editor = editor_of(author, visit.place)
  tab.visit(if visit.deed is :write_in_a_tab_and_close_it { "/desk" } else { editor })
  match visit.deed {
    :look => {}
    :write => tab.type("Text", writing)
    :write_in_a_tab_and_close_it => {
      other = author.open_tab(editor)
      other.type("Text", writing)
      other.close()
    }
    :write_and_undo => {
      before = tab.value("Text")
      tab.type("Text", writing)
      tab.type("Text", before)
    }
    :save if visit.place is :new => {
      tab.type("Title", "Flood")
      tab.type("Text", writing)
      tab.click("Save as a draft")
    }
    :save => tab.click("Save")
    :discard => {
      button = if visit.place is :new { "Discard" } else { "Discard changes" }
      if tab.is_visible(button) { tab.click(button) }
      if tab.is_visible("Yes, discard") { tab.click("Yes, discard") }
    }
  }

  tab.click("Chapters")
  if visit.then_reloads { tab.reload() }
}

test "Chapters leads to just the writing that's unsaved, and Queue asks just if it's that draft's" (
  visits: Visits,
) {
  set_time_limit(5m)
  play(() => {
    author = signed_in("author")
    write_chapters(author, 1, 2)
    start_on(author, "2027-03-01")
    _ = [draft(author, "Ebb"), draft(author, "Slack")]
    noon("03-02")
    tab = author.open_tab("/desk/chapters")
    var unsaved = Map<Place, Text>()
    for i, visit in visits {
      writing: Text = "Rewrite {i}."
      do_in_editor(author, tab, visit, writing)
      match visit.deed {
        :write | :write_in_a_tab_and_close_it => unsaved[visit.place] = writing
        :save | :discard => _ = unsaved.swap_remove(visit.place)
        :look | :write_and_undo => {}
      }

      expect pointed_out(tab).size == unsaved.size
    }

    for place, writing in unsaved {
      tab.click(css("#unsaved a[href='{editor_of(author, place)}']"))
      if tab.is_visible("Continue here") { tab.click("Continue here") }  // It's another tab's.
      expect tab.value("Text") == writing
      tab.click("Chapters")
    }

    tab.click("Queue Ebb")
    expect is_told_of_rewrite(tab) == unsaved.has(:draft)
    expect queued(author).any(it => it.title == "Ebb") == not unsaved.has(:draft)
  })
}
