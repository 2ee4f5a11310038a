import test_tabs { BrowserTab, css }
import server/scenarios { TestClient, wait }
import ./helpers { draft, note_field, save_elsewhere, signed_in, start_on }
import ./main { play }
import ./queue

with scenarios, test_tabs

test "the author writes a draft, previews it, edits it and deletes it" {
  play(() => {
    tab = signed_in("author").open_tab("/desk/chapters")
    tab.click("New chapter")
    tab.type("Title", "Low Tide")
    tab.type("Text", "The sea *left*.\n* * *\nIt came back.")
    expect tab.is_visible("6 words")
    tab.click("Preview")
    expect tab.texts(css(".prose p")) == ["The sea left.", "It came back."]
    expect tab.texts(css(".prose em")) == ["left"]
    tab.click("Save as a draft")
    expect tab.texts(css("#drafts .chapter > *")) == ["Low Tide", "6 words"]

    tab.click("Low Tide")
    tab.type("Text", "Gone.")
    tab.click("Save")
    expect tab.texts(css("#drafts .chapter > *")) == ["Low Tide", "1 word"]
    tab.click("Delete Low Tide")
    tab.click("Delete")
    expect tab.count(css("#drafts li")) == 0
  })
}

test "her stars reach readers just as the preview shows them" {
  play(() => {
    author = signed_in("author")
    tab = author.open_tab("/desk/chapters/new")
    tab.type("Title", "Low Tide")
    tab.type("Text", "5*3*2\n***\n*What the f*ck*, she thought. **No**.")
    tab.click("Preview")
    if each(true, false) {
      tab.click("Queue as chapter 1")
      start_on(author, "2027-03-01")
      wait(25h)
      tab.visit("/read/1")
    }

    expect tab.texts(css(".prose p")) == ["5*3*2", "What the f*ck, she thought. **No**."]
    expect tab.texts(css(".prose em")) == ["What the f*ck"] and tab.count(css(".prose hr")) == 1
  })
}

test "a chapter survives a reload, and is saved once whatever the network does" {
  play(() => {
    author = signed_in("author")
    tab = author.open_tab("/desk/chapters/new")
    tab.type("Title", "Low Tide")
    tab.type("Text", "The sea left.")
    tab.reload()
    expect tab.value("Text") == "The sea left."
    tab.set_network(
      each(:lost_request(1), :lost_reply(1), :repeat(5s)),
      only: "/_calls/chapters/add",
    )
    tab.click("Save as a draft")
    wait(45s)
    expect author.send(Server.queue.shelves()).drafts.map(it => it.title) == ["Low Tide"]
  })
}

test "the editor asks before it discards changes, and not if there are none" {
  play(() => {
    author = signed_in("author")
    written = Manuscript { title: "Ebb", text: "The sea left.", note: "Thanks." }
    author.send(Server.chapters.add(written, false))
    tab = author.open_tab("/desk/chapters")
    tab.click("Ebb")
    tab.type(note_field, "See you on Friday.")
    tab.click("Discard changes")
    tab.click("Keep writing")
    expect tab.value(note_field) == "See you on Friday."

    tab.click("Discard changes")
    tab.click("Yes, discard")
    expect tab.address() == "/desk/chapters"
    tab.click("Ebb")
    expect tab.value(note_field) == "Thanks."
    tab.click("Discard changes")
    expect tab.address() == "/desk/chapters" and tab.count(css("dialog")) == 0
  })
}

test "any difference from the saved chapter is a change, and one that's typed back isn't" {
  play(() => {
    author = signed_in("author")
    tab = author.open_tab("/desk/chapters/{draft(author, "Ebb").id}")
    field = each("Title", "Text", note_field)
    saved = tab.value(field)
    tab.type(field, each(" ", "{saved} "))
    if each(true, false) { tab.reload() }
    tab.click("Discard changes")
    tab.click("Keep writing")

    tab.type(field, saved)
    tab.click("Discard changes")
    expect tab.address() == "/desk/chapters"
  })
}

test "the editor asks before it discards typing that it has brought back" {
  play(() => {
    tab = signed_in("author").open_tab("/desk/chapters/new")
    tab.type("Text", "The sea left.")
    tab.reload()
    tab.click("Discard")
    tab.click("Keep writing")
    expect tab.value("Text") == "The sea left."

    tab.click("Discard")
    tab.click("Yes, discard")
    expect tab.value("Text") == ""
    tab.reload()
    expect tab.value("Text") == ""
  })
}

// Returns her tab, which offers the choice between her version of `field` and "The tide left."
fn at_odds(author: TestClient, id: Text, field: Str, hers: Str) -> BrowserTab {
  tab = author.open_tab("/desk/chapters/{id}")
  tab.type(field, hers)
  save_elsewhere(author, id, theirs => match field {
    "Title" => theirs.title = "The tide left."
    "Text" => theirs.text = "The tide left."
    else => theirs.note = "The tide left."
  })

  tab.click("Save")
  tab
}

test "“Use theirs” asks first, and after a no her typing and the choice both stay" {
  play(() => {
    author = signed_in("author")
    (id, field) = (draft(author, "Ebb").id, each("Title", "Text", note_field))
    hers = if field == "Title" { "Flood" } else { "The sea left.\nIt came back." }
    tab = at_odds(author, id, field, hers)
    theirs = author.send(Server.chapters.manuscript(id))
    tab.click("Use theirs")
    expect tab.value(field) == hers
    tab.click("Keep writing")
    expect tab.value(field) == hers and tab.is_visible("Keep mine")
    if each(true, false) {
      tab.reload()
      expect tab.value(field) == hers
      tab.click("Save")
    }

    tab.click("Use theirs")
    tab.click("Yes, discard")
    expect tab.value(field) == "The tide left." and not tab.is_visible("Keep mine")
    expect author.send(Server.chapters.manuscript(id)) == theirs
  })
}

test "“Keep mine” asks nothing, and Save then saves her writing" {
  play(() => {
    author = signed_in("author")
    id = draft(author, "Ebb").id
    tab = at_odds(author, id, "Text", "The sea left.\nIt came back.")
    tab.click("Keep mine")
    tab.click("Save")
    expect author.send(Server.chapters.manuscript(id)).text == "The sea left.\nIt came back."
  })
}

type Detour = stayed | reloaded | came_back | opened_another_tab | previewed | deleted_elsewhere

// Returns the tab that she ends up in.
fn after_detour(author: TestClient, tab: BrowserTab, entry: Entry) -> BrowserTab {
  match each(Detour.all) {
    :stayed => {}
    :reloaded => tab.reload()
    :came_back => {
      tab.click("Schedule")
      tab.back()
    }
    :opened_another_tab => return author.open_tab(tab.address())
    :previewed => tab.click("Preview")
    :deleted_elsewhere => author.send(Server.chapters.delete(Seen.of(entry)))
  }

  tab
}

// This finds the buttons on the screen, so it covers Stet's own, and any that are added later. It
// says no to any question.
fn expect_no_button_to_lose(writing: Str, author: TestClient, tab: BrowserTab) {
  address = tab.address()
  tab.click(css("main button", text: each(tab.texts(css("main button")))))
  if tab.count(css("dialog")) > 0 { tab.press("escape") }

  shelves = author.send(Server.queue.shelves())
  entries = shelves.drafts + shelves.queued.map(placed => placed.entry)
  saved = entries.map(it => author.send(Server.chapters.manuscript(it.id)))
  tab.visit(address)
  expect saved.any(it => [it.title[..], it.text, it.note].has(writing))
    or tab.screen().contains(writing)
}

test "no button in the editor loses her writing, unless she says yes" {
  set_time_limit(5m)
  play(() => {
    author = signed_in("author")
    (entry, is_new) = (draft(author, "Ebb"), each(true, false))
    first = author.open_tab("/desk/chapters/{if is_new { "new" } else { entry.id }}")
    first.type("Title", each("Flood", ""))  // With no title, it can't be saved.
    first.type("Text", "It came back.")
    tab = after_detour(author, first, entry)
    wait(5s)
    expect_no_button_to_lose("It came back.", author, tab)
  })
}

test "nor does any once a save has met someone else's change to the same part" {
  set_time_limit(5m)
  play(() => {
    author = signed_in("author")
    first =
      at_odds(author, draft(author, "Ebb").id, each("Title", "Text", note_field), "It came back.")
    tab = after_detour(author, first, author.send(Server.queue.shelves()).drafts[0])
    wait(5s)
    if tab.is_visible("Continue here") { tab.click("Continue here") }
    if tab.is_visible("Save") { tab.click("Save") }
    wait(5s)
    expect_no_button_to_lose("It came back.", author, tab)
  })
}

// While a dialog covers the form, Stet repeats the form's messages over it, with their buttons.
test "nor does one that she can still reach while she's being asked" {
  play(() => {
    author = signed_in("author")
    tab = at_odds(author, draft(author, "Ebb").id, "Text", "It came back.")
    tab.click(each("Use theirs", "Discard changes"))
    choices = tab.texts(css("#notices button")).filter(label => label != "Dismiss")
    expect choices.has("Use theirs")
    tab.click(css("#notices button", text: each(choices)))
    while tab.count(css("dialog")) > 0 { tab.press("escape") }
    expect tab.value("Text") == "It came back."
  })
}

test "an out-of-date screen can't overwrite or delete newer work" {
  play(() => {
    author = signed_in("author")
    seen = draft(author, "Low Tide")
    was = author.send(Server.chapters.manuscript(seen.id))
    newer = Manuscript { ..was, text: "A better five word text." }
    _ = author.send(Server.chapters.update(seen.id, Edit.of(was, newer)))

    stale = Edit.of(was, Manuscript { ..was, text: "Worse." })
    expect author.send(Server.chapters.update(seen.id, stale)) fails e
      and e.code == "changed_elsewhere"
    expect author.send(Server.chapters.delete(Seen.of(seen))) fails e
      and e.code == "changed_elsewhere"
    expect author.send(Server.chapters.manuscript(seen.id)) == newer
  })
}

test "the longest chapter can be saved and edited, in any script" {
  play(() => {
    author = signed_in("author")
    was = Manuscript { title: "Long", text: "𠮷".repeat(120_000) }
    author.send(Server.chapters.add(was, false))
    id = author.send(Server.queue.shelves()).drafts[0].id
    edited = Manuscript { ..was, text: "𠮟".repeat(120_000) }
    expect author.send(Server.chapters.update(id, Edit.of(was, edited))) == edited
  })
}
