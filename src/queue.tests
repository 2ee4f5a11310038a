import test_tabs { css }
import server/scenarios { TestClient }
import ./account { signed_in }
import ./chapters { Manuscript, draft }
import ./main { play }

with scenarios, test_tabs

// Queues chapters called "Part 1" and so on.
pub fn write_chapters(author: TestClient, from: Int, to: Int) {
  for n in from..=to {
    written = Manuscript { title: "Part {n}", text: "The text of part {n}." }
    author.send(Server.chapters.add(written, true))
  }
}

pub fn queued(author: TestClient) -> List<Entry> {
  author.send(Server.queue.shelves()).queued.map(placed => placed.entry)
}

test "the author queues chapters, reorders them and takes one out" {
  play(() => {
    author = signed_in("author")
    write_chapters(author, 1, 1)
    _ = draft(author, "Ebb")
    tab = author.open_tab("/desk/chapters/new")
    tab.type("Title", "Flood")
    tab.type("Text", "It came back.")
    tab.click("Queue as chapter 2")
    tab.click("Queue Ebb")
    expect tab.texts(css("#queue a")) == ["Part 1", "Flood", "Ebb"]
    expect tab.count(css("#drafts li")) == 0

    tab.press_in(css("#queue li:last-child button:first-child"), "space")
    tab.press("arrowup")
    tab.press("space")
    expect queued(author).map(it => it.title) == ["Part 1", "Ebb", "Flood"]

    tab.click("Move Part 1 to drafts")
    expect tab.texts(css("#queue .chapter-number, #queue a")) == ["1", "Ebb", "2", "Flood"]
    expect tab.texts(css("#drafts a")) == ["Part 1"]
  })
}

test "a screen that's behind can't queue a chapter twice, or delete a queued one" {
  play(() => {
    author = signed_in("author")
    seen = Seen.of(draft(author, "Ebb"))
    author.send(Server.queue.add(seen))
    author.send(Server.queue.add(seen))
    expect author.send(Server.chapters.delete(seen)) fails e
      and e.message == "Only a draft can be deleted, and that chapter has been queued."
    expect author.send(Server.queue.move(seen.value.id, "gone")) fails e
      and e.message.starts_with("The queue has changed")
    expect queued(author).size == 1
  })
}
