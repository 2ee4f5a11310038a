// One chapter, or the date on which it opens.
import icons { Icon }
import storage
import ../../share/prose
import ../../src/account
import ../../src/book
import ../../src/reading { Chapter }
import ./chapter_text { ChapterText }
import ./layout { Layout }
import ./standing { Waiting }

// The size of a chapter's text, in pixels. The device remembers it.
const smallest_text = 15
const largest_text = 29
live text_size = storage.slot("text size", 19)

view ReadingScreen(number: Int) at "/read/{number}" in Layout {
  live me = await Server.account.me()
  live page = await Server.book.title_page()
  live opening = await Server.reading.chapter(number)

  task keep_place {
    run while @me is not none and @opening is :open(_)

    // A bookmark that can't be saved isn't worth interrupting the story for.
    await Server.reading.set_bookmark(number) catch _ {}
  }

  <title>"Chapter {number} · {@page.title}"</title>
  <article class="reading" style.--reading-size="{@text_size.value}px">
    <div class="top">
      <a class="back" href="/"><Icon name={icons.arrow_left}/>{@page.title}</a>
      if @opening is :open(_) { <TextSizeButtons/> }
    </div>
    match @opening {
      :open(chapter) => <OpenChapter number={number} chapter={chapter} pay_link={@page.pay_link}/>
      :shut(wait, on_renewal) => {
        <div class="card stack shut">
          <Icon name={icons.lock_keyhole}/>
          <Waiting number={number} wait={wait} on_renewal={on_renewal} pay_link={@page.pay_link}/>
          if @me is none {
            <a href="/sign-in?chapter={number}">"Supporters can sign in to read ahead"</a>
          }
        </div>
      }
    }
  </article>
}

view TextSizeButtons() {
  live size = @text_size.value

  <button
    class="ghost icon"
    aria-label="Smaller text"
    data-tip="Smaller text"
    disabled={@size <= smallest_text}
    on.click={@text_size.set(@size - 2)}
  >
    <Icon name={icons.a_arrow_down}/>
  </button>
  <button
    class="ghost icon"
    aria-label="Larger text"
    data-tip="Larger text"
    disabled={@size >= largest_text}
    on.click={@text_size.set(@size + 2)}
  >
    <Icon name={icons.a_arrow_up}/>
  </button>
}

view OpenChapter(number: Int, chapter: Chapter, pay_link: Text?) {
  <hgroup>
    <p class="eyebrow">"Chapter {number}"</p>
    <h1>{chapter.title}</h1>
    <p class="muted">"{prose.minutes_to_read(chapter.words)} min read"</p>
  </hgroup>
  <ChapterText text={chapter.text} note={chapter.note}/>
  if chapter.next is some(wait) {
    <div class="card shut">
      <Waiting number={number + 1} wait={wait} on_renewal={chapter.on_renewal} pay_link={pay_link}/>
    </div>
  }
  <nav class="row" aria-label="Chapters">
    if number > 1 {
      <a class="button" href="/read/{number - 1}">
        <Icon name={icons.chevron_left}/>"Previous chapter"
      </a>
    }
    if chapter.next is none {
      <a class="button primary end" href="/read/{number + 1}">
        "Next chapter"
        <Icon name={icons.chevron_right}/>
      </a>
    }
  </nav>
}
