// The book's front page: what this reader can open, and when they get more.
import ../../share/prose
import ../../src/account
import ../../src/book
import ../../src/reading { Listed }
import ../../src/tiers
import ./layout { Layout }
import ./standing { Ladder, NextChapter }
import ./title_page { TitleBlock }

view BookScreen() at "/" in Layout {
  live me = await Server.account.me()
  live page = await Server.book.title_page()
  live standing = await Server.reading.standing()
  live contents = await Server.reading.contents()
  live ladder = await Server.tiers.ladder()

  <title>{@page.title}</title>
  <TitleBlock page={@page} may_edit={@me?.is_author == true}/>
  if not @contents.is_empty() {
    <div class="row ways-in"><a class="button primary" href="/read/1">"Start reading"</a></div>
  }
  <div class="book">
    <NextChapter standing={@standing} class="next"/>
    <section id="contents">
      <h2>"Contents"</h2>
      if @contents.is_empty() { <p class="empty">"The first chapter isn't out yet."</p> }
      <ol>
        for listed in @contents { <ContentsRow listed={listed}/> }
      </ol>
    </section>
    if @ladder.size > 1 {
      <Ladder
        rungs={@ladder}
        own_tier_id={@standing.tier_id}
        is_visitor={@me is none}
        class="tiers"
      />
    }
  </div>
}

view ContentsRow(listed: Listed) {
  <li>
    <a href="/read/{listed.number}">
      <span class="chapter-number">{listed.number}</span>
      <span class="title">{listed.title}</span>
      <small class="muted">"{prose.minutes_to_read(listed.words)} min"</small>
    </a>
  </li>
}
