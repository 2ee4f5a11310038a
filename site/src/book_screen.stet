// The book's front page: what this reader can open, and when they get more.
import icons { Icon }
import ../../share/prose
import ../../src/account
import ../../src/book
import ../../src/reading { Listed }
import ../../src/tiers
import ./layout { Layout }
import ./standing { Ladder, NextChapter }
import ./title_page { TitleBlock }

view BookScreen() at "/" in Layout {
  live me = await Server.account.me()
  live page = await Server.book.title_page()
  live standing = await Server.reading.standing()
  live contents = await Server.reading.contents()
  live ladder = await Server.tiers.ladder()

  <title>{@page.title}</title>
  if @me?.is_author == true {
    <p class="alert as-reader">
      <Icon name={icons.eye}/>
      "This is the book as {@standing.support.tier_name} readers see it. Your other chapters are under Chapters."
    </p>
  }
  <TitleBlock page={@page} may_edit={@me?.is_author == true}/>
  if @standing.support.reach > 0 {
    <WaysIn bookmark={@standing.bookmark} reach={@standing.support.reach}/>
  }
  <div class="book">
    <NextChapter standing={@standing} pay_link={@page.pay_link} class="next"/>
    <section id="contents">
      <h2>"Contents"</h2>
      if @contents.is_empty() { <p class="empty">"The first chapter isn't out yet."</p> }
      <ol>
        for listed in @contents {
          <ContentsRow listed={listed} is_bookmarked={listed.number == @standing.bookmark}/>
        }
      </ol>
    </section>
    if @ladder.size > 1 {
      <Ladder
        rungs={@ladder}
        own_tier_id={@standing.support.tier_id}
        is_visitor={@me is none}
        pay_link={@page.pay_link}
        class="tiers"
      />
    }
  </div>
}

// The bookmark is the last chapter that was opened, which may or may not have been finished.
view WaysIn(bookmark: Int?, reach: Int) {
  <div class="row ways-in">
    if bookmark is some(number) {
      <a class="button" class.primary={number >= reach} href="/read/{number}">
        "Back to chapter {number}"
      </a>
      if number < reach {
        <a class="button primary" href="/read/{number + 1}">"On to chapter {number + 1}"</a>
      }
    } else {
      <a class="button primary" href="/read/1">"Start reading"</a>
      if reach > 1 { <a class="button" href="/read/{reach}">"Latest chapter"</a> }
    }
  </div>
}

view ContentsRow(listed: Listed, is_bookmarked: Bool) {
  <li>
    <a href="/read/{listed.number}">
      <span class="chapter-number">{listed.number}</span>
      <span class="title">{listed.title}</span>
      if is_bookmarked {
        <span class="badge primary"><Icon name={icons.bookmark}/>"Your place"</span>
      }
      <small class="muted">"{prose.minutes_to_read(listed.words)} min"</small>
    </a>
  </li>
}
