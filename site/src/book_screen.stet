// The book's front page.
import ../../src/account
import ../../src/book
import ./layout { Layout }
import ./title_page { TitleBlock }

view BookScreen() at "/" in Layout {
  live me = await Server.account.me()
  live page = await Server.book.title_page()

  <title>{@page.title}</title>
  <TitleBlock page={@page} may_edit={@me?.is_author == true}/>
}
