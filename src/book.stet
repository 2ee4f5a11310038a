// The title page, which anyone may see.
import calls { Edit }
import server/backend { Staff, User }
import ../share/paying
import ./state { Note, PenName, State, Title }

pub data TitlePage { title: Title, pen_name: PenName, blurb: Note, pay_link: Text? = none }

fn TitlePage.new(book: state.Book) -> TitlePage {
  TitlePage {
    title: book.title,
    pen_name: book.pen_name,
    blurb: book.blurb,
    pay_link: book.pay_link,
  }
}

export query title_page(db: State) -> TitlePage by anyone { TitlePage(db.book) }

export mutation update(_: Staff, edit db: State, change: Edit<TitlePage>) -> TitlePage {
  TitlePage { title, pen_name, blurb, pay_link } = change.over(TitlePage(db.book))
  if pay_link is some(link) and paying.href(link) is none {
    fail calls.invalid("Enter a link that begins with https://.", field: "pay_link")
  }

  db.book = state.Book { title, pen_name, blurb, pay_link }
  TitlePage(db.book)
}
