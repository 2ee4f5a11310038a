// The title page, which anyone may see.
import calls { Edit }
import server/backend { Staff, User }
import ./state { Note, PenName, State, Title }

pub data TitlePage { title: Title, pen_name: PenName, blurb: Note }

fn TitlePage.new(book: state.Book) -> TitlePage {
  TitlePage { title: book.title, pen_name: book.pen_name, blurb: book.blurb }
}

export query title_page(db: State) -> TitlePage by anyone { TitlePage(db.book) }

export mutation update(_: Staff, edit db: State, change: Edit<TitlePage>) -> TitlePage {
  TitlePage { title, pen_name, blurb } = change.over(TitlePage(db.book))
  db.book = state.Book { title, pen_name, blurb }
  TitlePage(db.book)
}
