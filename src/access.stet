// Who may see what. Whatever is only for an author takes `Staff`, which nobody else can get.
import calls
import server/backend { Staff, User }
import server/private_rows
import ./roles { Role }
import ./state { ChapterTable, chapter_owner }

pub fn is_author(user: User?) -> Bool { user is some(known) and known.role >= Role.author.rank() }

// An author may see any chapter, whether or not it's out.
pub fn for_author<T: Owned + Copy>(_: Staff, chapters: ChapterTable<T>, id: Str) -> T {
  unlocked(chapters, id) else fail calls.not_found("That chapter has been deleted.")
}

fn unlocked<T: Owned + Copy>(chapters: ChapterTable<T>, id: Str) -> T? {
  row = try chapters.get(id)
  copy row.read(private_rows.read_as(chapter_owner))
}
