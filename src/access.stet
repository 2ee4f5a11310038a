// Who may see what. Whatever is only for an author takes `Staff`, which nobody else can get.
import server/backend { User }
import ./roles { Role }

pub fn is_author(user: User?) -> Bool { user is some(known) and known.role >= Role.author.rank() }
