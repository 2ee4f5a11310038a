// What the screens share.
import avatar { Avatar }
import drafts
import icons { Icon }
import router
import widgets/dialog
import widgets/toasts
import widgets/tooltips
import ../../src/account { Me }
import ./discarding { DiscardGuard }
import ./sign_in { SignInAgain }

// Goes around every screen.
pub view Layout(children: view()) {
  live me = await Server.account.me()

  // This shows other people's changes, and opens each chapter when its time comes.
  task live { await Server.follow_changes() }

  <title>"Chapters Ahead"</title>
  if Server.session_ended { <SignInAgain/> }

  // An invisible screen keeps its typing and its scroll position.
  <div class="shell" class.signed-out={Server.session_ended}>
    <TopBar me={@me}/>
    <main class="flow">children() <drafts.UnsavedDrafts/></main>
  </div>
  <DiscardGuard/>
  <dialog.ConfirmDialog/>
  <toasts.ToastList/>
  <tooltips.Tooltips/>

  // The last title wins, and the screen's may be private.
  if Server.session_ended { <title>"Sign in again"</title> }
}

view TopBar(me: Me?) {
  <header>
    <a class="brand" href="/"><Icon name={icons.feather}/>"Chapters Ahead"</a>
    if me?.is_author == true { <AuthorLinks/> }
    <div class="row end">
      if me is some(user) {
        <a class="account-link" href="/account" aria-label="Your account">
          <Avatar name={user.name}/>
          <span class="wide-only">{user.name}</span>
        </a>
      } else if router.segments() != ["sign-in"] {
        <a class="button" href="/sign-in">"Sign in or join"</a>
      }
    </div>
  </header>
}

view AuthorLinks() {
  <nav>
    <NavLink to="/desk"><Icon name={icons.lamp_desk}/>"Desk"</NavLink>
    <NavLink to="/desk/chapters"><Icon name={icons.files}/>"Chapters"</NavLink>
    <NavLink to="/desk/schedule"><Icon name={icons.calendar_days}/>"Schedule"</NavLink>
    <NavLink to="/desk/readers"><Icon name={icons.users}/>"Readers"</NavLink>
    <NavLink to="/"><Icon name={icons.book_open}/>"Book"</NavLink>
  </nav>
}

// A link stays current on the screens below it, so only the first two segments are compared.
view NavLink(to: Href, children: view()) {
  live segments = router.segments()
  live section = @segments[..min(2, @segments.size)].join("/")

  <a href={to} aria-current={if "{to}" == "/{@section}" { "page" }}>
    children()
  </a>
}

// An input and its label. If what's typed is refused, Stet puts the reason after the label, inside
// the div.
pub view Field(label: Str, ...input) {<div><label>{label} <input .../></label></div>}

pub view LastDayField(...input) {
  <div>
    <label>
      "Last day of support (optional)"
      <input name="last_day" type="date" aria-label="Last day of support" .../>
      <small>
        "Support ends when this day does, in your time zone. If it's blank, it goes on."
      </small>
    </label>
  </div>
}

pub view TextArea(label: Str, ...textarea) {
  <div><label>{label} <textarea ...></textarea></label></div>
}
