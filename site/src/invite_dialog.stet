// Inviting someone by email, who can then be put in a tier before they've accepted.
import widgets/dialog { Dialog }
import widgets/toasts
import ../../src/people
import ../../src/roles { Role }
import ./layout { Field }

pub view InviteDialog(on.close) {
  <Dialog aria-label="Invite someone" on.close={on.close()}>
    <form
      on.submit={
        await Server.people.invite(form)
        toasts.show("The invitation is on its way.", kind: :success)
        on.close()
      }
    >
      <h2>"Invite someone"</h2>
      <Field label="Their name" name="name" required autocomplete="off"/>
      <Field label="Their email" name="email" type="email" required autocomplete="off"/>
      <label>
        "Their role"
        <select name="role">
          for role in Role.all { <option value={role}>{role.name}</option> }
        </select>
      </label>
      <p class="muted">
        "A reader starts out free, and you can give them a tier straight away. An author sees every chapter, and can do all that you can."
      </p>
      <footer>
        <button type="button" on.click={on.close()}>"Cancel"</button>
        <button class="primary">"Invite"</button>
      </footer>
    </form>
  </Dialog>
}
