// Inviting someone, correcting their name, and saying which invitations have been withdrawn.
import editing { Draft }
import widgets/dialog { Dialog }
import widgets/toasts
import ../../src/account { UserName }
import ../../src/people { Withdrawn }
import ../../src/roles { Role }
import ./layout { Field, role_title }

pub view InviteDialog(is_admin: Bool, on.close) {
  <Dialog aria-label="Invitation" on.close={on.close()}>
    <form
      on.submit={
        await Server.people.invite(form)
        toasts.show("The invitation is on its way.", kind: :success)
        await on.close()
      }
    >
      <h2>"Invite someone"</h2>
      <Field
        label="Their name"
        hint="If two people share a name, add a collar number."
        name="name"
        required
        autocomplete="off"
      />
      <Field label="Their email" name="email" type="email" required autocomplete="off"/>
      <label>
        "Their role"
        <select name="role">
          for role in Role.all.filter(it => is_admin or it is :officer) key role {
            <option value={role}>{role_title(role)}</option>
          }
        </select>
      </label>
      if is_admin {
        <p class="muted">"An admin can demote or disable any other admin, including you."</p>
      }
      <footer>
        <button type="button" on.click={on.close()}>"Cancel"</button>
        <button class="primary">"Send the invitation"</button>
      </footer>
    </form>
  </Dialog>
}

pub view RenameDialog(id: Text, name: UserName, on.close) {
  var draft = Draft.of(name)

  <Dialog aria-label="Rename" on.close={on.close()}>
    <form
      edits={edit @draft}
      key={id}
      on.submit={
        await Server.people.rename(id, form)
        await on.close()
      }
    >
      <h2>"Change a name"</h2>
      <Field label="Their name" value={edit @draft} required autocomplete="off"/>
      <footer>
        <button type="button" on.click={on.close()}>"Cancel"</button>
        <button class="primary">"Save"</button>
      </footer>
    </form>
  </Dialog>
}

pub view WithdrawnDialog(withdrawn: [Withdrawn], on.close) {
  <Dialog aria-label="Withdrawn invitations" on.close={on.close()}>
    <form on.submit={on.close()}>
      <h2>"{withdrawn.size.with_noun("invitation has", "invitations have")} been withdrawn"</h2>
      <p>
        "An invitation ends when its sender could no longer send it. Invite again anyone who should still join."
      </p>
      <ul class="list withdrawn">
        for invitee in withdrawn {
          <li><div>{invitee.name}<small>{invitee.email}</small></div>{role_title(invitee.role)}</li>
        }
      </ul>
      <footer><button class="primary">"OK"</button></footer>
    </form>
  </Dialog>
}
