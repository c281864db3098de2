// Inviting someone, and choosing a manager's store.
import editing { Draft }
import widgets/dialog
import widgets/toasts
import ../../share/chain { Store }
import ../../src/managers
import ../../src/people { Person }
import ../../src/roles { Role }
import ./layout { Field }

pub table role_label(role: Role) -> Str {
  :manager => "Manager"
  :author  => "Author"
  :admin   => "Admin"
}

pub view InviteDialog(stores: [Store], is_admin: Bool, on.close) {
  var role = Role.manager

  <dialog.Dialog aria-label="Invite someone" on.close={on.close()}>
    <form
      on.submit={
        await Server.people.invite(form)
        toasts.show("They'll get an email with a link to choose a password.", kind: :success)
        on.close()
      }
    >
      <h2>"Invite someone"</h2>
      <Field label="Their name" name="name" required autocomplete="off"/>
      <Field label="Their email" name="email" type="email" required autocomplete="off"/>
      <label>
        "Their role"
        <select name="role" value={edit @role}>
          for it in Role.all.filter(it => is_admin or it is :manager) key it {
            <option value={it.name}>{role_label(it)}</option>
          }
        </select>
      </label>
      <fieldset name="store">
        if @role is :manager {
          <label>"Their store" <select name="store"><StoreOptions stores={stores}/></select></label>
          <small class="muted">
            "If you're inviting them again, leave this to keep their store."
          </small>
        }
      </fieldset>
      if @role is :admin {
        <p class="muted">"An admin can demote or disable any other admin, including you."</p>
      }
      <footer>
        <button type="button" on.click={on.close()}>"Cancel"</button>
        <button class="primary">"Invite"</button>
      </footer>
    </form>
  </dialog.Dialog>
}

pub view StoreDialog(person: Person, stores: [Store], on.close) {
  var draft = Draft.of(person.store)

  <dialog.Dialog aria-label="{person.name}'s store" on.close={on.close()}>
    <form
      edits={edit @draft}
      key={person.id}
      on.submit={
        await Server.managers.set_store(person.id, form)
        on.close()
      }
    >
      <h2>"{person.name}'s store"</h2>
      <label>"Store" <select value={edit @draft}><StoreOptions stores={stores}/></select></label>
      <p class="muted">"They'll be asked to acknowledge any memo that reads differently there."</p>
      <footer>
        <button type="button" on.click={on.close()}>"Cancel"</button>
        <button class="primary">"Save"</button>
      </footer>
    </form>
  </dialog.Dialog>
}

view StoreOptions(stores: [Store]) {
  <option value="">"No store"</option>
  for store in stores { <option value="{store.number}">{store.label()}</option> }
}
