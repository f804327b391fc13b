// Inviting someone, and changing their role or the importer that they work for.
import widgets/toasts
import ../../src/people { Person }
import ../../src/roles { Role }
import ./forms { Field, FormButtons, FormDialog, ImporterField }

pub view InviteForm(is_admin: Bool, on.close) {
  <FormDialog title="New invitation" on.close={on.close()}>
    <form
      on.submit={
        await Server.people.invite(form)
        toasts.show("They'll get an email with a link to choose a password.", kind: :success)
        on.close()
      }
    >
      <Field label="Their name" name="name" required autocomplete="off"/>
      <Field label="Their email" name="email" type="email" required autocomplete="off"/>
      <RoleFields initial={:importer} is_admin={is_admin}/>
      <FormButtons submit="Invite" on.cancel={on.close()}/>
    </form>
  </FormDialog>
}

pub view RoleForm(person: Person, on.close) {
  <FormDialog title="{person.name}'s role" on.close={on.close()}>
    <form
      on.submit={
        await Server.people.set_role(person.id, form)
        on.close()
      }
    >
      <RoleFields initial={person.role} is_admin={true}/>
      <FormButtons submit="Save" on.cancel={on.close()}/>
    </form>
  </FormDialog>
}

view RoleFields(initial: Role, is_admin: Bool) {
  var chosen = initial

  <label>
    "Their role"
    <select name="role" value={edit @chosen}>
      for role in Role.all.filter(it => is_admin or it is :importer) key role {
        <option value={role}>{role.label}</option>
      }
    </select>
  </label>
  match @chosen {
    :importer => <ImporterField label="Works for"/>
    :agent => <p class="muted">"An agent sees every importer, and records landings and returns."</p>
    :admin => <p class="muted">"An admin can demote or disable any other admin, including you."</p>
  }
}
