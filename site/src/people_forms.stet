// Inviting someone, and changing their role or the importer that they work for.
import editing { Draft }
import widgets/toasts
import ../../src/people { Person, Position }
import ../../src/roles { Role }
import ./forms { Field, FormButtons, FormDialog, ImporterField }

pub view InviteForm(is_admin: Bool, on.close) {
  var draft = Draft.of(Position { role: :importer })

  <FormDialog title="New invitation" on.close={on.close()}>
    <form
      edits={edit @draft}
      key={1}
      on.submit={
        await Server.people.invite(form)
        toasts.show("They'll get an email with a link to choose a password.", kind: :success)
        on.close()
      }
    >
      <Field label="Their name" name="name" required autocomplete="off"/>
      <Field label="Their email" name="email" type="email" required autocomplete="off"/>
      <RoleFields position={edit @draft} is_admin={is_admin}/>
      <FormButtons submit="Invite" on.cancel={on.close()}/>
    </form>
  </FormDialog>
}

pub view RoleForm(person: Person, on.close) {
  var draft = Draft.of(person.position)

  <FormDialog title="{person.name}'s role" on.close={on.close()}>
    <form
      edits={edit @draft}
      key={person.id}
      on.submit={
        await Server.people.set_position(person.id, form)
        on.close()
      }
    >
      <RoleFields position={edit @draft} is_admin={true}/>
      <FormButtons submit="Save" on.cancel={on.close()}/>
    </form>
  </FormDialog>
}

view RoleFields(edit position: Draft<Position>, is_admin: Bool) {
  <label>
    "Their role"
    <select value={edit @position.role}>
      for role in Role.all.filter(it => is_admin or it is :importer) key role {
        <option value={role}>{role.label}</option>
      }
    </select>
  </label>
  match @position.role.value() else :importer {
    :importer => <ImporterField label="Works for" value={edit @position.importer_id}/>
    :agent => <p class="muted">"An agent sees every importer, and records landings and returns."</p>
    :admin => <p class="muted">"An admin can demote or disable any other admin, including you."</p>
  }
}
