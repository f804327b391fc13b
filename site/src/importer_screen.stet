// One importer, as an agent sees it.
import editing { Draft }
import ../../src/importers
import ../../src/state { Name }
import ./forms { Field, FormButtons, FormDialog }
import ./layout { Shell }
import ./terms_screen { TermsCards }

view ImporterScreen(id: Text) at "/importers/{id}" in Shell {
  live name = await Server.importers.name_of(id)
  var is_renaming = false

  <title>{@name}</title>
  <header>
    <h1>{@name}</h1>
    <button class="ghost" on.click={@is_renaming = true}>"Rename"</button>
  </header>
  <TermsCards importer_id={id} may_edit={true}/>
  if @is_renaming {
    <RenameForm id={id} name={@name} on.close={@is_renaming = false}/>
  }
}

view RenameForm(id: Str, name: Name, on.close) {
  var draft = Draft.of(name)

  <FormDialog title="Rename the importer" on.close={on.close()}>
    <form
      edits={edit @draft}
      key={id}
      on.submit={
        await Server.importers.rename(id, form)
        on.close()
      }
    >
      <Field label="Company name" value={edit @draft} required/>
      <FormButtons submit="Save" on.cancel={on.close()}/>
    </form>
  </FormDialog>
}
