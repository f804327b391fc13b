// The agents' list of importers.
import icons { Icon }
import ./forms { Field, FormButtons, FormDialog }
import ./layout { Shell }
import ../../src/importers

view ImportersScreen() at "/importers" in Shell {
  live importers = await Server.importers.names()
  var is_adding = false

  <title>"Importers"</title>
  <header>
    <h1>"Importers"</h1>
    <button class="primary" on.click={@is_adding = true}>
      <Icon name={icons.plus}/>"Add importer"
    </button>
  </header>
  <ul class="list">
    for importer in @importers {
      <li><a href="/importers/{importer.id}">{importer.name}</a></li>
    }
  </ul>
  if @is_adding { <NewImporter on.close={@is_adding = false}/> }
}

view NewImporter(on.close) {
  <FormDialog title="New importer" on.close={on.close()}>
    <form
      on.submit={
        _ = await Server.importers.add(form)
        on.close()
      }
    >
      <Field label="Company name" name="name" required autocomplete="off"/>
      <FormButtons submit="Add" on.cancel={on.close()}/>
    </form>
  </FormDialog>
}
