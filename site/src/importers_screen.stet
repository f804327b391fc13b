// The agents' list of importers.
import icons { Icon }
import router
import extra/data_table { DataTable }
import ../../src/harbor
import ../../src/importers
import ./forms { Field, FormButtons, FormDialog }
import ./layout { Shell }
import ./table_parts { Amount }

view ImportersScreen() at "/importers" in Shell {
  live importers = await Server.importers.overview()
  live settings = await Server.harbor.settings()
  live columns = [
    data_table.column("name", "Importer"),
    data_table.column("out", "Containers out"),
    data_table.column("late", "Past their free days"),
    data_table.column("tomorrow", "Tomorrow"),
    data_table.column("charges", "So far"),
  ]
  live table = data_table.table(@importers, it => it.id, @columns, default_sort: "name")
  var is_adding = false

  <title>"Importers"</title>
  <header>
    <h1>"Importers"</h1>
    <button class="primary" on.click={@is_adding = true}>
      <Icon name={icons.plus}/>"Add importer"
    </button>
  </header>
  <DataTable
    table={@table}
    label="Importers"
    empty="Add an importer, set its terms, and then invite its people."
  >
    view cell(importer, field) {
      match field {
        "name" => <div class="row">
          <a class="row-link" href="/importers/{importer.id}">{importer.name}</a>
          if not importer.has_terms { <span class="badge warning">"No terms yet"</span> }
        </div>
        "tomorrow" => <Amount value={importer.tomorrow} currency={@settings.currency}/>
        "charges" => <Amount value={importer.charges} currency={@settings.currency}/>
        else => "{@table.cell_text(importer, field)}"
      }
    }
  </DataTable>
  if @is_adding { <NewImporter on.close={@is_adding = false}/> }
}

view NewImporter(on.close) {
  <FormDialog title="New importer" on.close={on.close()}>
    <form
      on.submit={
        id = await Server.importers.add(form)
        router.push("/importers/{id}")
      }
    >
      <Field label="Company name" name="name" required autocomplete="off"/>
      <FormButtons submit="Add" on.cancel={on.close()}/>
    </form>
  </FormDialog>
}
