// The containers that agents have removed, and who removed each. Only agents can open this.
import locale
import extra/data_table { DataTable }
import ../../src/removals
import ./layout { Shell }

view RemovedScreen() at "/removed" in Shell {
  live removed = await Server.removals.list()
  live columns = [
    data_table.column("number", "Container", cell_class: "container"),
    data_table.column("importer", "Importer", filter: true, cell_class: "importer"),
    data_table.column("landed", "Landed", cell_class: "landed"),
    data_table.column("agent", "Removed by"),
    data_table.column("at", "When"),
  ]
  live table = data_table.table(@removed, it => it.id, @columns)

  <title>"Removed"</title>
  <header>
    <hgroup>
      <h1>"Removed containers"</h1>
      <p>"Nothing is owed for these. The latest removal is first."</p>
    </hgroup>
  </header>
  <DataTable table={@table} label="Removed containers" empty="No containers have been removed.">
    view cell(removal, field) {
      match field {
        "landed" => "{locale.date(removal.landed)}"
        "at" => "{locale.date_time(removal.at)}"
        else => "{@table.cell_text(removal, field)}"
      }
    }
  </DataTable>
}
