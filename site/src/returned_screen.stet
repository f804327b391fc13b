// The containers that came back in a range of days, and what each cost in the end.
import locale
import time { Date }
import extra/data_table { Column, DataTable }
import ../../src/account
import ../../src/containers { Statement }
import ../../src/harbor
import ../../src/port_settings { Currency }
import ../../src/summaries { Summary }
import ./container_parts { ContainerName, Stat, kind_column }
import ./layout { Shell }
import ./spreadsheet { DownloadButton }
import ./table_parts { Amount, columns_for, importer_column }
import ./wording { currency_code, money }

view ReturnedScreen(edit since: Date? = none, edit until: Date? = none) at "/returned" in Shell {
  live me = await Server.account.me()
  live statement = await Server.containers.returned(@since, @until)
  live settings = await Server.harbor.settings()
  live table = data_table.table(
    @statement.containers,
    it => it.id,
    columns(@me.is_agent),
    default_sort: "-returned",
  )

  // The totals and the download follow the table's search and filters.
  live listed = @table.matching_rows()

  <title>"Returned"</title>
  <header>
    <hgroup>
      <h1>"Returned containers"</h1>
      <p>"{locale.date(@statement.first)} to {locale.date(@statement.last)}"</p>
    </hgroup>
    <div class="pair">
      <label>"From" <input type="date" value={edit @since}/></label>
      <label>"To" <input type="date" value={edit @until}/></label>
    </div>
  </header>
  <dl class="stats">
    <Stat label="Containers" value="{@listed.size}"/>
    <Stat label="Back within their free days" value="{@listed.count(it => it.charged_days == 0)}"/>
    <Stat label="Total charges" value={money(@listed.sum(it => it.charges), @settings.currency)}/>
  </dl>
  <DataTable
    table={@table}
    label="Returned containers"
    empty="No containers came back on those days."
  >
    view cell(summary, field) {
      match field {
        "number" => <ContainerName summary={summary} class="row-link"/>
        "landed" => "{locale.date(summary.landed)}"
        "returned" => if summary.returned is some(date) { {locale.date(date)} }
        "charges" => <Amount value={summary.charges} currency={@settings.currency}/>
        else => "{@table.cell_text(summary, field)}"
      }
    }
    view buttons() {
      <DownloadButton
        disabled={@listed.is_empty()}
        on.click={download(@listed, @statement, @settings.currency)}
      />
    }
  </DataTable>
}

fn columns(is_agent: Bool) -> List<Column> {
  all = [
    data_table.column("number", "Container", also_shows: ["vessel", "kind"]),
    kind_column(),
    importer_column("importer"),
    data_table.column("landed", "Landed"),
    data_table.column("returned", "Returned"),
    data_table.column("charged_days", "Days late"),
    data_table.column("charges", "Charges"),
  ]
  columns_for(is_agent, all)
}

fn download(listed: [Summary], statement: Statement, currency: Currency) {
  headings: List<Text> = [
    "Container",
    "Importer",
    "Kind",
    "Vessel",
    "Landed",
    "Returned",
    "Days late",
    "Charges ({currency_code(currency)})",
  ]
  name = "returned-{statement.first}-to-{statement.last}.csv"
  spreadsheet.download(name, [:general, :words, :words, :words], headings, listed.filter_map(cells))
}

fn cells(row: Summary) -> List<Text>? {
  returned = try row.returned
  [
    row.number,
    row.importer,
    row.kind.label,
    row.vessel,
    "{row.landed}",
    "{returned}",
    "{row.charged_days}",
    "{row.charges}",
  ]
}
