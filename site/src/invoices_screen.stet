// The invoices and credit notes that have been issued, and for agents, what hasn't been yet.
import fields
import icons { Icon }
import locale
import extra/data_table { Column, DataTable }
import ../../src/account
import ../../src/harbor
import ../../src/invoices { Listed }
import ../../src/invoicing
import ../../src/port_settings { Currency }
import ./layout { Shell }
import ./spreadsheet { DownloadButton }
import ./table_parts { Amount, columns_for, importer_column }
import ./wording { currency_code, invoice_kind, invoice_name }

// The search reads a row's fields, so its name has to be one.
data Row { name: Text, invoice: Listed }

Row is fields.Fields

view InvoicesScreen() at "/invoices" in Shell {
  live me = await Server.account.me()
  live all = await Server.invoices.list()
  live settings = await Server.harbor.settings()
  live rows = @all.map(it => Row { name: invoice_name(it.number, it.total), invoice: it })
  live table = data_table.table(
    @rows,
    it => "{it.invoice.number}",
    columns(@me.is_agent),
    default_sort: "-invoice.number",
  )

  // The download follows the table's search and filter.
  live listed = @table.matching_rows().map(row => row.invoice)

  <title>"Invoices"</title>
  <header>
    <h1>"Invoices"</h1>
    if @me.is_agent {
      <a class="button primary" href="/invoices/new"><Icon name={icons.plus}/>"New invoice"</a>
    }
  </header>
  <DataTable table={@table} label="Invoices" empty="No invoices have been issued." class="issued">
    view cell(row, field) {
      match field {
        "invoice.number" => <a class="row-link" href="/invoices/{row.invoice.number}">{row.name}</a>
        "invoice.date" => "{locale.date(row.invoice.date)}"
        "invoice.last_day" => "{locale.date(row.invoice.last_day)}"
        "invoice.total" => <Amount value={row.invoice.total} currency={@settings.currency}/>
        else => "{@table.cell_text(row, field)}"
      }
    }
    view buttons() {
      <DownloadButton
        disabled={@listed.is_empty()}
        on.click={download(@listed, @settings.currency)}
      />
    }
  </DataTable>
  if @me.is_agent { <NotYetInvoiced currency={@settings.currency}/> }
}

view NotYetInvoiced(currency: Currency) {
  live unbilled = Server.invoicing.unbilled()
  live shown = [
    data_table.column("importer", "Importer"),
    data_table.column("invoiced_through", "Invoiced through"),
    data_table.column("amount", "Not yet invoiced"),
  ]
  live table = data_table.table(@unbilled, it => it.importer_id, @shown, default_sort: "importer")

  <section class="unbilled">
    <h2>"Not yet invoiced, through today"</h2>
    <DataTable table={@table} label="Not yet invoiced" empty="There are no importers yet.">
      view cell(row, field) {
        match field {
          "importer" => <a class="row-link" href="/invoices/new?importer={row.importer_id}">
            {row.importer}
          </a>
          "invoiced_through" => if row.invoiced_through is some(date) {
            {locale.date(date)}
          } else {
            "Never"
          }
          else => <Amount value={row.amount} currency={currency}/>
        }
      }
    </DataTable>
  </section>
}

fn columns(is_agent: Bool) -> List<Column> {
  all = [
    data_table.column("invoice.number", "Number", also_shows: ["name"]),
    importer_column("invoice.importer"),
    data_table.column("invoice.date", "Date"),
    data_table.column("invoice.last_day", "Charges through"),
    data_table.column("invoice.total", "Total"),
  ]
  columns_for(is_agent, all)
}

fn download(listed: [Listed], currency: Currency) {
  headings: List<Text> = [
    "Number",
    "Type",
    "Importer",
    "Date",
    "Charges through",
    "Total ({currency_code(currency)})",
  ]
  spreadsheet.download("invoices.csv", [:general, :words, :words], headings, listed.map(cells))
}

fn cells(row: Listed) -> List<Text> {
  [
    "{row.number}",
    invoice_kind(row.total),
    row.importer,
    "{row.date}",
    "{row.last_day}",
    "{row.total}",
  ]
}
