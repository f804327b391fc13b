// The invoices and credit notes that have been issued, and for agents, what hasn't been yet.
import browser
import csv
import icons { Icon }
import locale
import extra/data_table { Column, DataTable }
import ../../src/account
import ../../src/harbor
import ../../src/invoices { Listed }
import ../../src/invoicing
import ../../src/port_settings { Currency }
import ./container_parts { Amount }
import ./layout { Shell }
import ./wording { currency_code, invoice_kind, invoice_name }

view InvoicesScreen() at "/invoices" in Shell {
  live me = await Server.account.me()
  live all = await Server.invoices.list()
  live settings = await Server.harbor.settings()
  live table =
    data_table.table(@all, it => "{it.number}", columns(@me.is_agent), default_sort: "-number")

  // The download follows the table's search and filter.
  live listed = @table.matching_rows()

  <title>"Invoices"</title>
  <header>
    <h1>"Invoices"</h1>
    if @me.is_agent {
      <a class="button primary" href="/invoices/new"><Icon name={icons.plus}/>"New invoice"</a>
    }
  </header>
  <DataTable table={@table} label="Invoices" empty="No invoices have been issued." class="issued">
    view cell(row, field) {
      match field {
        "number" => <a class="row-link" href="/invoices/{row.number}">
          {invoice_name(row.number, row.total)}
        </a>
        "date" => "{locale.date(row.date)}"
        "last_day" => "{locale.date(row.last_day)}"
        "total" => <Amount value={row.total} currency={@settings.currency}/>
        else => "{@table.cell_text(row, field)}"
      }
    }
    view buttons() {
      <button
        disabled={@listed.is_empty()}
        on.click={Files.download(File([spreadsheet(@listed, @settings.currency)], "invoices.csv"))}
      >
        <Icon name={icons.download}/>"Download CSV"
      </button>
    }
  </DataTable>
  if @me.is_agent { <NotYetInvoiced currency={@settings.currency}/> }
}

view NotYetInvoiced(currency: Currency) {
  live unbilled = Server.invoicing.unbilled()
  live shown = [
    data_table.column("importer", "Importer"),
    data_table.column("invoiced_through", "Invoiced through"),
    data_table.column("amount", "Not yet invoiced"),
  ]
  live table = data_table.table(@unbilled, it => it.importer_id, @shown, default_sort: "importer")

  <section class="unbilled">
    <h2>"Not yet invoiced, through today"</h2>
    <DataTable table={@table} label="Not yet invoiced" empty="There are no importers yet.">
      view cell(row, field) {
        match field {
          "importer" => <a class="row-link" href="/invoices/new?importer={row.importer_id}">
            {row.importer}
          </a>
          "invoiced_through" => if row.invoiced_through is some(date) {
            {locale.date(date)}
          } else {
            "Never"
          }
          else => <Amount value={row.amount} currency={currency}/>
        }
      }
    </DataTable>
  </section>
}

fn columns(is_agent: Bool) -> List<Column> {
  all = [
    data_table.column("number", "Number"),
    data_table.column("importer", "Importer", filter: true),
    data_table.column("date", "Date"),
    data_table.column("last_day", "Charges through"),
    data_table.column("total", "Total"),
  ]
  all.filter(column => is_agent or column.field != "importer")
}

fn spreadsheet(listed: [Listed], currency: Currency) -> Text {
  var sheet = csv.Writer.for_people(',', [:general, :words, :words])
  sheet.write_row([
    "Number",
    "Type",
    "Importer",
    "Date",
    "Charges through",
    "Total ({currency_code(currency)})",
  ])
  for row in listed {
    sheet.write_row([
      "{row.number}",
      invoice_kind(row.total),
      row.importer,
      "{row.date}",
      "{row.last_day}",
      "{row.total}",
    ])
  }

  "\u{feff}{sheet.take_text()}"  // Excel needs this mark to read accents.
}
