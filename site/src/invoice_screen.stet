// One invoice or credit note, as it was issued.
import icons { Icon }
import locale
import ../../src/harbor
import ../../src/invoices
import ./invoice_sheet { Fact, InvoiceSheet }
import ./layout { Shell }
import ./wording { invoice_name }

view InvoiceScreen(number: Int) at "/invoices/{number}" in Shell {
  live issued = await Server.invoices.issued(number)
  live settings = await Server.harbor.settings()
  live name = invoice_name(number, @issued.sheet.total)

  <title>{@name}</title>
  <header class="invoice-title">
    <h1>{@name}</h1>
    <button on.click={Window.print()}><Icon name={icons.printer}/>"Print"</button>
  </header>
  <InvoiceSheet sheet={@issued.sheet} currency={@settings.currency}>
    <Fact label="Date" value={locale.date(@issued.date)}/>
    <Fact label="Issued by" value={@issued.agent}/>
  </InvoiceSheet>
}
