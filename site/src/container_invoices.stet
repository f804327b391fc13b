// The part of a container's page that says what has been billed for it.
import locale
import ../../src/invoices { Billing }
import ../../src/port_settings { Currency }
import ./wording { invoice_name, money }

pub view ContainerInvoices(billing: Billing, currency: Currency) {
  <ul class="list billed">
    for entry in billing.entries {
      <li>
        <div>
          <a href="/invoices/{entry.number}">{invoice_name(entry.number, entry.invoice_total)}</a>
          " "
          <small>
            if entry.former_importer is some(name) { "To {name} · " }
            if entry.is_by_hand { "Billed by hand " } else { "{locale.date(entry.date)} " }
          </small>
        </div>
        <span class="number" class.muted={entry.former_importer is not none}>
          {money(entry.amount, currency)}
        </span>
      </li>
    }
    <li><div><b>"Billed "</b></div><b class="number">{money(billing.billed, currency)}</b></li>
    <li>
      <div><b>"Not yet billed "</b></div><b class="number">{money(billing.unbilled, currency)}</b>
    </li>
  </ul>
  if billing.entries.any(it => it.former_importer is not none) {
    <p class="muted">"Only its present importer's invoices count as billed."</p>
  }
}
