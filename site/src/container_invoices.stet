// The part of a container's page that says what has been billed for it.
import locale
import ../../src/invoices { Billing }
import ./wording { invoice_name, money }

pub view ContainerInvoices(billing: Billing) {
  <ul class="list billed">
    for entry in billing.entries {
      <li>
        <div>
          <a href="/invoices/{entry.number}">{invoice_name(entry.number, entry.invoice_total)}</a>
          " "
          <small>
            if entry.is_by_hand { "Billed by hand " } else { "{locale.date(entry.date)} " }
          </small>
        </div>
        <span class="number">{money(entry.amount)}</span>
      </li>
    }
    <li><div><b>"Billed "</b></div><b class="number">{money(billing.billed)}</b></li>
    <li><div><b>"Not yet billed "</b></div><b class="number">{money(billing.unbilled)}</b></li>
  </ul>
}
