// An agent chooses an importer and a last day, sees a preview, and issues it.
import calls { Seen }
import locale
import router
import ../../src/harbor
import ../../src/importers
import ../../src/invoice { Line }
import ../../src/invoices
import ../../src/invoicing { Preview }
import ../../src/port_settings { Currency }
import ./forms { Field, ImporterField }
import ./invoice_sheet { InvoiceSheet }
import ./layout { Shell }
import ./wording { invoice_kind, money }

view NewInvoiceScreen(edit importer: Text = "") at "/invoices/new" in Shell {
  live importers = await Server.importers.names()
  live today = await Server.harbor.today()
  live all = await Server.invoices.list()
  live settings = await Server.harbor.settings()
  live previous = @all.first_where(it => it.importer_id == @importer)

  // This doesn't follow later changes, so what's issued is what the agent has read.
  var preview: Preview? = none

  <title>"New invoice"</title>
  <h1>"New invoice"</h1>
  if @importers.is_empty() { <p class="empty">"There are no importers yet."</p> }

  // allow(unchecked-edit): it only suggests today's date, and saves nothing.
  <form
    class="short-form"
    data-never-store=""  // or a date that was typed for one importer could come back for another
    on.input={@preview = none}
    on.submit={
      @preview = none
      @preview = await Server.invoicing.preview(form)
    }
  >
    <ImporterField label="Importer" name="importer_id" value={edit @importer}/>
    <Field label="Last day" name="last_day" type="date" value="{@today}" required/>
    if @previous is some(last) {
      <p class="muted">"It has been invoiced through {locale.date(last.last_day)}."</p>
    } else {
      <Field label="Billed by hand through, if it was" name="by_hand_through" type="date"/>
      <p class="muted">
        "Containers returned by that date will count as billed, unless they've been on another importer's invoice. Only an importer's first invoice can say so."
      </p>
    }
    <footer><button class.primary={@preview is none}>"Preview"</button></footer>
  </form>
  if @preview is some(shown) {
    <PreviewSection preview={shown} currency={@settings.currency}/>
  }
}

view PreviewSection(preview: Preview, currency: Currency) {
  live kind = invoice_kind(preview.sheet.total)

  fn issue() {
    // allow(unchecked-edit): a refresh never changes the preview.
    number = await Server.invoicing.issue(Seen.of(preview.receipt))
    router.replace("/invoices/{number}")
  }

  <section>
    <h2>"{@kind} preview"</h2>
    if not preview.moved_by_hand.is_empty() {
      <MovedByHand lines={preview.moved_by_hand} currency={currency}/>
    }
    if preview.sheet.lines.is_empty() {
      <p class="empty">
        "There's nothing to invoice through {locale.date(preview.sheet.last_day)}."
      </p>
    } else {
      <InvoiceSheet sheet={preview.sheet} currency={currency}/>
      if preview.sheet.by_hand_through is not none {
        <p>"{money(preview.by_hand_total, currency)} will count as billed by hand."</p>
      }
      <div class="row">
        <button class="primary" on.click={await issue()}>"Issue {@kind.lower_ascii()}"</button>
        <span class="muted">"Once it's issued, it can't be changed or removed."</span>
      </div>
    }
  </section>
}

// This is for the agent, so it isn't part of the sheet.
view MovedByHand(lines: [Line], currency: Currency) {
  <div class="alert warning moved-by-hand" role="alert">
    <div>
      "These will count as billed by hand to this importer. Check that it was the one that got the bill."
      <ul>
        for line in lines {
          <li>
            <a href="/containers/{line.container_id}">{line.number}</a>
            " was moved, and counts as {money(line.amount, currency)}"
          </li>
        }
      </ul>
    </div>
  </div>
}
