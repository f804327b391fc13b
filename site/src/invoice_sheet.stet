// An invoice as it's read and printed, which is also how it's previewed.
import locale
import ../../src/invoice { Line, Sheet }
import ../../src/port_settings { Currency }
import ./wording { day_count, money }

// `children` adds what only an issued invoice has to the list at the top.
pub view InvoiceSheet(sheet: Sheet, currency: Currency, children: view() = view() {}) {
  <article class="sheet">
    <dl class="facts">
      if not sheet.port.is_blank() { <Fact label="Port" value={sheet.port}/> }
      <Fact label="Importer" value={sheet.importer}/>
      <Fact label="Charges through" value={locale.date(sheet.last_day)}/>
      children()
    </dl>
    if sheet.by_hand_through is some(date) {
      <p>
        "Containers returned by {locale.date(date)} were billed by hand, "
        if sheet.lines.any(line => line.returned is some(back) and back <= date) {
          "apart from those that are listed."
        } else {
          "and aren't listed."
        }
      </p>
    }
    <ol>
      for line in sheet.lines { <InvoiceLine line={line} currency={currency}/> }
    </ol>
    <p class="total"><b>"Total "</b><b class="number">{money(sheet.total, currency)}</b></p>
    if sheet.total < 0 {
      <p>"{sheet.importer} is credited with {money(-sheet.total, currency)}."</p>
    }
  </article>
}

pub view Fact(label: Str, value: Str) { <div><dt>{label}</dt><dd>{value}</dd></div> }

view InvoiceLine(line: Line, currency: Currency) {
  <li>
    <div class="stay">
      <b>{line.number}</b>
      <span>"Landed {locale.date(line.landed)}"</span>
      if line.returned is some(date) { <span>"Returned {locale.date(date)}"</span> }
      if line.former_number is some(former) { <span>"Billed before as {former}"</span> }
      if line.is_removed { <span>"Removed, so it has no charges"</span> }
      if line.is_moved {
        <span>"Moved to another importer, so it has no charges"</span>
      }
    </div>
    <dl class="sums">
      for i, step in line.steps key i {
        <Fact
          label="{day_count(step.days)} at {money(step.rate, currency)}"
          value={money(step.rate * step.days, currency)}
        />
      }
      <Fact label="Less billed before" value={money(line.billed_before, currency)}/>
      <Fact label="Amount" value={money(line.amount, currency)}/>
    </dl>
  </li>
}
